#!/bin/sh
# Runs a register of 200,000 rows, and a range of a million numbers, through the built program.
set -eu
. "$(dirname "$0")/helpers.sh"

# Every row depends on the first, through one unbroken chain of dittos and notes.
awk 'BEGIN {
  print "@columns No: number | Species: words | Locality: place | Date: date"
  print "@missing-month above"
  print "1-5 | Quercus robur | Keswik | 3 May 1887"
  for (row = 1; row < 200000; row++) {
    place = row % 2 ? "same place as " row * 5 : "do."
    printf "%d-%d | do. ilex | %s | 4\n", row * 5 + 1, row * 5 + 5, place
  }
}' > register

"$PROGRAM" expand register > records 2> queries
[ ! -s queries ] || { head queries; exit 1; }
expect_equal "$(awk -F, 'NR > 1 && $1 == NR - 1 { n++ } END { print n, NR }' records)" "1000000 1000001"
expect_equal "$(tail -n 1 records | cut -d, -f1-4)" "1000000,Quercus ilex,Keswik,1887-05-04"

"$PROGRAM" affected register --line 3 --column Locality --to Keswick > affected 2> summary
expect_equal "$(grep -c 'Locality: Keswik -> Keswick$' affected)" 1000000
expect_equal "$(cat summary)" "unditto: 1,000,000 records would be affected"

printf '@columns No: number\n1-1000000\n' | "$PROGRAM" expand - > records
expect_equal "$(awk -F, 'NR > 1 && $1 == NR - 1 { n++ } END { print n, NR }' records)" "1000000 1000001"

# 100,000 dittos each look past 100,000 blanks. They're crossed out, or each would stop the next.
awk 'BEGIN {
  print "@columns No: number | Collector"
  print "@ditto-under-blank repeat"
  print "1 | A. Ley"
  for (row = 2; row <= 100000; row++) print row " |"
  for (; row < 200000; row++) print "[x] " row " | do."
  print row " | do."
}' > register

timeout 20 "$PROGRAM" expand register > records 2> queries
[ ! -s queries ] || { head queries; exit 1; }
expect_equal "$(grep -c ',blank,line ' records)" 99999
expect_equal "$(tail -n 1 records)" "200000,A. Ley,,200002,no,200000,do.,ditto,line 3"
