#!/bin/sh
# Runs 300,000 numbered notes through the built program. That takes about a second, or minutes if
# each note searches the whole register.
set -eu

# Takes the first row's number, awk expressions for how each later row begins and for the number
# that its note names, and how many records should come out as Skye.
expect_quick() {
  awk 'BEGIN {
    print "@columns No: number | Locality: place"
    print "'"$1"' | Skye"
    for (row = 2; row <= 300000; row++) print ('"$2"') " | same place as " ('"$3"')
  }' > register
  timeout 20 "$PROGRAM" expand register > records 2> queries || { echo "$*: too slow, or failed"; exit 1; }
  found=$(grep -c '^[0-9]*,Skye,' records)
  [ "$found" = "$4" ] || { echo "$*: found $found"; exit 1; }
}

# A mistyped range overlaps every other row.
expect_quick 1-300000 row 'row - 1' 300001

# The range is on an insertion, which the notes can't see.
expect_quick 1 'row == 2 ? "[+] 1-300000" : row' 'row > 3 ? row - 1 : 1' 599999

# Every row has the number, so most of those that do are below the note.
expect_quick 1 1 1 2

# Every other row is an insertion that has the number.
expect_quick 1 'row % 2 ? row : "[+] 1"' 1 150001

# Each range overlaps the next, and they come in falling order.
expect_quick 300000 '300001 - row "-" 300002 - row' '300002 - row' 599999
