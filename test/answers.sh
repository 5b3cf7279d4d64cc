#!/bin/sh
# Prints a worksheet of 200,000 cells with the built program, fills it in, and applies it. That takes
# a few seconds, or minutes if each cell or answer searches the whole register.
set -eu
. "$(dirname "$0")/helpers.sh"

awk 'BEGIN {
  print "@columns No: number | Locality: place | Date: date"
  for (row = 1; row <= 200000; row++) print row (row % 2 ? " | [?] | 3 M[?] 1887" : " | do. | do.")
}' > register

timeout 30 "$PROGRAM" queries register > worksheet
expect_equal "$(grep -c '2 records: illegible$' worksheet)" 200000
sed -e '/| Locality |/s/$/ Skye/' -e '/| 3 M/s/$/ 3 May 1887/' worksheet > answers

timeout 30 "$PROGRAM" queries register --answers - < answers > left
expect_equal "$(head left)" ""

timeout 30 "$PROGRAM" expand register --answers answers > records
expect_equal "$(grep -c '^[0-9]*,Skye,1887-05-03,.*,Locality; Date$' records)" 200000

timeout 30 "$PROGRAM" affected register --answers=answers --line 2 --column Locality --to Rum \
  > affected 2> summary
expect_equal "$(cut -d: -f3 affected | tr -d '\n')" " Skye -> Rum Skye -> Rum"
expect_equal "$(grep -c 'no longer fits' summary)" 1
