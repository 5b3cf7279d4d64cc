#!/bin/sh
# Runs 300,000 numbered notes through the built program. That takes about a second, or minutes if
# each note searches the whole register.
set -eu

# Takes the first row's number, awk expressions for how each later row begins and for the number
# that its note names, and how many records should come out as Skye.
expect_quick() {
  awk 'BEGIN {
    print "@columns No: number | Locality: place"
    print "'"$1"' | Skye"
    for (row = 2; row <= 300000; row++) print ('"$2"') " | same place as " ('"$3"')
  }' > register
  timeout 20 "$PROGRAM" expand register > records 2> queries || { echo "$*: too slow, or failed"; exit 1; }
  found=$(grep -c '^[0-9]*,Skye,' records)
  [ "$found" = "$4" ] || { echo "$*: found $found"; exit 1; }
}

# A mistyped range overlaps every other row.
expect_quick 1-300000 row 'row - 1' 300001
