# Notes

## Rules that must always hold
1. A blank cell is never treated as a ditto.
2. A ditto beneath an illegible value stays unknown, until one of the two is answered. Blanks between
   them make no difference.
3. No ditto mark or plain same-place note repeats anything from beyond a blank, unless the register
   declares `@ditto-under-blank repeat`.
4. A range produces exactly one record per number.
5. In a list that begins with a plain number, no item gains a prefix.
6. A date known only to the month never acquires a day.
7. A day after a mark stays a day. A mark followed only by a possible day gives that day, or an unknown
   date. In a longer cell too, a mark under a month in letters never turns the day after it into another
   month, and a mark under a leading year never turns it into another year.
8. Unless the register allows it, a heading never completes a date that steps back, as README.md
   describes that. That includes a lone day beneath a later month than the heading's.
9. Every word or part of a date is written on the line, or in the answer, that its record cites for it,
   however far it's carried. What's typed in an answer is cited as that answer, and nothing else is.
10. A crossed-out row gets no record, and a later insertion never changes an older record's values.
11. With answers, the numbers and values are exactly those that typing the readings into the transcript
    would give.
12. An answer that doesn't fit its cell is never applied.
13. The list for a proposed correction has every record that would change, and no other.

## Other rules

### Rows and headings
- A row whose cells are all blank is still an entry. It gets a record without a number, and a query.
- An insertion beneath another insertion reads that one, since the page doesn't show which is older.

### Marks and notes
- In the middle of a cell, a mark that's all letters is an ordinary word (`Serra do Mar`), unless it's
  `ditto` or is doubled. If the cell has other marks, it's queried. So it is in a column of words if it
  follows a word of punctuation (`— do — minor`).
- A dash that's declared as a mark isn't a word of punctuation, so `- - minor` then repeats two words.
- In a column of words, a sign at the start of a word closes no quotation, and one elsewhere closes the
  last that was opened. So `"alba "Queen Anne"` is queried there.
- Signs that are typed without spaces between them (`"""`) are queried, unless that's a mark itself.
- A cell that has an illegible mark is illegible, even if it could be read as ditto marks. Only a date
  keeps its legible parts.
- A same-place note can only name a specimen that's above it, though a gap may come between.

### Numbers
- Two entries with the same number both get a record, and the clash is queried.
- Leading zeros are kept in a record, but 012 and 12 are the same specimen number.
- A dash between two numbers always makes a range, so a register can't use 91-104 as one number.
- The limit on a range is for each range of a list. A cell whose numbers can't be read at all, such as
  one with a number above 2^56, is only queried.
- A list is queried if it falls (`101a, 2`), or changes to a prefix that's a word in small letters
  (`101-5, except 103`). So is a number whose prefix is a ditto mark (`do. 5` or `do.5`, but not `DO5`).

### Reading a date
- Dates are checked against the Gregorian calendar. A year in full may lie outside @years.
- A ditto mark can't stand for the day alone (`" June 1887`), since it may only fill the space.
- `1[?] May` counts as beginning with a day and then the month. So does `" May`, unless it's beneath a
  leading year. `1905 [?] 3` and `1905 " 3` begin with the year and then a month, and `1905` doesn't.
- An illegible number or a second mark isn't a number, so `[?] "` and `" " 1888` follow @date-order.
- A date with no mark never looks past a blank for how to read it, so `[?] 6` beneath one keeps no parts.
- A sign belongs to a ditto mark only where that's read as a mark, so `-7-` has an empty part even under
  `@ditto -`.
- A date with both an empty part and an illegible one (`4//18[?]`) is "not a single date", though a span
  with an illegible part (`3-5 M[?]`) is illegible.
- `" Ju[?] 14` gets the "two ways" query where it would otherwise lose its day to a year.
- A date keeps no parts if its illegible word may be a month in letters or a leading year, and that would
  change what its numbers mean. That goes by what's left of the word (`Ma[?] 6`, `188[?]/5`), and by
  the date above: `[?] 6` is never June beneath `May 3`, `1887 May` or a date with no known month.

### Completing a date
- Where parts come from `above`, a date with an unknown month keeps the month reached by the date above
  it, if both are known to be in one year. One with an unknown day keeps the day reached, if both have
  the same known month, and its year is the same or unknown. So `2 Jan` steps back after `30 Dec 1887`
  and `31 D[?]`, but two smudged dates, such as `[?]` and `31 D[?] 1887`, can hide that.
- A date that gives its own month steps back only by that month. So `3 May` beneath `20 May` doesn't,
  and `20 Ja[?]` beneath `30 Dec 1887` is only called illegible, and stays in 1887.
- A day counts as one of its heading's month if the months agree and the years aren't known to differ.
- A date that steps back stops its heading even if it isn't in the calendar (`30 Feb`).
- An insertion that steps back stops its heading for all the insertions beneath it, and no other line.

### Worksheets and answers
- A worksheet has a note for each column in which a gap is queried. A count of 1,000 or more has commas.
- An answer's number and cell are compared letter for letter, once they're trimmed, so `012` isn't `12`.
- A line of answers needs five cells even if its last is empty, so a stray `|` can't lose a reading.
- Where two answers fit one cell, the later is the mistake, even if their readings are the same.
- Answers that aren't UTF-8 exit with 1, as such a transcript does.
- A file that can't be read is reported first, then a malformed transcript, then mistakes in the
  answers, and then a correction that's refused.

### Corrections
- A record is affected by a correction if any cell of its row would change, even one that only traces
  a value. A specimen is followed by its line and number, so a new number is one removed and one added.
- A correction to a row's first cell can't begin with `[x]`, `[+]` or `@`. That takes the whole line.
- A correction that would make a range too long is refused, with exit code 2.
