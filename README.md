# unditto

Volunteers type a museum's old registers exactly as the clerks wrote them, with ditto marks, same-place
notes, ranges of numbers and partial dates. unditto turns such a transcript into one complete record for
each specimen, and shows which line supplied each value. Where it can't tell what a clerk meant, it leaves
the value unknown and raises a query, which a curator can answer without touching the transcript.

## Expanding a register

Build the program with `stet build`, which writes tmp/main. The examples here run from the project's top
folder, and use [examples/herbarium.txt](examples/herbarium.txt), which begins like this:

    @note An invented register, typed exactly as written.
    @columns No: number | Species: words | Locality: place | Collector | Date: date
    @date-order day-first
    @years 1880-1899
    @missing-year above
    @missing-month above

    @page 12
    @heading Collector: A. Ley | Date: 1887
    101      | Quercus robur    | Keswik            | "        | 3 May
    102-4    | " petraea        | same place        | "        | 4
    [x] 105  | Betula nana      | Ben Lawers        | J. Dunn  | 9 June
    105      | " "              | "                 |          | June

The lines at the top declare the columns and the clerks' habits. Each row has `|` between its cells, and
`[x]` marks one that's crossed out. `expand` prints the records as CSV, and its queries on standard error:

    $ tmp/main expand examples/herbarium.txt > tmp/records.csv
    unditto: line 17, Locality: illegible
    $ cut -d, -f1-5 tmp/records.csv
    No,Species,Locality,Collector,Date
    101,Quercus robur,Keswik,A. Ley,1887-05-03
    102,Quercus petraea,Keswik,A. Ley,1887-05-04
    103,Quercus petraea,Keswik,A. Ley,1887-05-04
    104,Quercus petraea,Keswik,A. Ley,1887-05-04
    105,Quercus petraea,Keswik,,1887-06
    105a,Salix herbacea,Helvellyn,E. Todd,1891-08-02
    106,Quercus cerris,,J. Dunn,1887-06
    107,Ulmus glabra,,J. Dunn,1887-07-12
    108,Ulmus glabra,Keswik,J. Dunn,1887-07-14

The later columns show how each cell was typed, and where its value came from. Add `--spreadsheet` if the
file will be opened in one, or it may turn 1912-05 into the first of May.

## Answering the queries

`queries` prints a worksheet of the cells that need a look at the book:

    $ tmp/main queries examples/herbarium.txt
    @note page 13, line 17, Locality, 2 records: illegible
    17 | 106 | Locality | [illegible] |

A curator types what the book says after the last `|`, and gives that file to any command. Here the answer
fills in both specimen 106 and the ditto beneath it:

    $ echo '17 | 106 | Locality | [illegible] | Borrowdale' > tmp/answers.txt
    $ tmp/main expand examples/herbarium.txt --answers tmp/answers.txt | grep Borrowdale | cut -d, -f1,3,14,15
    106,Borrowdale,answered,answer to line 17
    107,Borrowdale,ditto,answer to line 17

## Trying a correction

`affected` lists the records that a correction would change, and leaves the transcript as it is:

    $ tmp/main affected examples/herbarium.txt --line 10 --column Locality --to Keswick
    101 (line 10): Locality: Keswik -> Keswick
    102 (line 11): Locality: Keswik -> Keswick
    103 (line 11): Locality: Keswik -> Keswick
    104 (line 11): Locality: Keswik -> Keswick
    105 (line 13): Locality: Keswik -> Keswick
    108 (line 19): Locality: Keswik -> Keswick
    unditto: 6 records would be affected

## What's proved, and what's only tested

The compiler proves these rules for every register, once its cells have been recognized as words, marks,
notes, numbers and months:

- A blank cell stays blank, and is never treated as a ditto.
- A ditto for a whole cell has exactly the value of the cell that it repeats. It's unknown if that cell is
  blank, and what's illegible there stays unknown.
- A range gives exactly one record for each number, and a crossed-out row gives none.
- A date that's written as a month and a year, such as `May 1887`, never gets a day.
- Every known word or part of a date is written on the line, or in the answer, that's cited for it.
- An answer is never applied to a cell that it doesn't fit.
- Given the records before and after a correction, every one that changes is listed, and no other.

Recognizing the cells is only tested. That includes spotting a ditto mark or a range, and most of deciding
whether a number is a day, a month or a year. Reading the files, applying a correction, choosing the
wording of a query and printing the results are only tested too.

Some odd cells are known to give a wrong record with no query, so read [the limits](#limits-that-can-mislead)
before you rely on a register's records. [The proofs in detail](#the-proofs-in-detail) says exactly what
each proof covers.

# Reference

You don't need the rest of this page to get started. It has the exact rules for:

- [The transcript](#the-transcript)
- [The commands](#the-commands), and [worksheets and answers](#worksheets-and-answers)
- [Fine rules for marks and dates](#fine-rules-for-marks-and-dates)
- [Limits that can mislead](#limits-that-can-mislead)
- [The proofs in detail](#the-proofs-in-detail)

## The transcript

A transcript is UTF-8 text, with one row to a line and `|` between the cells. It isn't CSV, since the
commonest ditto mark is CSV's quote. Lines end in LF or CR LF.

| Line | Meaning |
|-|-|
| `@page 12` | A new page. Dittos carry on from the last one. |
| `@heading Locality: Skye \| Date: 1887` | A heading. For the columns that it names, it's the line above. |
| `[x] ...` | A crossed-out row or heading. It gets no record. |
| `[+] ...` | A row or heading that was inserted later. It reads the line above it, but original lines pass over it. |
| `@gap` | Lost or untranscribed lines. Nothing is carried across. |
| `@note ...` | The typist's comment. |

The declarations go before the first row. Only `@columns` is required.

| Declaration | Meaning | Default |
|-|-|-|
| `@columns NAME: KIND \| ...` | The kinds are below. Exactly one column is the `number`. | `text` |
| `@ditto id. \| -` | The ditto marks, in any capitals. A list replaces the usual ones. | `"` `""` `“` `”` `„` `〃` `″` `''` `’’` `,,` `do` `do.` `ditto` `ditto.` |
| `@same-place ebenda` | The same-place notes | `same place`, `same locality`, `same loc.`, `ibid.`, `ib.` |
| `@illegible [...]` | What makes a cell illegible | `[?]` `[illegible]` |
| `@crossed-out skip` or `follow` | Whether the lines beneath a crossed-out one refer to it | `skip` |
| `@ditto-under-blank query` or `repeat` | Whether a ditto beneath a blank cell looks past it | `query` |
| `@date-order day-first` or `month-first` | How to read 3/5/1887 | query it |
| `@years 1880-1905` | The years that two digits can mean | query them |
| `@missing-year above` or `heading` | Take it from the last date above, or from this page's heading | query it |
| `@missing-month above` or `heading` | The same, for a day that stands alone | query it |
| `@backward-dates query` or `complete` | What to do with `2 Jan` beneath `30 Dec 1887` | `query` |

- **number:** `101`, `101-105`, `101-5`, `ZM-0099 to ZM-0102`, `1887.5.3.1-20` or `7, 9-11 & 12a`.
  An entry whose number can't be read gets one record without a number, and a query. A range of more
  than 1,000,000 numbers makes the transcript malformed, with "the range is too long", unless its row
  is crossed out. Prefixes aren't checked, so `ca. 105` and `101/2` each pass for one number, and
  `No. 3` doesn't clash with `3`.

  An item without a prefix takes that of the item before, as in `ZM 7, 9` and `401/1, 2`. But the cell
  is queried instead if the list began without a prefix (`101, ZM 5, 102`), or if the item's first number
  is at least the first number in that prefix (`101/1-3, 102`). Putting the plain numbers first settles
  it, as in `100, 102, 101/1-3`.
- **text:** a cell that holds only ditto marks repeats the cell above. Marks among words are queried.
- **words:** like text, but a mark among words repeats the word in that position, as in `" petraea`.
  Two or more marks alone repeat at most that many words, so `" "` beneath `Ulmus glabra var. minor`
  is a ditto of `Ulmus glabra`. In other columns they repeat the whole cell, including a date's day.
- **place:** like text, but it also understands `same place` and `same place as 103`. An original
  line can't name an insertion. If only insertions above have the number, the place is unknown, and the
  query is "the number in the note is only on a later insertion".
- **date:** `3 May 1887`, `3.v.87`, `May 3rd`, `5/1887`, `1887`, `4` or `4 " "`, with English months.
  A span such as `3-5 May` is queried, and so is `May 12` unless `@years` rules out a year in '12.
  A date with an empty part is "not a single date". That's one that begins with a slash, full stop or
  dash (`/7/`), or has two slashes or two full stops with at most spaces between them (`4/ /1887`).
  Signs that belong to a ditto mark or an illegible mark don't count, and `8.5.` is still read.

## The commands

A record from `expand` begins with its number and values. After those come the entry's `(page)`, `(line)`,
`(inserted)` and its number as written. Each value then has three more columns:

- `(written)` is the cell as it was typed.
- `(how)` is written, ditto, partly ditto, same place, completed, answered, blank, unknown or partly
  unknown.
- `(source)` is the line of the transcript where the value is actually written, as in `line 10` or
  `year line 9; month line 10; day line 11`. For an unknown value, it says where and why.

An unknown value is empty, and an unknown part of a date is a run of Xs, as in `XXXX-05-03`.

Without `--column`, the `--to` of `affected` replaces the whole line. So it can also cross out a row, or
change a heading or a convention.

Each command reads standard input if a file is `-`, which only one can be. The exit code is 0 even if
there are queries, 1 if the transcript or the answers have mistakes (every one is listed, and nothing
else is printed), and 2 for a wrong argument or a failure to read or write.

## Worksheets and answers

A worksheet has two lines for each cell that `expand` queries, and the first is a note. The note counts
the records whose source cites a query on that cell, or for a number, its row's records. The cells with
most come first, then by line and by column. The second line has the line, the row's number as typed
(empty for a heading), the column and the cell as typed. A gap gets only a note.

What the curator types after the last `|` is called a reading. The cell is read as though that were typed
there, and the lines beneath follow from it. So a reading may be a range, a partial date or a ditto, and
may itself be queried. Any cell of a row or a heading can be answered, queried or not, except a blank
outside the column of numbers. Empty lines, notes and lines without a reading are ignored, so worksheets
can be joined.

- `(written)` keeps the transcript's text.
- An answered cell's `(how)` is `answered`, unless it's unknown or partly unknown.
- `(source)` says `answer to line 17` for whatever is known from that answer. Queries keep their wording.
- A last column, `(answered)`, names each column whose cell is answered or whose source cites an answer.

An answer "no longer fits" if its line has no such cell, or if the number or the cell as typed differs,
as it may once the transcript is edited. That's a mistake, which is listed as `answers line N: ...`. So
is a line without five cells, a second answer to a cell, an answer to a forbidden blank, and a reading
that `affected --column` would refuse. A malformed transcript is reported in place of these.

`affected` applies the answers before and after its correction. It leaves out afterwards any that the
correction would turn into a mistake, and says so on standard error. So correcting a row's number
leaves out all of that row's answers.

## Fine rules for marks and dates

### Unclear marks

In a column of text, words or places, a cell such as `"petraea` may be a ditto typed without its
space, or a quotation. So a cell is unknown if it begins with a ditto mark that has no letters, a
letter follows that directly, and no other such mark is in the cell. Its query is "it isn't clear how
much the ditto mark repeats", though an illegible cell is still called illegible. `"The Firs"`,
`“Challenger” Stn 6` and `shell 6" long` stay as written.

A cell that would otherwise stay as written gets the same query if it's just one mark with spaces or
any of `-–—()[].?` around it, such as `-do-`, `(do.)` or `"?`. Other marks and notes have to be declared.
Until they are, `id.`, `the same place` and `same as 103` are ordinary values, with no query.

In a column of words, a cell that isn't illegible also gets that query if:

- A mark directly follows a word made only of `-–—()[].?`, as in `— " —`.
- A word begins with a mark that has no letters, has more joined to it, and no later mark closes it as
  a quotation, as in `Quercus "petraea`. A mark that stands alone closes nothing.

So `" ?` and `" "Queen Anne"` still repeat the first word above.

### Dittos beneath a blank

A blank cell always stays blank, and by default a ditto beneath it is queried. With
`@ditto-under-blank repeat`, the ditto is read as though it stood directly beneath the nearest cell above
that isn't blank, with the usual `(how)` and `(source)`.

- That goes for a mark alone, among words or in a date, and for a plain same-place note. A numbered note
  that names a blank cell stays unknown.
- Pages, headings, crossed-out rows and insertions count as they do for any ditto.
- Only blanks are passed. So the search stops at a gap, at an illegible cell, and at a mark, note or
  date that's queried, such as `" & Todd`, or is unknown through a query on another line. Whatever is
  unknown there stays unknown, under the same query.
- With only blanks above it, the query is "there's nothing above to repeat".

### Marks in dates

Where a mark stands for a month in letters (a name or a Roman numeral), `@date-order` doesn't matter.
What counts is the cell that supplied the month of the date above, in a row or a heading, however far
up it is.

- If that cell begins with the month (`May 3`, `May 1887`, `May`), a leading mark followed by a number
  is that month, and the rest is read as it would be after the name. So `" 6`, `" 6 "` and `" 6 1888`
  are the sixth of May, and `" 1888` is May 1888. Like `May 12`, `" 12` is queried unless `@years`
  rules out a year in '12. The record says `partly ditto`, and cites the line where the month is
  written. A year that's left out comes with the month.
- If it begins with a day and then the month (`11 May 1887`), then `12 "`, `12 " "` and `12 " 1888`
  are read as in a day-first register.
- In a date of two parts, a number after a leading mark is never taken for the month, whatever is above.
  Nor is it in one of three (`" 6 1887`), if the date above has no known month, or there is none. A date
  that would be read that way, such as `" 6` beneath `11 May 1905` in a day-first register, is unknown,
  with the query that it can be read in two ways.
- If the date above has no day, and is in figures (`4 1887`) or begins with its year, then `5 "` may
  be May of that year. So it's unknown and queried, as it is beneath an unknown date, or a blank that
  it may not look past. Beneath `May 1887`, it's read as `14 "` is, with no doubt about its month.
  Beneath `4 1887`, `5th "` keeps its day, but its month gets the "two ways" query.

Where none of those rules applies, what counts is the cell that supplied the year of the date above,
however far up it is. If it begins with the full year and then a month (`1905 May 3`, `1905-05`), then
whatever `@date-order` says:

- Three parts that begin with a mark, and end with a number that can be a day, are year, month and
  day: `" June 14`, `" " 14`, `" 6 14`.
- `" June` is that month, with no day.
- A mark and a possible day (`" 4`) is that day of the month above, if that month is known and in
  letters. Otherwise it's unknown, with the query that it can be read in two ways.

The rule for a mark under a month comes first, and that's a limit. Beneath `July 2nd`, whose year came
from `1905 May 3`, `" 6 14` is read as 6 July '14, and not as 14 June 1905. If `@years` allows 1914,
there's no query.

In any other date, a mark for the month has to be where `@date-order` allows a month in figures. There
`" June 14` is June 1914, with its day queried, only if the date above is in a known month of 1914. If
such a cell would get a queried day and a year that the date above doesn't have, it's unknown, with the
"two ways" query.

A last number that could be a day never becomes the year in two parts that begin with a mark or an
illegible word (`" 14`, `Ma[?] 14`). Nor does it in three that begin with a mark (`" 6 14`), if no month
is known above. A date that would be read so is wholly unknown, whatever its century. Its query is
"illegible" if its first part is, and otherwise "two ways". `3.[?].14` and `" 1906` keep their years.

### Dates that step back from a heading

Unless `@backward-dates` is `complete`, a heading lends no year to a month that's earlier than the last
known month of that year, counting from the heading itself. Likewise it lends no month to a lone day
that's earlier than the last known day of that month. Nor does it if, since the heading, the last date
with a known month is in a later month than the heading's. Years count where both are known. So under
`May 1887`, `10` beneath `2 June` is queried.

That date, and each later one that would borrow from that heading, gets nothing from it, and cites that
first line's query that the date steps back. Lines that a ditto would pass over don't count.

A month without a year can't show that a new year has begun, and that's a limit. Under `Dec 1887`, with
`@missing-month heading` and `@missing-year above`, `2 Jan` is queried and has no year. A `4` beneath it
is then 4 December 1887, with no query. Answering `2 Jan` with `2 Jan 1888` gets the `4` queried too.

## Limits that can mislead

These can give a wrong record that cites no query. Two more limits are under [Marks in dates](#marks-in-dates)
and [Dates that step back from a heading](#dates-that-step-back-from-a-heading).

- **A new year or month can go unnoticed.** After `30 Dec 1887`, `2 Jan "` stays in 1887. So does `2 Jan`
  if a vaguer date (`1887`) or two smudged ones come between, where parts come from `above`.
- **A heading can lend the wrong date.** One of 1887 still lends its year after `2 Jan 1888`. An inserted
  one reaches every insertion further down its page. A mark in one repeats the last row, and not the
  last heading.
- **A number can be taken for another part of the date.** `May 10, 11` is in 1911 if `@years` allows it,
  and `1905-7` and `1905 7 [?]une` are in July. `x/5/1887` is 5 October. A lone `5`, `5/` or `5--` is always
  a day, even beneath `4/1887`. Without `@date-order`, `6/"/1887` beneath `5/25/1887` is 6 May.
- **A mark or a note can pass for a value**, which dittos then repeat: `Ditto:`, `do.minor`, `[ibid.]`,
  `same loc, summit`, `[illeg.]`, and outside a column of words, `"& Todd`. In one, `""` repeats a single
  word, and `Ulmus do major` keeps its `do`.
- **A numbered note can be misread.** `same place(?) as 1` loses its doubt, and `same place as No. 3`
  names `3`, and never `No. 3`.
- **A list can make up a number.** `101-5, Except 103` and `101; p. 3` give records called `Except 103`
  and `p. 3`, and `301/1, ZM 5, 302` ends in `ZM 302`.
- **An answer can land in the wrong place.** Once lines have moved, it fits another row or heading that
  has the same number and cell, such as `[?]`. If worksheets are joined, and the first has lost its last
  line break, the next one's note becomes part of a reading.

If standard error can't be written, the queries are lost, and the exit code is still 0. `--spreadsheet`
puts a `'` before most cells that have a digit, and a spreadsheet may show it.

## The proofs in detail

Each stage below is proved for whatever the stage before gives it, provided that it finishes. The proofs
are about the values and sources that the program works out. How they're printed is only tested.

**Cells.** It's proved that:

- An empty cell stays blank, whatever is above it and whatever the register declares.
- A cell that has an illegible mark is unknown, or gives no number if it's in the column of numbers.
  A date may keep some parts, but at least one stays illegible. That a date's mark hasn't been lost
  in splitting it up is checked on every call.

These jobs are only tested: trimming a cell and comparing it with marks in any capitals; recognizing
ditto marks and same-place notes, and querying a mark that has punctuation beside it or is joined to a
word; that a cell's words are kept as typed; and which part of a date an illegible word stands for.

**Dittos and notes.** Once the cells have been recognized, it's proved that:

- In looking up its column, a line passes over headings for other columns, and over crossed-out lines
  unless the register follows those. An original line passes over insertions too. It *sees* every other
  line above it, including a gap.
- A ditto or a plain same-place note has exactly the value of the nearest line that it sees. A mark
  among words has the word in its position there. So either stays unknown beneath an illegible value.
- Several marks alone in a column of words are like a ditto, but keep only the first words of that
  line: one for each mark, or all if it has fewer.
- With `@ditto-under-blank repeat`, all of those pass over blanks too. They never get past a gap or an
  unknown value that way, and are unknown with only blanks above. Without it, they're unknown beneath
  a blank.
- A numbered note has the value of the one row that it sees with that number. It's unknown if there's
  no such row, if there are several, or if that row's cell is blank or unknown. A crossed-out row never
  counts here, even if the register follows those.
- Every known word, year, month and day was read from the line that's cited for it. That's the
  value's own line or one that it sees, so an original line never cites an insertion.

These jobs are only tested: counting the marks; which query an unknown ditto or note gets; and that an
insertion changes nothing in an older record, except the wording of a numbered note's query.

**Dates.** Once a cell has been split into numbers, months and marks, it's proved that:

- Each of those gives one part of the date, and the cell gives no other parts. Each number and month
  is written in the cell. Two digits only become a year if just one in `@years` ends in them.
- A month with a year that can't be a day, such as `May 1887`, `5/87` or `1887-05`, never gets a day.
  `May 12` only gets one if `@years` rules out a year in '12. No date takes its day from another line,
  except by a ditto for the whole cell.
- A mark for a year or a month gives that of the date above or nothing, so it stays unknown if that's
  unknown. It looks past blanks for that date if the register declares `repeat`, and not otherwise.
- If the month above is known, and came from a cell like `May 3`, then a mark followed by a day never
  gives another month.
- Otherwise, if the year above is known, and came from a cell like `1905 May 3`, then a cell that begins
  with a mark and ends with a possible day has that year and that day, or is wholly unknown.
- A mark followed only by a possible day gives that day, or an unknown date, whatever is above.
- A cell that ends in a possible day gives no year of its own, if it has two parts and the first is a
  mark or is illegible. Nor does it if it has three, begins with a mark, and has no known month above.
- A month that's borrowed or repeated brings its year. Any other month or year that's left out comes
  from where the register declares: the nearest line above that isn't blank, or the nearest heading on
  the page. Without a declaration, it's unknown.

Unless `@backward-dates` is `complete`, it's also proved that:

- A date with a known month lends no year to an earlier month. One with a known day lends no month to
  an earlier day that stands alone.
- A heading lends until a date steps back from it, as described above. It lends nothing to that date,
  or to any later one that sees that date.
- A lone day never comes out earlier than the date just above it, if both have a known year and month.

These jobs are only tested:

- That the splitting drops and repeats nothing, and that a well-formed date is read at all, including
  `" 6` beneath `May 3` and `" June 14` beneath `1905 May 3`.
- Noticing an empty part, as in `4/ /1887`.
- Whether a number is the day, the month or the year, where the rules above don't say. That includes
  querying `5/12`, `5 "` beneath `4 1887`, and `" June 14` beneath other dates.
- Noticing a step back when the month or day just above is unknown, if parts are taken from `above`.
- Which query a date gets, which line it cites, and the check against the calendar.

Some of those are known to go wrong, as [the limits](#limits-that-can-mislead) say.

**Numbers and records.** It's proved that:

- Each row that isn't crossed out gets exactly one record for each number that was read from its cell,
  in order, and all with that row's values. If no number was read, it gets one record. There are no
  other records.
- A single number keeps its spelling. A range goes from the number before its dash to the one after
  it, which may leave off leading digits. A list has the numbers of all its items, and none twice.
- In a list that begins with a plain number, no item gains a prefix.

These jobs are only tested: that a well-formed range is read as a range, and not queried or taken for one
number; that one that's too long is refused; splitting a list into items, and the spellings of a dash;
telling a prefix from a word; querying `101/1-3, 102`; putting each value under its column; `(how)`; and
the queries.

**Answers.** In all of the above, an answered cell stands for its reading. It's also proved that:

- Every reading that's applied is from an answer that names that line and column, and has the row's
  number and the cell as they're typed. None is applied to a blank outside the column of numbers, and
  applying them leaves the transcript's text alone.
- Each cell, including a row's number, is read just as if its reading had been typed in the transcript.
- A value cites every answer that supplied a known word or part of it, and no other answer.

These jobs are only tested: splitting the answers into cells; that one which fits is applied, and each
mistake is listed; that the finished records have the same values as a retyped transcript's;
`(answered)`; leaving answers out after a correction; and the worksheet.

**Corrections.** Given the records before and after a correction, it's proved that every one that would
come, go or change is reported, and no other.

These jobs are only tested: applying the correction, and that no record is listed twice.

**The transcript.** It's proved that a line number names just one line. The rest of reading it
is only tested.

Generated registers are compared with a slow model, which has places, numbered notes, words, dates with
their sources, and inserted and crossed-out rows and headings. Generated dittos beneath blanks are
compared with the same lines closed up. Generated corrections are compared with the rows that really
differ, and dates, names and lists with what their clerks meant. Generated answers are compared with
retyping the register, and worksheets with the rows that cite each query. A million records go through
the built program, and so do 300,000 numbered notes among rows whose numbers overlap, 100,000 dittos
beneath 100,000 blanks, and a worksheet of 200,000 answers.
