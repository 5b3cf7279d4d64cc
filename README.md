# unditto

Expands the ditto marks, same-place notes, number ranges and partial dates in a transcribed museum
register. It prints one record per specimen, with the line that supplied each value, and lists the
records that a proposed correction would affect. What it can't be sure of, it leaves unknown and
queries.

## Running it

Build it with `stet build`, which writes tmp/main. These examples use
[examples/herbarium.txt](examples/herbarium.txt):

    @columns No: number | Species: words | Locality: place | Collector | Date: date
    ...
    @page 12
    @heading Collector: A. Ley | Date: 1887
    101      | Quercus robur    | Keswik            | "        | 3 May
    102-4    | " petraea        | same place        | "        | 4
    [x] 105  | Betula nana      | Ben Lawers        | J. Dunn  | 9 June
    105      | " "              | "                 |          | June
    ...

`expand` prints CSV, and puts its queries on standard error:

    $ tmp/main expand examples/herbarium.txt | cut -d, -f1-5
    No,Species,Locality,Collector,Date
    101,Quercus robur,Keswik,A. Ley,1887-05-03
    102,Quercus petraea,Keswik,A. Ley,1887-05-04
    103,Quercus petraea,Keswik,A. Ley,1887-05-04
    104,Quercus petraea,Keswik,A. Ley,1887-05-04
    105,Quercus petraea,Keswik,,1887-06
    105a,Salix herbacea,Helvellyn,E. Todd,1891-08-02
    106,Quercus cerris,,J. Dunn,1887-06
    107,Ulmus glabra,,J. Dunn,1887-07-12
    108,Ulmus glabra,Keswik,J. Dunn,1887-07-14
    unditto: line 17, Locality: illegible

After the values come the entry's `(page)`, `(line)`, `(inserted)` and its number as written. Each
value then has three more columns:

- `(written)` is the cell as it was typed.
- `(how)` is written, ditto, partly ditto, same place, completed, blank, unknown or partly unknown.
- `(source)` is the line of the transcript where the value is actually written, as in `line 10` or
  `year line 9; month line 10; day line 11`. For an unknown value, it says where and why.

An unknown value is empty, and an unknown part of a date is a run of Xs, as in `XXXX-05-03`. Add
`--spreadsheet` if the file will be opened in one, or it may turn 1912-05 into the first of May.

`affected` tries a correction, and doesn't change the file. Without `--column`, `--to` replaces the
whole line, so it can also cross out a row, or change a heading or a convention.

    $ tmp/main affected examples/herbarium.txt --line 10 --column Locality --to Keswick
    101 (line 10): Locality: Keswik -> Keswick
    102 (line 11): Locality: Keswik -> Keswick
    103 (line 11): Locality: Keswik -> Keswick
    104 (line 11): Locality: Keswik -> Keswick
    105 (line 13): Locality: Keswik -> Keswick
    108 (line 19): Locality: Keswik -> Keswick
    unditto: 6 records would be affected

Either command reads standard input if the file is `-`. The exit code is 0 even if there are
queries, 1 if the transcript is malformed (every mistake is listed, and no records are printed), and
2 for a wrong argument or a failure to read or write.

## The transcript

It's UTF-8 text, with one row to a line and `|` between the cells.

| Line | Meaning |
|-|-|
| `@page 12` | A new page. Dittos carry on from the last one. |
| `@heading Locality: Skye \| Date: 1887` | A heading. For the columns that it names, it's the line above. |
| `[x] ...` | A crossed-out row or heading. It gets no record. |
| `[+] ...` | A later insertion. It reads the line above it, but original lines pass over it. |
| `@gap` | Lost or untranscribed lines. Nothing is carried across. |
| `@note ...` | The typist's comment. |

The declarations go before the first row. Only `@columns` is required.

| Declaration | Meaning | Default |
|-|-|-|
| `@columns NAME: KIND \| ...` | The kinds are below. Exactly one column is the `number`. | `text` |
| `@ditto id. \| -` | The ditto marks, in any capitals. A list replaces the usual ones. | `"` `""` `“` `”` `„` `〃` `''` `,,` `do` `do.` `ditto` `ditto.` |
| `@same-place ebenda` | The same-place notes | `same place`, `same locality`, `same loc.`, `ibid.`, `ib.` |
| `@illegible [...]` | What makes a cell illegible | `[?]` `[illegible]` |
| `@crossed-out skip` or `follow` | Whether the lines beneath a crossed-out one refer to it | `skip` |
| `@date-order day-first` or `month-first` | How to read 3/5/1887 | query it |
| `@years 1880-1905` | The years that two digits can mean | query them |
| `@missing-year above` or `heading` | Take it from the last date above, or from this page's heading | query it |
| `@missing-month above` or `heading` | The same, for a day that stands alone | query it |
| `@backward-dates query` or `complete` | What to do with `2 Jan` beneath `30 Dec 1887` | `query` |

- **number:** `101`, `101-105`, `101-5`, `ZM-0099 to ZM-0102`, `1887.5.3.1-20` or `7, 9-11 & 12a`.
  An entry whose number can't be read gets one record without a number, and a query.
- **text:** a cell that holds only ditto marks repeats the cell above. Marks among words are queried.
- **words:** like text, but a mark among words repeats the word in that position, as in `" petraea`.
- **place:** like text, but it also understands `same place` and `same place as 103`.
- **date:** `3 May 1887`, `3.v.87`, `May 3rd`, `5/1887`, `1887`, `4` or `4 " "`, with English months.
  A span such as `3-5 May` is queried, and so is `May 12` unless `@years` rules out a year in '12.

In a column of text, words or places, a cell such as `"petraea` may be a ditto typed without its
space, or a quotation. So a cell is unknown if it begins with a ditto mark that has no letters, a
letter follows that directly, and no other such mark is in the cell. Its query is "it isn't clear how
much the ditto mark repeats", though an illegible cell is still called illegible. `"The Firs"`,
`“Challenger” Stn 6` and `shell 6" long` stay as written.

### Marks in dates

Where a mark stands for a month in letters (a name or a Roman numeral), `@date-order` doesn't matter.
What counts is the cell that supplied the month of the date above, in a row or a heading, however far
up it is.

- If that cell begins with the month (`May 3`, `May 1887`, `May`), a leading mark followed by a number
  is that month, and the rest is read as it would be after the name. So `" 6`, `" 6 "` and `" 6 1888`
  are the sixth of May, and `" 1888` is May 1888. Like `May 12`, `" 12` is queried unless `@years`
  rules out a year in '12. The record says `partly ditto`, and cites the line where the month is
  written. A year that's left out comes with the month.
- If it begins with a day and then the month (`11 May 1887`), then `12 "`, `12 " "` and `12 " 1888`
  are read as in a day-first register.
- If the date above has no known month, or there is none, a number straight after a leading mark is
  never taken for the month. A date that would be read that way, such as `" 6` in a day-first
  register, is unknown, with the query that it can be read in two ways.

In any other date, a mark for the month has to be where `@date-order` allows a month in figures.

## What's proved, and what's only tested

These are proved for every column, once its cells have been recognized:

- An empty cell stays blank, whatever is above it and whatever the register declares.
- A ditto or a plain same-place note has exactly the value of the nearest line above that it can
  see, and an original line can't see an insertion. So a ditto beneath an illegible value stays
  unknown. One beneath a blank is unknown too.
- A date that's read as having no day is never given one, by completion or by a ditto.
- If the month above came from a cell that begins with it in letters, a leading mark followed by a
  day gives that month or an unknown date, and never another month.
- Every known word, year, month and day was read from the line that's cited for it.

It's also proved that the lines chosen for records are just the rows that aren't crossed out, and
that once a range's ends are read, the record writer is called once for each number, in order.

Only tested: reading the transcript; recognizing marks, ranges and dates; the rest of the rules for
marks in dates, including that `" 6` beneath `May 3` is read at all; which lines count as insertions
or are skipped; which line lends a missing month or year, a single word or a numbered same-place
note; the queries; the text of the CSV; and the list of affected records. Generated registers are
compared with a slow model and with the dates that their clerks meant, and a million records go
through the built program.
