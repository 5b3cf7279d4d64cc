# Reviews

Each review describes the program at its own commit. Bugs 1, 3 and 4 of the first have been fixed since,
as has `" 6` becoming June. So have bugs 1, 2 and 4 of the second, apart from `1905 7 [?]une` and
`do. do.minor`. The owner chose to leave the rest, and README.md gives those that can mislead as limits.

## 2027-01-08, at 3b5b11e

I read the code, and gave the built program about 70 small registers with odd marks, notes, numbers and
dates. Those showed the four bugs below. These showed none:

- 1,500 random registers, in which `affected` listed just the rows that differ, answers gave the same
  values as retyping, and insertions changed no older value. Nothing panicked.
- A million records, as rows and as one range, 500,000 queries, and a list of 20,000 numbers. No command
  took over 5 seconds.
- A transcript that's doubled, cut short, reached by a link, or saved with a byte order mark and CR LF;
  the program's output piped back into it; a full disk; and `--spreadsheet`.

### Bugs, worst first

Give each input to `tmp/main expand -`. Each exits with 0.

**1. Beneath an unknown date, the day after a mark becomes a year, and later records take that year.**

    @columns No: number | Date: date
    @date-order day-first
    @years 1900-1920
    @missing-year above
    1 | May 3 1905
    2 | " 12
    3 | " 14
    4 | June 2
    5 | " 25

- Right answer: the clerk means 1905 throughout. Record 3 should be unknown, with the "two ways" query
  that record 2 gets, and no record should be in 1914.
- What it did: record 3 is `1914-XX`, record 4 is `1914-06-02` (`completed`), and record 5 is
  `1914-06-25`. Only record 2's line is queried, and records 4 and 5 cite no query.

It also breaks rule 9 in NOTES.md, that a mark under a leading year never turns the day after it into
another year. With the same declarations, `1905 May 3`, `190[?] May 4`, `" 14`, `June 2` ends in
`1914-XX` and `1914-06-02`. With `month-first`, `1905-05-03`, `1905-04-31`, `" 6 14`, `July 2` ends in
`1914-XX-06` and `1914-07-02`. A blank in place of `" 12` gives 1914 too.

Of 2,000 legible dates that I generated in the first style, with `@years 1905-1920`, 519 had a wrong
part. All of those said `partly unknown`, but gave the wrong part as known.

**2. Two smudged dates hide a new year or month.**

    @columns No: number | Date: date
    @date-order day-first
    @missing-year above
    @missing-month above
    1 | 30 Dec 1887
    2 | [illegible]
    3 | 31 D[?] 1887
    4 | 2 Jan
    5 | 3

- Right answer: records 4 and 5 have no year, and cite the query that the date steps back, as they do
  without record 2. NOTES.md says that a date steps back "if it's before the last one that was known in
  that year or month".
- What it did: `1887-01-02` and `1887-01-03`, both `completed`. They're a year early, and cite no query.

Days go the same way. `28 May 1887`, `[illegible]`, `3[?] May 1887`, `2` ends in `1887-05-02`, with no
query on it. So does `28 May 1887`, `29 M[?]`, `3[?] May`, `2`.

**3. In a column of words, a ditto between dashes makes up a name.**

    @columns No: number | Species: words
    1 | Quercus robur
    2 | — " —
    3 | " petraea

- Right answer: record 2 is one mark with dashes around it. It should be queried, as `-do-` and `- do -`
  are here, and as `- " -` is in a column of places. `Quercus robur` would also be fair.
- What it did: the species are `— robur —` and `— petraea`, both `partly ditto`, with no query.
  `- do. -`, `- ditto -` and `( " )` go the same way. README.md's rule on punctuation doesn't reach these
  cells, but no owner would want those names.

**4. If a date's month is left empty, its day becomes the month.**

    @columns No: number | Date: date
    @date-order day-first
    @missing-year above
    @missing-month above
    1 | 3/5/1887
    2 | 4/ /1887
    3 | 6
    4 | /7/

- Right answer: the slashes show that the 4 is a day and the 7 a month. Those cells should be queried,
  or read that way. Nothing here is in April, and record 4 has no day.
- What it did: `1887-04` (`written`), `1887-04-06` and `1887-04-07`, with no query.

### For the owner to decide

I tried each of these. They follow README.md or NOTES.md, but could hurt a user. Unless I say so, the
wrong record cites no query.

- **An answer can slip onto another row.** With the rows `[?] | Skye` and `[?] | Mull`, answer Mull's
  number with 102, and then add a line above them. The answer still fits, and Skye becomes 102. Two
  headings that both say `[?]` can swap an answer in the same way.
- **Marks and notes that aren't declared are values**, and dittos repeat them: `(same place)`, `[ibid.]`,
  `near same place`, `Ditto:`, `do.do.`, `[illeg.]` and `[?Keswick]`. Declaring `@illegible [...]` makes
  `[?]` a value too. `Ulmus do major` keeps its `do`.
- **Prefixes aren't checked.** `101-5, Except 103` gives 103 a record, and adds one called `Except 103`.
  `101; p. 3` adds one called `p. 3`.
- **A heading outlasts a new year that's written out.** Under `1887`, with `@missing-year heading`,
  `3 Mar`, `2 Jan 1888`, `5 Apr` ends in 5 April 1887.
- **A date with a mark never steps back.** `2 Jan "` beneath `30 Dec 1887` is 2 January 1887, and `2 "`
  beneath `30 Jan` is 2 January.
- **Two days can pass for a day and a year.** With `@years 1900-1920`, `May 10, 11` beneath `May 3 1905`
  is 10 May 1911, and the dates beneath borrow 1911. Likewise the span `1905-7` is July 1905.
- **`" 6` beneath `11 May 1887` is June** in a day-first register. Its day is queried, but a `12`
  beneath it is 12 June, with no query.
- **Two limits that you've already accepted** are as README.md says: `" 6 14` beneath `July 2nd` is in
  1914, and under `Dec 1887`, `4` beneath `2 Jan` is 4 December.

## 2027-01-08, at 8e635a6

A second review, which looked where the one above didn't. The code is the same, so those four bugs are
still open. I read the code, and tried lists of numbers, marks and notes with a space left out, dittos
in headings, and about 25,000 dates with one smudge each, in over 20 styles and under nine sets of
declarations. I found the six bugs below. These showed none:

- 1,500 random registers, in which a skipped line counted as a deleted one, a followed line counted as a
  standing one, nothing crossed a gap, and the worksheet had every query with the right count.
- 100,000 rows of odd Unicode and control characters. Nothing panicked, and every line of their worksheet
  was accepted as an answer.
- Odd corrections, such as `--to -do-`, `--to=`, `--to @gap`, a longer range and a line that isn't there.
- 100,000 pages with headings, 50,000 series with numbered notes, and 100,000 rows of 31 columns. The
  heaviest was `affected` on the last of those, at 9 seconds and 2.3 GB.

### Bugs, worst first

Give each of the first five inputs to `tmp/main expand -`. Each exits with 0.

**1. After a smudged month, the day becomes a year, and later records take that year.**

    @columns No: number | Date: date
    @date-order day-first
    @years 1900-1920
    @missing-year above
    @missing-month above
    1 | May 3 1905
    2 | Ma[?] 14
    3 | June 2
    4 | 5

- Right answer: record 2 is unknown, and records 3 and 4 have no year, as happens without `@date-order`.
  A legible `May 14` is queried here since it can be read in two ways, and a smudge can't settle that.
- What it did: `1914-XX`, `1914-06-02` and `1914-06-05`. The last two are `completed`, and cite no query.

`[?] 14` and `May[?] 14` go the same way. Unlike the earlier bug 1, this has no ditto mark, and the date
above is fully known. A day can become a month too: `1905 7 [?]une` gives `1905-07-XX`.

**2. A list that has sub-numbers makes up specimen numbers, and loses the real ones.**

    @columns No: number | Species
    100, 101/1-3, 102 | Quercus robur
    201, 201.1, 202 | Ulmus glabra

- Right answer: the last numbers are 102 and 202, or the cells are queried. Each list begins with a
  plain number, and goes back to that sequence. Neither README.md nor NOTES.md says that a number takes
  the prefix of the one before it.
- What it did: it wrote records called `101/102` and `201.202`, and none for 102 or 202, with no query.

Likewise `101/1-3, 102-4` ends in `101/102`, `101/103` and `101/104`, and `101, ZM 5, 102` in `ZM 102`.

**3. Without `@date-order`, a mark under the day is taken for the month.**

    @columns No: number | Date: date
    @missing-month above
    1 | 5/25/1887
    2 | 6/"/1887
    3 | 27

- Right answer: record 2 is queried, or is in June. The date above can only be month-first, so the 6 is
  under its month. README.md says that the default for `@date-order` is to query, and it does query
  `6/5/1887`, and `"/6/1887` beneath `25/5/1887`.
- What it did: `1887-05-06` (`partly ditto`) and `1887-05-27`, with no query. `6 " "` goes the same way.

**4. In a column of words, a second mark that touches anything becomes part of the name.**

    @columns No: number | Species: words
    1 | Ulmus glabra major
    2 | " "minor
    3 | "

- Right answer: records 2 and 3 are unknown and queried, as they are for `"minor` and `""minor`.
  `Ulmus glabra minor` would also be fair.
- What it did: both are `Ulmus "minor`, with no query. README.md's rule on a joined mark leaves out cells
  that have two marks, as a quotation does. But this cell is neither kept as written nor expanded.

Likewise `" ".` gives `Ulmus ".`, `" "?` gives `Ulmus "?`, and `do. do.minor` gives `Ulmus do.minor`.

**5. A numbered note drops whatever is joined to its last word, including a doubt.**

    @columns No: number | Locality: place
    1 | Skye
    2 | same place(?) as 1
    3 | ibid.(summit) as 1

- Right answer: both get the query that "the same-place note has more to it than a specimen's number",
  as `same place (?) as 1`, `same place as 1?` and `same place?` do.
- What it did: both are plain `Skye` (`same place`), with no query. So are `same place? as 1` and even
  `same place,not as 1`.

**6. Queries that can't be written are lost, and the exit code is 0.**

    printf '@columns No: number\n5\n5\n' | tmp/main expand - 2> /dev/full

- Right answer: exit code 2, which README.md gives for a failure to write. Standard error is the only
  place where `expand` reports that two rows have the same number.
- What it did: it printed both records, and exited with 0.

### For the owner to decide

I tried each of these. They follow README.md or NOTES.md, or could be meant, but could hurt a user. Unless
I say so, the wrong record cites no query.

- **An inserted heading reaches insertions beyond its own.** Under `May 1887`, with `@missing-month
  heading`, insert a heading `Aug 1891` and its row. Further down the page, an inserted `7` beneath an
  original `6` (6 May 1887) is 7 August 1891.
- **A mark in a heading repeats the last row, and not the last heading.** If a page headed `May 1887` ends
  with an old specimen of `9 Aug 1862`, the next page's heading `June "` is June 1862.
- **A vaguer date hides a step back**, where parts come from `above`. `30 Dec 1887`, `1887`, `2 Jan` ends in
  2 January 1887, and `28 May 1887`, `May`, `2` in 2 May.
- **A date that's meant as a month can get a day.** With `@missing-month above`, `5` beneath `4/1887` is
  5 April, though `5 "` is queried. `x/5/1887` is 5 October, even in a day-first register.
- **`""` counts as one word.** `"" minor` beneath `Ulmus glabra major` is `Ulmus minor`.
- **Even the usual marks and notes can pass for values:** `"& Todd`, `"2 miles N.`, `do.minor` and
  `same loc, summit`. Yet `" & Todd` and `same loc., summit` are queried.
- **A note may miss a number that's typed just as it names it.** `same place as No. 3` takes the place of
  `3`, and not of `No. 3`, or is queried if there's no `3`. With an en dash, `ZM–7` is printed as `ZM-7`,
  and `same place as ZM–7` is queried.
- **Joining worksheets by `cat` can spoil an answer.** If the first has lost its last line break, the
  second's note joins the reading, as in `Skye@note line 4, P, 1 record: illegible`. If the second has a
  byte order mark, it's refused with "expected 5 cells, but found 1".
- **`--spreadsheet` puts a `'` before most cells that have a digit**, as in `'1887-05-03` and `'105a`.
  README.md doesn't say so, and the CSV library's page says that Excel and LibreOffice show it.
