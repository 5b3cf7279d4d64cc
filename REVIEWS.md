# Reviews

## 2027-01-08, at 3b5b11e

I read the code, and gave the built program about 70 small registers with odd marks, notes, numbers and
dates. Those showed the four bugs below. These showed none:

- 1,500 random registers, in which `affected` listed just the rows that differ, answers gave the same
  values as retyping, and insertions changed no older value. Nothing panicked.
- A million records, as rows and as one range, 500,000 queries, and a list of 20,000 numbers. No command
  took over 5 seconds.
- A transcript that's doubled, cut short, reached by a link, or saved with a byte order mark and CR LF;
  the program's output piped back into it; a full disk; and `--spreadsheet`.

### Bugs, worst first

Give each input to `tmp/main expand -`. Each exits with 0.

**1. Beneath an unknown date, the day after a mark becomes a year, and later records take that year.**

    @columns No: number | Date: date
    @date-order day-first
    @years 1900-1920
    @missing-year above
    1 | May 3 1905
    2 | " 12
    3 | " 14
    4 | June 2
    5 | " 25

- Right answer: the clerk means 1905 throughout. Record 3 should be unknown, with the "two ways" query
  that record 2 gets, and no record should be in 1914.
- What it did: record 3 is `1914-XX`, record 4 is `1914-06-02` (`completed`), and record 5 is
  `1914-06-25`. Only record 2's line is queried, and records 4 and 5 cite no query.

It also breaks rule 9 in NOTES.md, that a mark under a leading year never turns the day after it into
another year. With the same declarations, `1905 May 3`, `190[?] May 4`, `" 14`, `June 2` ends in
`1914-XX` and `1914-06-02`. With `month-first`, `1905-05-03`, `1905-04-31`, `" 6 14`, `July 2` ends in
`1914-XX-06` and `1914-07-02`. A blank in place of `" 12` gives 1914 too.

Of 2,000 legible dates that I generated in the first style, with `@years 1905-1920`, 519 had a wrong
part. All of those said `partly unknown`, but gave the wrong part as known.

**2. Two smudged dates hide a new year or month.**

    @columns No: number | Date: date
    @date-order day-first
    @missing-year above
    @missing-month above
    1 | 30 Dec 1887
    2 | [illegible]
    3 | 31 D[?] 1887
    4 | 2 Jan
    5 | 3

- Right answer: records 4 and 5 have no year, and cite the query that the date steps back, as they do
  without record 2. NOTES.md says that a date steps back "if it's before the last one that was known in
  that year or month".
- What it did: `1887-01-02` and `1887-01-03`, both `completed`. They're a year early, and cite no query.

Days go the same way. `28 May 1887`, `[illegible]`, `3[?] May 1887`, `2` ends in `1887-05-02`, with no
query on it. So does `28 May 1887`, `29 M[?]`, `3[?] May`, `2`.

**3. In a column of words, a ditto between dashes makes up a name.**

    @columns No: number | Species: words
    1 | Quercus robur
    2 | — " —
    3 | " petraea

- Right answer: record 2 is one mark with dashes around it. It should be queried, as `-do-` and `- do -`
  are here, and as `- " -` is in a column of places. `Quercus robur` would also be fair.
- What it did: the species are `— robur —` and `— petraea`, both `partly ditto`, with no query.
  `- do. -`, `- ditto -` and `( " )` go the same way. README.md's rule on punctuation doesn't reach these
  cells, but no owner would want those names.

**4. If a date's month is left empty, its day becomes the month.**

    @columns No: number | Date: date
    @date-order day-first
    @missing-year above
    @missing-month above
    1 | 3/5/1887
    2 | 4/ /1887
    3 | 6
    4 | /7/

- Right answer: the slashes show that the 4 is a day and the 7 a month. Those cells should be queried,
  or read that way. Nothing here is in April, and record 4 has no day.
- What it did: `1887-04` (`written`), `1887-04-06` and `1887-04-07`, with no query.

### For the owner to decide

I tried each of these. They follow README.md or NOTES.md, but could hurt a user. Unless I say so, the
wrong record cites no query.

- **An answer can slip onto another row.** With the rows `[?] | Skye` and `[?] | Mull`, answer Mull's
  number with 102, and then add a line above them. The answer still fits, and Skye becomes 102. Two
  headings that both say `[?]` can swap an answer in the same way.
- **Marks and notes that aren't declared are values**, and dittos repeat them: `(same place)`, `[ibid.]`,
  `near same place`, `Ditto:`, `do.do.`, `[illeg.]` and `[?Keswick]`. Declaring `@illegible [...]` makes
  `[?]` a value too. `Ulmus do major` keeps its `do`.
- **Prefixes aren't checked.** `101-5, Except 103` gives 103 a record, and adds one called `Except 103`.
  `101; p. 3` adds one called `p. 3`.
- **A heading outlasts a new year that's written out.** Under `1887`, with `@missing-year heading`,
  `3 Mar`, `2 Jan 1888`, `5 Apr` ends in 5 April 1887.
- **A date with a mark never steps back.** `2 Jan "` beneath `30 Dec 1887` is 2 January 1887, and `2 "`
  beneath `30 Jan` is 2 January.
- **Two days can pass for a day and a year.** With `@years 1900-1920`, `May 10, 11` beneath `May 3 1905`
  is 10 May 1911, and the dates beneath borrow 1911. Likewise the span `1905-7` is July 1905.
- **`" 6` beneath `11 May 1887` is June** in a day-first register. Its day is queried, but a `12`
  beneath it is 12 June, with no query.
- **Two limits that you've already accepted** are as README.md says: `" 6 14` beneath `July 2nd` is in
  1914, and under `Dec 1887`, `4` beneath `2 Jan` is 4 December.
