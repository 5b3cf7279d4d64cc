// What a ditto mark in a date stands for, and what it makes of the numbers beside it.
import ./helpers { from_above, queries_of, repeating, traced, values_of, worksheet_of }

const any_order: [Str; 3] = ["@date-order day-first", "@date-order month-first", "@note no order"]
const in_the_1880s: [Str; 3] = ["@years 1880-1899", "@missing-year above", "@missing-month above"]
const in_the_1900s: [Str; 3] = ["@years 1900-1920", "@missing-year above", "@missing-month above"]
const day_first_in_the_1900s: List<Str> = in_the_1900s[..] + ["@date-order day-first"]
const two_ways = "the date can be read in two ways (see @date-order and @years)"

// A mark under a month in letters

test "a leading mark beneath May 3 is May, whatever the order of dates in figures" {
  lines: List<Str> = ["May 3 1887", `" 6`, `" 9`, "12", `"`, `" 13 "`]
  expect traced("date", lines, in_the_1880s[..] + [each(any_order)]) == [
    "1887-05-03 <written, line 1>",
    "1887-05-06 <partly ditto, year line 1; month line 1; day line 2>",
    "1887-05-09 <partly ditto, year line 1; month line 1; day line 3>",
    "1887-05-12 <completed, year line 1; month line 1; day line 4>",
    "1887-05-12 <ditto, year line 1; month line 1; day line 4>",
    "1887-05-13 <partly ditto, year line 1; month line 1; day line 6>",
  ]
}

test "a leading mark finds a heading's month past crossed-out rows, insertions and pages" {
  lines: List<Str> = [
    "@page 1",
    "@heading Cell: May 1887",
    `1 | " 4`,
    "[x] 2 | 9 June 1887",
    "[+] 1a | 2.viii.91",
    "@page 2",
    "2-3 | do. 12",
    `4 | " 5 1888`,
  ]
  expect traced("date", lines, ["@years 1880-1899", each(any_order)]) == [
    "1887-05-04 <partly ditto, year line 2; month line 2; day line 3>",
    "1891-08-02 <written, line 5>",
    "1887-05-12 <partly ditto, year line 2; month line 2; day line 7>",
    "1888-05-05 <partly ditto, year line 8; month line 2; day line 8>",
  ]
}

test "a number after a leading mark may be a year, as it may after the name" {
  expect traced("date", ["May 1911", `" 1912`, `" 13`], ["@years 1900-1920", each(any_order)]) == [
    "1911-05 <written, line 1>",
    "1912-05 <partly ditto, year line 2; month line 1>",
    "<unknown, line 3: {two_ways}>",
  ]
}

test "a mark after a day repeats the month of 11 May, even in a month-first register" {
  lines: List<Str> = ["11 May 1887", `12 "`, `13 " "`, "6/7/1887", `" 8`]
  expect traced("date", lines, ["@date-order month-first"]) == [
    "1887-05-11 <written, line 1>",
    "1887-05-12 <partly ditto, year line 1; month line 1; day line 2>",
    "1887-05-13 <partly ditto, year line 1; month line 1; day line 3>",
    "1887-06-07 <written, line 4>",
    "1887-06-08 <partly ditto, year line 4; month line 4; day line 5>",
  ]
}

test "a month in letters guides the marks beneath it even if its day is illegible" {
  expect values_of("date", ["May 1[?] 1887", `" 6`], [each(any_order)])[1] == "1887-05-06"
  expect values_of("date", ["1[?] May 1887", `20 "`], [each(any_order)])[1] == "1887-05-20"
}

test "a mark that isn't in the place of a month in letters still follows the declared order" {
  day_first: List<Str> = from_above[..] + ["@date-order day-first"]
  month_first: List<Str> = from_above[..] + ["@date-order month-first"]
  not_letters_first = each("3 May 1887", "5/5/1887")
  expect values_of("date", [not_letters_first, `" 6 1887`], day_first)[1] == "1887-06-XX"
  expect traced("date", [not_letters_first, `" 6`], day_first)[1] == "<unknown, line 2: {two_ways}>"
  expect values_of("date", [not_letters_first, `" 6`], month_first)[1] == "1887-05-06"
  expect values_of("date", ["May 3 1887", `12 "`], day_first)[1] == "1887-05-12"
  expect queries_of("date", ["May 3 1887", `12 "`], month_first)
    == ["line 2, Cell: not a single date"]
  expect values_of("date", ["May 1887", `5 "`], day_first)[1] == "1887-05-05"
  expect values_of("date", [each("May 3 1887", "[?]"), `" vi 1888`], day_first)[1] == "1888-06-XX"
}

// A mark under a leading year

test "a leading mark beneath 1905 May 3 keeps the year, however far up that's written" {
  lines: List<Str> = [
    "1905 May 3",
    `" 4`,
    `" " 14`,
    `" June 14`,
    "20",
    "July 2nd",
    `" Aug 11`,
    `" Sept`,
    `" 10 12`,
    `" 11`,
  ]
  expect traced("date", lines, in_the_1900s[..] + [each(any_order)]) == [
    "1905-05-03 <written, line 1>",
    "1905-05-04 <partly ditto, year line 1; month line 1; day line 2>",
    "1905-05-14 <partly ditto, year line 1; month line 1; day line 3>",
    "1905-06-14 <partly ditto, year line 1; month line 4; day line 4>",
    "1905-06-20 <completed, year line 1; month line 4; day line 5>",
    "1905-07-02 <completed, year line 1; month line 6; day line 6>",
    "1905-08-11 <partly ditto, year line 1; month line 7; day line 7>",
    "1905-09 <partly ditto, year line 1; month line 8>",
    "1905-10-12 <partly ditto, year line 1; month line 9; day line 9>",
    "<unknown, line 10: {two_ways}>",
  ]
}

test "beneath a leading year, a mark and a day need a known month in letters" {
  declarations: List<Str> = in_the_1900s[..] + [each(any_order)]
  in_letters = each("1905 May 3", "1905 v", "2 May", `" May`)
  expect values_of("date", ["1905-04-01", in_letters, `" 6`], declarations)[2] == "1905-05-06"
  expect traced("date", [each("1905-05-03", "1905 [?] 3"), each(`" 6`, `" 25`)], declarations)[1]
    == "<unknown, line 2: {two_ways}>"
}

test "the rules for a mark under a month come before those for one under a year" {
  declarations: List<Str> = in_the_1900s[..] + [each(any_order)]
  expect values_of("date", ["1905 May 3", "July 2nd", `" 6 14`], declarations)[2] == "1914-07-06"
  expect traced("date", ["1905 May 3", "July 2nd", `" 12`], declarations)[2]
    == "<unknown, line 3: {two_ways}>"
  expect traced("date", ["1905 [?] 3", `" 6 14`], declarations)[1]
    == "<unknown, line 2: {two_ways}>"
}

// A day never becomes the month

test "the day after a mark doesn't become the month" {
  lines: List<Str> = ["11 May 1905", `" 6`, "12", "11 May 1905", `" 14`, "5/1905", `" 1906`]
  expect traced("date", lines, day_first_in_the_1900s) == [
    "1905-05-11 <written, line 1>",
    "<unknown, line 2: {two_ways}>",
    "XXXX-XX-12 <partly unknown, year line 2: {two_ways}; month line 2: {two_ways}; day line 3>",
    "1905-05-11 <written, line 4>",
    "<unknown, line 5: {two_ways}>",
    "1905-05 <written, line 6>",
    "1906-05 <partly ditto, year line 7; month line 6>",
  ]
  month = each(`" 6 1887`, `" June`, `" vi`)
  expect values_of("date", ["11 May 1887", month], day_first_in_the_1900s)[1] == "1887-06-XX"
}

test "a number after a leading mark isn't a month unless the month above is known" {
  lines: List<Str> = ["3/5/1887", `" 6 1887`, "[?]", `" 7`, "12"]
  expect traced("date", lines, from_above[..] + ["@date-order day-first"]) == [
    "1887-05-03 <written, line 1>",
    "1887-06-XX <partly unknown, year line 2; month line 2; day line 2: a ditto mark alone doesn't give a day>",
    "<unknown, line 3: illegible>",
    "<unknown, line 4: {two_ways}>",
    "XXXX-XX-12 <partly unknown, year line 4: {two_ways}; month line 4: {two_ways}; day line 5>",
  ]
}

// A day never becomes the year

test "the day after a mark doesn't become the year beneath an unknown date" {
  lines: List<Str> = ["May 3 1905", `" 12`, `" 14`, "June 2", "July 3 1905", `" 25`]
  expect traced("date", lines, day_first_in_the_1900s) == [
    "1905-05-03 <written, line 1>",
    "<unknown, line 2: {two_ways}>",
    "<unknown, line 3: {two_ways}>",
    "XXXX-06-02 <partly unknown, year line 3: {two_ways}; month line 4; day line 4>",
    "1905-07-03 <written, line 5>",
    "1905-07-25 <partly ditto, year line 5; month line 5; day line 6>",
  ]
}

test "the day after a smudged month doesn't become the year" {
  lines: List<Str> = ["May 3 1905", "Ma[?] 14", "June 2", "3.[?].14", "1[?].6"]
  expect traced("date", lines, day_first_in_the_1900s) == [
    "1905-05-03 <written, line 1>",
    "<unknown, line 2: illegible>",
    "XXXX-06-02 <partly unknown, year line 2: illegible; month line 3; day line 3>",
    "1914-XX-03 <partly unknown, year line 4; month line 4: illegible; day line 4>",
    "1914-06-XX <partly unknown, year line 4; month line 5; day line 5: illegible>",
  ]
}

test "the last of three parts after a leading mark isn't the year, if no month is known above" {
  expect worksheet_of([
    "@columns No: number | Date: date",
    "@date-order month-first",
    "@years 1900-1920",
    "@missing-year above",
    "@missing-month above",
    "1 | 1905/5/3",
    "2 | 1905/4/31",
    `3 | " 6 14`,
    "4 | July 2",
  ])
    == [
      "@note line 8, Date, 2 records: {two_ways}",
      `8 | 3 | Date | " 6 14 |`,
      "@note line 7, Date, 1 record: there's no such date",
      "7 | 2 | Date | 1905/4/31 |",
    ]
}

test "where no leading year is above, a number that may be the day doesn't begin a new year" {
  lines: List<Str> = ["1905 May 3", "[?]", `" June 14`, "3 May 14", `" June 14`, `" July 15`]
  expect traced("date", lines, ["@years 1900-1920", each(any_order)]).last_items(4) == [
    "<unknown, line 3: {two_ways}>",
    "1914-05-03 <written, line 4>",
    "1914-06-XX <partly unknown, year line 5; month line 5; day line 5: a ditto mark alone doesn't give a day>",
    "<unknown, line 6: {two_ways}>",
  ]
}

test "a date whose day would become its year is wholly unknown, and illegible only if it begins so" {
  declarations: List<Str> = ["@date-order day-first", each("@years 1900-1920", "@note")]
  expect traced(
    "date",
    [each("1914", "[?]"), each(`" 14`, `" June 14`, `" [?] 14`)],
    declarations,
  )[1] == "<unknown, line 2: {two_ways}>"
  expect traced("date", ["3 May 1905", each("[?] 14", "May[?] 14", "1[?]/14")], declarations)[1]
    == "<unknown, line 2: illegible>"
}

test "a last number that can't be a day is the year, even after a mark or a smudge" {
  declarations: List<Str> = ["@date-order day-first", "@years 1900-1940"]
  year = each("1932", "32", "'32")
  expect values_of("date", ["5/1905", "\" {year}", "[?] {year}", "\" June {year}"], declarations)
    == ["1905-05", "1932-05", "1932-XX", "1932-06-XX"]
  expect values_of("date", ["5/1905", each(`" 1906`, `" '06`)], declarations)[1] == "1906-05"
}

// A month never becomes the day

test "beneath 4 1887, a small number before a mark may be a month, but an ordinal stays a day" {
  lines: List<Str> = ["4 1887", `5 "`, "4 1887", `5th "`, "4 1887", `14 "`]
  expect traced("date", lines, ["@date-order day-first", "@missing-year above"]) == [
    "1887-04 <written, line 1>",
    "<unknown, line 2: the number before the mark may be a day or a month>",
    "1887-04 <written, line 3>",
    "1887-XX-05 <partly unknown, year line 3; month line 4: {two_ways}; day line 4>",
    "1887-04 <written, line 5>",
    "1887-04-14 <partly ditto, year line 5; month line 5; day line 6>",
  ]
}

test "a small number before a mark is a day beneath May 1916" {
  expect traced("date", ["May 1916", `5 "`], ["@date-order day-first", "@years 1900-1920"]) == [
    "1916-05 <written, line 1>",
    "1916-05-05 <partly ditto, year line 1; month line 1; day line 2>",
  ]
}

// Marks beneath a blank

const day_first_repeating: List<Str> = repeating[..] + ["@date-order day-first"]

test "marks for the month and the year need no convention, and can't pass a blank" {
  expect values_of("date", ["3 May 1887", `4 " "`, "2 do.", `1 Jan "`, "", `5 " "`])
    == ["1887-05-03", "1887-05-04", "1887-05-02", "1887-01-01", "", "XXXX-XX-05"]
}

test "marks in a date can carry on beneath a blank" {
  lines: List<Str> = ["3 May 1887", "", `"`, "", `5 "`, "", `2 June "`]
  expect traced("date", lines, repeating) == [
    "1887-05-03 <written, line 1>",
    "<blank, line 2>",
    "1887-05-03 <ditto, line 1>",
    "<blank, line 4>",
    "1887-05-05 <partly ditto, year line 1; month line 1; day line 5>",
    "<blank, line 6>",
    "1887-06-02 <partly ditto, year line 1; month line 7; day line 7>",
  ]
}

test "the date beyond a blank shows what each mark stands for" {
  expect values_of("date", ["May 3 1887", "", `" 6`], day_first_repeating)[2] == "1887-05-06"
  expect values_of("date", ["1905 May 3", "", `" June 14`], day_first_repeating)[2] == "1905-06-14"
  expect values_of("date", ["4 1887", "", `5 "`], day_first_repeating) == ["1887-04", "", ""]
  expect values_of("date", ["May 1887", "", `"`], day_first_repeating)[2] == "1887-05"
}

test "a mark doesn't look past a date that's queried, in whole or in part" {
  expect traced("date", ["3 May 1887", "30 Feb 1888", "", `"`], day_first_repeating)[3]
    == "<unknown, line 2: there's no such date>"
  expect traced("date", ["3 May 1887", "4 June 18[?]", "", `5 " "`], day_first_repeating)[3]
    == "XXXX-06-05 <partly unknown, year line 2: illegible; month line 2; day line 4>"
}

test "a date with no mark isn't read by what's beyond a blank" {
  expect values_of("date", ["3 May 1887", "[?] 6 1887"], day_first_repeating)[1] == "1887-06-XX"
  expect traced("date", ["3 May 1887", "", "[?] 6 1887"], day_first_repeating)[2]
    == "<unknown, line 3: illegible>"
}
