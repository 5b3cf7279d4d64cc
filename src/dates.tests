// Dates that are partial, illegible or out of order. date_marks.tests has those with ditto marks.
import ./helpers { from_above, queries_of, traced, values_of, worksheet_of }

const from_heading: [Str; 2] = ["@missing-year heading", "@missing-month heading"]
const stepped_back = "the date steps back, so a new month or year may have begun"

// Completing a date

test "nothing is filled in unless the register declares it" {
  lines: List<Str> = ["3 May 1887", "9 June", "12"]
  expect values_of("date", lines) == ["1887-05-03", "XXXX-06-09", "XXXX-XX-12"]
  expect queries_of("date", lines).size == 2
  expect values_of("date", lines, ["@missing-year above"])
    == ["1887-05-03", "1887-06-09", "1887-XX-12"]
}

test "each part of a completed date cites its own line" {
  expect traced("date", ["3 May 1887", "9 June", "", "12", `"`], from_above) == [
    "1887-05-03 <written, line 1>",
    "1887-06-09 <completed, year line 1; month line 2; day line 2>",
    "<blank, line 3>",
    "1887-06-12 <completed, year line 1; month line 2; day line 4>",
    "1887-06-12 <ditto, year line 1; month line 2; day line 4>",
  ]
}

test "a date known only to the month never acquires a day" {
  lines: List<Str> = ["3 May 1887", each("June", `June "`, "June 1887"), `"`, "1888", `"`]
  expect values_of("date", lines, from_above)
    == ["1887-05-03", "1887-06", "1887-06", "1888", "1888"]
  expect values_of("date", ["3 May 1887", `" June 1887`])[1] == "1887-06-XX"
  expect values_of("date", ["4 1887", `5 "`, `6 "`], from_above) == ["1887-04", "", ""]
}

test "a heading completes the dates of its own page" {
  lines: List<Str> = [
    "@heading Cell: May 1887",
    "[?]",
    "4",
    "@heading Cell: June",
    "2",
    "@page 2",
    "3",
  ]
  expect values_of("date", lines, from_heading) == ["", "1887-05-04", "1887-06-02", "XXXX-XX-03"]
  expect values_of("date", ["@heading Cell: 1887", "4"], from_heading) == ["1887-XX-04"]
  expect values_of("date", ["@heading Cell: 1887", "@gap", "4 May"], from_heading) == ["XXXX-05-04"]
}

test "crossed-out rows and insertions don't lend their dates to older lines" {
  lines: List<Str> = ["3 May 1887", "[x] 2 | 4 June", "[+] 3 | 1 Jan 1901", "[+] 4 | 2", "9"]
  expect values_of("date", lines, from_above)
    == ["1887-05-03", "1901-01-01", "1901-01-02", "1887-05-09"]
}

// Cells that aren't dates

test "a date that isn't in the calendar is unknown" {
  expect traced("date", ["3 June 1887", "31"], from_above)[1]
    == "<unknown, line 2: there's no such date>"
  expect values_of("date", ["29 Feb 1900", "29 Feb 1888", "29 Feb"])
    == ["", "1888-02-29", "XXXX-02-29"]
}

test "a span of days that's typed with two hyphens isn't a day and a month" {
  expect values_of("date", ["1 May 1887", "6--8", "12"], from_above[..] + ["@date-order day-first"])
    == ["1887-05-01", "", "XXXX-XX-12"]
}

test "an empty month doesn't turn the day into the month" {
  lines: List<Str> = ["3/5/1887", "4/ /1887", "6", "7.5.1887", "8.5.", "/7/", "4..1887"]
  expect traced("date", lines, from_above[..] + ["@date-order day-first"]) == [
    "1887-05-03 <written, line 1>",
    "<unknown, line 2: not a single date>",
    "XXXX-XX-06 <partly unknown, year line 2: not a single date; month line 2: not a single date; day line 3>",
    "1887-05-07 <written, line 4>",
    "1887-05-08 <completed, year line 4; month line 5; day line 5>",
    "<unknown, line 6: not a single date>",
    "<unknown, line 7: not a single date>",
  ]
}

test "each kind of doubtful date gets its own query" {
  expect worksheet_of([
    "@columns No: number | Date: date",
    "@date-order day-first",
    "@years 1900-1920",
    "1 | 4//18[?]",
    "2 | 3-5 M[?]",
    "3 | 3 May 1905",
    `4 | " Ju[?] 14`,
    "5 | Ma[?] 6 1905",
    "6 | 29 Feb 1900",
    "7 | 3 May 87",
    "8 | 4 June",
  ])
    == [
      "@note line 4, Date, 1 record: not a single date",
      "4 | 1 | Date | 4//18[?] |",
      "@note line 5, Date, 1 record: illegible",
      "5 | 2 | Date | 3-5 M[?] |",
      "@note line 7, Date, 1 record: the date can be read in two ways (see @date-order and @years)",
      `7 | 4 | Date | " Ju[?] 14 |`,
      "@note line 8, Date, 1 record: illegible",
      "8 | 5 | Date | Ma[?] 6 1905 |",
      "@note line 9, Date, 1 record: there's no such date",
      "9 | 6 | Date | 29 Feb 1900 |",
      "@note line 10, Date, 1 record: the century isn't certain (see @years)",
      "10 | 7 | Date | 3 May 87 |",
      "@note line 11, Date, 1 record: part of the date is left out (see @missing-month and @missing-year)",
      "11 | 8 | Date | 4 June |",
    ]
}

// Illegible parts

test "an illegible part stays unknown beneath" {
  expect traced("date", ["3 May 18[?]", `"`], from_above)[1]
    == "XXXX-05-03 <partly unknown, year line 1: illegible; month line 1; day line 1>"
  expect values_of("date", ["3 May 1887", "[?]", "4", `5 " "`, `[?] "`], from_above)
    == ["1887-05-03", "", "XXXX-XX-04", "XXXX-XX-05", ""]
}

test "an illegible month or year doesn't make the numbers beside it change places" {
  day_first: List<Str> = from_above[..] + ["@date-order day-first", "@years 1900-1920"]
  month_first: List<Str> = from_above[..] + ["@date-order month-first"]
  expect values_of("date", ["May 3 1887", each("Ma[?] 6 1887", "[?] 6"), "[?] 7", "12"], day_first)
    == ["1887-05-03", "", "", "XXXX-XX-12"]
  expect values_of("date", ["3 May 1887", each("6 M[?] 1887", "6 [?]"), "7 [?]"], month_first)
    == ["1887-05-03", "", ""]
  expect values_of("date", ["4/1879", "188[?]/5"], month_first) == ["1879-04", ""]
  expect traced("date", ["19[?]-05-12"], day_first) == ["<unknown, line 1: illegible>"]
}

test "a smudge that can only be the day leaves the month and the year known" {
  day_first: List<Str> = from_above[..] + ["@date-order day-first"]
  expect values_of("date", ["3/5/1887", "[?]/6/1887"], day_first)[1] == "1887-06-XX"
  expect values_of("date", ["May 3 1887", "1[?]/6/1887"], day_first)[1] == "1887-06-XX"
  expect values_of("date", ["3 May 1887", each("18[?] June", "[?]th June")], day_first)[1]
    == "1887-06-XX"
}

// Stepping back from the date above

test "a date that steps back isn't completed, unless the register allows it" {
  lines: List<Str> = ["30 Dec 1887", "2 Jan", "5", "1 Feb 1888"]
  expect values_of("date", lines, from_above)
    == ["1887-12-30", "XXXX-01-02", "XXXX-01-05", "1888-02-01"]
  expect queries_of("date", lines, from_above).size == 1
  expect values_of("date", ["30 May 1887", "30", "2"], from_above).last_items(2)
    == ["1887-05-30", "XXXX-XX-02"]
  expect values_of("date", lines, from_above[..] + ["@backward-dates complete"])[1] == "1887-01-02"
}

test "a date steps back even if one with an unknown month or day comes between" {
  expect values_of("date", ["30 Dec 1887", "31 D[?]", "2 Jan", "3"], from_above)
    == ["1887-12-30", "1887-XX-31", "XXXX-01-02", "XXXX-01-03"]
  expect values_of("date", ["30 Dec 1887", "31", "2 Jan"], ["@missing-year above"])[2]
    == "XXXX-01-02"
  expect values_of("date", ["30 May 1887", "3[?] May", "2"], from_above)[2] == "XXXX-XX-02"
}

test "a date doesn't step back from an earlier year or month" {
  expect values_of("date", ["30 Dec 1887", "[?] 1888", "2 Feb"], from_above)[2] == "1888-02-02"
  expect values_of("date", ["30 May 1887", "[?] June", "2"], from_above)[2] == "1887-06-02"
  expect values_of("date", ["30 May 1887", "[?] May 1888", "2"], from_above)[2] == "1888-05-02"
}

// Stepping back from a heading

test "a heading lends no year once a month has stepped back" {
  lines: List<Str> = [
    "@heading Cell: 1887",
    "3 Nov",
    "[+] 2a | 9 May",
    "[x] 4 | 1 Jan",
    "30 Dec",
    "2 Jan",
    "3",
    "6 Feb 1888",
    "31 Dec",
    "@heading Cell: 1889",
    "4 Jan",
  ]
  declarations: List<Str> = ["@missing-year heading", "@missing-month above"]
  expect traced("date", lines, declarations) == [
    "1887-11-03 <completed, year line 1; month line 2; day line 2>",
    "XXXX-05-09 <partly unknown, year line 3: {stepped_back}; month line 3; day line 3>",
    "1887-12-30 <completed, year line 1; month line 5; day line 5>",
    "XXXX-01-02 <partly unknown, year line 6: {stepped_back}; month line 6; day line 6>",
    "XXXX-01-03 <partly unknown, year line 6: {stepped_back}; month line 6; day line 7>",
    "1888-02-06 <written, line 8>",
    "XXXX-12-31 <partly unknown, year line 6: {stepped_back}; month line 9; day line 9>",
    "1889-01-04 <completed, year line 10; month line 11; day line 11>",
  ]
  expect queries_of("date", lines, declarations)
    == ["line 3, Cell: {stepped_back}", "line 6, Cell: {stepped_back}"]
}

test "a heading lends no month once a day has stepped back" {
  lines: List<Str> = [
    "@heading Cell: May 1887",
    "30",
    "",
    "2",
    "31",
    "@heading Cell: Dec 1887",
    "2 Jan",
  ]
  expect traced("date", lines, from_heading) == [
    "1887-05-30 <completed, year line 1; month line 1; day line 2>",
    "<blank, line 3>",
    "XXXX-XX-02 <partly unknown, year line 4: {stepped_back}; month line 4: {stepped_back}; day line 4>",
    "XXXX-XX-31 <partly unknown, year line 4: {stepped_back}; month line 4: {stepped_back}; day line 5>",
    "XXXX-01-02 <partly unknown, year line 7: {stepped_back}; month line 7; day line 7>",
  ]
}

test "a heading lends to a date that steps back if the register allows it" {
  lines: List<Str> = ["@heading Cell: May 1887", "30", "2", "5 Feb"]
  expect traced("date", lines, from_heading[..] + ["@backward-dates complete"]) == [
    "1887-05-30 <completed, year line 1; month line 1; day line 2>",
    "1887-05-02 <completed, year line 1; month line 1; day line 3>",
    "1887-02-05 <completed, year line 1; month line 4; day line 4>",
  ]
}

test "only the last date of a heading's own year or month can be stepped back from" {
  expect values_of("date", ["@heading Cell: 1887", "3 Mar", "6 Dec 1886", "2 Mar"], from_heading)[2]
    == "1887-03-02"
  expect values_of(
    "date",
    ["@heading Cell: 1887", "3 Dec", "6 May 1887", "2 June"],
    from_heading,
  )[2] == "1887-06-02"
  between = each("[?]", "31 D[?]", "1887", "6 Jan 1888")
  expect values_of("date", ["@heading Cell: 1887", "30 Dec", between, "2 Feb"], from_heading)[2]
    == "XXXX-02-02"
  other_month = each("20 April 1887", "20 June 1886", "20 May 1886")
  expect values_of("date", ["@heading Cell: May 1887", "3", other_month, "3"], from_heading)[2]
    == "1887-05-03"
}

test "a heading can step back from the heading above it" {
  expect traced("date", ["@heading Cell: Dec 1887", "@heading Cell: Jan", "4"], from_heading)
    == ["XXXX-01-04 <partly unknown, year line 2: {stepped_back}; month line 2; day line 3>"]
}

test "an insertion that steps back stops a heading only for other insertions" {
  lines: List<Str> = ["@heading Cell: Nov 1887", "[+] 2 | 9 May", "2 Dec", "[+] 4 | 3 Dec"]
  expect values_of("date", lines, from_heading) == ["XXXX-05-09", "1887-12-02", "XXXX-12-03"]
}

// A lone day beneath a later month than its heading's

test "a lone day steps back from its heading once a later month has been written" {
  lines: List<Str> = [
    "@heading Cell: May 1887",
    "3",
    "2 June",
    "10",
    "@heading Cell: Dec 1887",
    "2 Jan 1888",
    "4",
  ]
  expect traced("date", lines, from_heading) == [
    "1887-05-03 <completed, year line 1; month line 1; day line 2>",
    "1887-06-02 <completed, year line 1; month line 3; day line 3>",
    "XXXX-XX-10 <partly unknown, year line 4: {stepped_back}; month line 4: {stepped_back}; day line 4>",
    "1888-01-02 <written, line 6>",
    "XXXX-XX-04 <partly unknown, year line 7: {stepped_back}; month line 7: {stepped_back}; day line 7>",
  ]
  expect values_of("date", lines, from_heading[..] + ["@backward-dates complete"])[2]
    == "1887-05-10"
  expect queries_of("date", lines, ["@missing-year heading", "@missing-month above"]) == []

  // It stops the heading, as any step back does.
  expect values_of("date", ["@heading Cell: May 1887", "3", "20 June", "3", "1 July"], from_heading)
    == ["1887-05-03", "1887-06-20", "XXXX-XX-03", "XXXX-07-01"]
}

fn tenth_beneath(heading: Str, between: [Str]) -> Text? {
  first = "@heading Cell: {heading}"
  values_of("date", [first[..]][..] + between + ["10"], ["@missing-month heading"]).last()
}

test "years count toward a later month only where both are known" {
  expect tenth_beneath("May 1887", [each("June", "2 May 1888", "2 June 18[?]")]) == "XXXX-XX-10"
  expect tenth_beneath("May 1887", [each("2 June 1886", "2 April", "1888")]) == "1887-05-10"
  expect tenth_beneath("May", ["2 June 1886"]) == "XXXX-XX-10"
  expect tenth_beneath("May", ["2 April 1888"]) == "XXXX-05-10"
}

test "only the last known month that a lone day sees can be a later one" {
  expect tenth_beneath("May 1887", ["2 June", each("", "[?]", "1887", `"`)]) == "XXXX-XX-10"
  expect tenth_beneath("May 1887", ["2 June", each("5 May", "5 Dec 1886")]) == "1887-05-10"
  expect tenth_beneath("May 1887", [each("[x] 2 | 2 June", "[+] 2 | 2 June")]) == "1887-05-10"
}
