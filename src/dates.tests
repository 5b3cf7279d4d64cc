import ./helpers { queries_of, traced, values_of }

const from_above: [Str; 2] = ["@missing-year above", "@missing-month above"]
const from_heading: [Str; 2] = ["@missing-year heading", "@missing-month heading"]

test "nothing is filled in unless the register declares it" {
  lines: List<Str> = ["3 May 1887", "9 June", "12"]
  expect values_of("date", lines) == ["1887-05-03", "XXXX-06-09", "XXXX-XX-12"]
  expect queries_of("date", lines).size == 2
  expect values_of("date", lines, ["@missing-year above"])
    == ["1887-05-03", "1887-06-09", "1887-XX-12"]
}

test "each part of a completed date cites its own line" {
  expect traced("date", ["3 May 1887", "9 June", "", "12", `"`], from_above) == [
    "1887-05-03 <written, line 1>",
    "1887-06-09 <completed, year line 1; month line 2; day line 2>",
    "<blank, line 3>",
    "1887-06-12 <completed, year line 1; month line 2; day line 4>",
    "1887-06-12 <ditto, year line 1; month line 2; day line 4>",
  ]
}

test "a date known only to the month never acquires a day" {
  lines: List<Str> = ["3 May 1887", each("June", `June "`, "June 1887"), `"`, "1888", `"`]
  expect values_of("date", lines, from_above)
    == ["1887-05-03", "1887-06", "1887-06", "1888", "1888"]
  expect values_of("date", ["3 May 1887", `" June 1887`])[1] == "1887-06-XX"
  expect values_of("date", ["4 1887", `5 "`], from_above)[1] == "1887-XX-05"
}

test "marks for the month and the year need no convention, and can't pass a blank" {
  expect values_of("date", ["3 May 1887", `4 " "`, "2 do.", `1 Jan "`, "", `5 " "`])
    == ["1887-05-03", "1887-05-04", "1887-05-02", "1887-01-01", "", "XXXX-XX-05"]
}

test "a heading completes the dates of its own page" {
  lines: List<Str> = [
    "@heading Cell: May 1887",
    "[?]",
    "4",
    "@heading Cell: June",
    "2",
    "@page 2",
    "3",
  ]
  expect values_of("date", lines, from_heading) == ["", "1887-05-04", "1887-06-02", "XXXX-XX-03"]
  expect values_of("date", ["@heading Cell: 1887", "4"], from_heading) == ["1887-XX-04"]
  expect values_of("date", ["@heading Cell: 1887", "@gap", "4 May"], from_heading) == ["XXXX-05-04"]
}

test "a date that steps back isn't completed, unless the register allows it" {
  lines: List<Str> = ["30 Dec 1887", "2 Jan", "5", "1 Feb 1888"]
  expect values_of("date", lines, from_above)
    == ["1887-12-30", "XXXX-01-02", "XXXX-01-05", "1888-02-01"]
  expect queries_of("date", lines, from_above).size == 1
  expect values_of("date", ["30 May 1887", "30", "2"], from_above).last_items(2)
    == ["1887-05-30", "XXXX-XX-02"]
  expect values_of("date", lines, from_above[..] + ["@backward-dates complete"])[1] == "1887-01-02"
}

test "an illegible part stays unknown beneath" {
  expect traced("date", ["3 May 18[?]", `"`], from_above)[1]
    == "XXXX-05-03 <partly unknown, year line 1: illegible; month line 1; day line 1>"
  expect values_of("date", ["3 May 1887", "[?]", "4", `5 " "`, `[?] "`], from_above)
    == ["1887-05-03", "", "XXXX-XX-04", "XXXX-XX-05", ""]
}

test "crossed-out rows and insertions don't lend their dates to older lines" {
  lines: List<Str> = ["3 May 1887", "[x] 2 | 4 June", "[+] 3 | 1 Jan 1901", "[+] 4 | 2", "9"]
  expect values_of("date", lines, from_above)
    == ["1887-05-03", "1901-01-01", "1901-01-02", "1887-05-09"]
}

test "a date that isn't in the calendar is unknown" {
  expect traced("date", ["3 June 1887", "31"], from_above)[1]
    == "<unknown, line 2: there's no such date>"
  expect values_of("date", ["29 Feb 1900", "29 Feb 1888", "29 Feb"])
    == ["", "1888-02-29", "XXXX-02-29"]
}
