import ./helpers { queries_of, repeating, traced, values_of, worksheet_of }

const from_above: [Str; 2] = ["@missing-year above", "@missing-month above"]
const from_heading: [Str; 2] = ["@missing-year heading", "@missing-month heading"]

test "nothing is filled in unless the register declares it" {
  lines: List<Str> = ["3 May 1887", "9 June", "12"]
  expect values_of("date", lines) == ["1887-05-03", "XXXX-06-09", "XXXX-XX-12"]
  expect queries_of("date", lines).size == 2
  expect values_of("date", lines, ["@missing-year above"])
    == ["1887-05-03", "1887-06-09", "1887-XX-12"]
}

test "each part of a completed date cites its own line" {
  expect traced("date", ["3 May 1887", "9 June", "", "12", `"`], from_above) == [
    "1887-05-03 <written, line 1>",
    "1887-06-09 <completed, year line 1; month line 2; day line 2>",
    "<blank, line 3>",
    "1887-06-12 <completed, year line 1; month line 2; day line 4>",
    "1887-06-12 <ditto, year line 1; month line 2; day line 4>",
  ]
}

test "a date known only to the month never acquires a day" {
  lines: List<Str> = ["3 May 1887", each("June", `June "`, "June 1887"), `"`, "1888", `"`]
  expect values_of("date", lines, from_above)
    == ["1887-05-03", "1887-06", "1887-06", "1888", "1888"]
  expect values_of("date", ["3 May 1887", `" June 1887`])[1] == "1887-06-XX"
  expect values_of("date", ["4 1887", `5 "`, `6 "`], from_above) == ["1887-04", "", ""]
}

test "marks for the month and the year need no convention, and can't pass a blank" {
  expect values_of("date", ["3 May 1887", `4 " "`, "2 do.", `1 Jan "`, "", `5 " "`])
    == ["1887-05-03", "1887-05-04", "1887-05-02", "1887-01-01", "", "XXXX-XX-05"]
}

test "a heading completes the dates of its own page" {
  lines: List<Str> = [
    "@heading Cell: May 1887",
    "[?]",
    "4",
    "@heading Cell: June",
    "2",
    "@page 2",
    "3",
  ]
  expect values_of("date", lines, from_heading) == ["", "1887-05-04", "1887-06-02", "XXXX-XX-03"]
  expect values_of("date", ["@heading Cell: 1887", "4"], from_heading) == ["1887-XX-04"]
  expect values_of("date", ["@heading Cell: 1887", "@gap", "4 May"], from_heading) == ["XXXX-05-04"]
}

test "a date that steps back isn't completed, unless the register allows it" {
  lines: List<Str> = ["30 Dec 1887", "2 Jan", "5", "1 Feb 1888"]
  expect values_of("date", lines, from_above)
    == ["1887-12-30", "XXXX-01-02", "XXXX-01-05", "1888-02-01"]
  expect queries_of("date", lines, from_above).size == 1
  expect values_of("date", ["30 May 1887", "30", "2"], from_above).last_items(2)
    == ["1887-05-30", "XXXX-XX-02"]
  expect values_of("date", lines, from_above[..] + ["@backward-dates complete"])[1] == "1887-01-02"
}

test "an illegible part stays unknown beneath" {
  expect traced("date", ["3 May 18[?]", `"`], from_above)[1]
    == "XXXX-05-03 <partly unknown, year line 1: illegible; month line 1; day line 1>"
  expect values_of("date", ["3 May 1887", "[?]", "4", `5 " "`, `[?] "`], from_above)
    == ["1887-05-03", "", "XXXX-XX-04", "XXXX-XX-05", ""]
}

test "crossed-out rows and insertions don't lend their dates to older lines" {
  lines: List<Str> = ["3 May 1887", "[x] 2 | 4 June", "[+] 3 | 1 Jan 1901", "[+] 4 | 2", "9"]
  expect values_of("date", lines, from_above)
    == ["1887-05-03", "1901-01-01", "1901-01-02", "1887-05-09"]
}

test "a date that isn't in the calendar is unknown" {
  expect traced("date", ["3 June 1887", "31"], from_above)[1]
    == "<unknown, line 2: there's no such date>"
  expect values_of("date", ["29 Feb 1900", "29 Feb 1888", "29 Feb"])
    == ["", "1888-02-29", "XXXX-02-29"]
}

const in_the_1880s: [Str; 3] = ["@years 1880-1899", "@missing-year above", "@missing-month above"]
const any_order: [Str; 3] = ["@date-order day-first", "@date-order month-first", "@note no order"]
const two_ways = "the date can be read in two ways (see @date-order and @years)"

test "a leading mark beneath May 3 is May, whatever the order of dates in figures" {
  lines: List<Str> = ["May 3 1887", `" 6`, `" 9`, "12", `"`, `" 13 "`]
  expect traced("date", lines, in_the_1880s[..] + [each(any_order)]) == [
    "1887-05-03 <written, line 1>",
    "1887-05-06 <partly ditto, year line 1; month line 1; day line 2>",
    "1887-05-09 <partly ditto, year line 1; month line 1; day line 3>",
    "1887-05-12 <completed, year line 1; month line 1; day line 4>",
    "1887-05-12 <ditto, year line 1; month line 1; day line 4>",
    "1887-05-13 <partly ditto, year line 1; month line 1; day line 6>",
  ]
}

test "a leading mark finds a heading's month past crossed-out rows, insertions and pages" {
  lines: List<Str> = [
    "@page 1",
    "@heading Cell: May 1887",
    `1 | " 4`,
    "[x] 2 | 9 June 1887",
    "[+] 1a | 2.viii.91",
    "@page 2",
    "2-3 | do. 12",
    `4 | " 5 1888`,
  ]
  expect traced("date", lines, ["@years 1880-1899", each(any_order)]) == [
    "1887-05-04 <partly ditto, year line 2; month line 2; day line 3>",
    "1891-08-02 <written, line 5>",
    "1887-05-12 <partly ditto, year line 2; month line 2; day line 7>",
    "1888-05-05 <partly ditto, year line 8; month line 2; day line 8>",
  ]
}

test "a number after a leading mark may be a year, as it may after the name" {
  expect traced("date", ["May 1911", `" 1912`, `" 13`], ["@years 1900-1920", each(any_order)]) == [
    "1911-05 <written, line 1>",
    "1912-05 <partly ditto, year line 2; month line 1>",
    "<unknown, line 3: {two_ways}>",
  ]
}

test "a mark after a day repeats the month of 11 May, even in a month-first register" {
  lines: List<Str> = ["11 May 1887", `12 "`, `13 " "`, "6/7/1887", `" 8`]
  expect traced("date", lines, ["@date-order month-first"]) == [
    "1887-05-11 <written, line 1>",
    "1887-05-12 <partly ditto, year line 1; month line 1; day line 2>",
    "1887-05-13 <partly ditto, year line 1; month line 1; day line 3>",
    "1887-06-07 <written, line 4>",
    "1887-06-08 <partly ditto, year line 4; month line 4; day line 5>",
  ]
}

test "a number after a leading mark isn't a month unless the month above is known" {
  lines: List<Str> = ["3/5/1887", `" 6 1887`, "[?]", `" 7`, "12"]
  expect traced("date", lines, from_above[..] + ["@date-order day-first"]) == [
    "1887-05-03 <written, line 1>",
    "1887-06-XX <partly unknown, year line 2; month line 2; day line 2: a ditto mark alone doesn't give a day>",
    "<unknown, line 3: illegible>",
    "<unknown, line 4: {two_ways}>",
    "XXXX-XX-12 <partly unknown, year line 4: {two_ways}; month line 4: {two_ways}; day line 5>",
  ]
}

test "a mark that isn't in the place of a month in letters still follows the declared order" {
  day_first: List<Str> = from_above[..] + ["@date-order day-first"]
  month_first: List<Str> = from_above[..] + ["@date-order month-first"]
  not_letters_first = each("3 May 1887", "5/5/1887")
  expect values_of("date", [not_letters_first, `" 6 1887`], day_first)[1] == "1887-06-XX"
  expect traced("date", [not_letters_first, `" 6`], day_first)[1] == "<unknown, line 2: {two_ways}>"
  expect values_of("date", [not_letters_first, `" 6`], month_first)[1] == "1887-05-06"
  expect values_of("date", ["May 3 1887", `12 "`], day_first)[1] == "1887-05-12"
  expect queries_of("date", ["May 3 1887", `12 "`], month_first)
    == ["line 2, Cell: not a single date"]
  expect values_of("date", ["May 1887", `5 "`], day_first)[1] == "1887-05-05"
  expect values_of("date", [each("May 3 1887", "[?]"), `" vi 1888`], day_first)[1] == "1888-06-XX"
}

test "a month in letters guides the marks beneath it even if its day is illegible" {
  expect values_of("date", ["May 1[?] 1887", `" 6`], [each(any_order)])[1] == "1887-05-06"
  expect values_of("date", ["1[?] May 1887", `20 "`], [each(any_order)])[1] == "1887-05-20"
}

test "an illegible month or year doesn't make the numbers beside it change places" {
  day_first: List<Str> = from_above[..] + ["@date-order day-first", "@years 1900-1920"]
  month_first: List<Str> = from_above[..] + ["@date-order month-first"]
  expect values_of("date", ["May 3 1887", each("Ma[?] 6 1887", "[?] 6"), "[?] 7", "12"], day_first)
    == ["1887-05-03", "", "", "XXXX-XX-12"]
  expect values_of("date", ["3 May 1887", each("6 M[?] 1887", "6 [?]"), "7 [?]"], month_first)
    == ["1887-05-03", "", ""]
  expect values_of("date", ["4/1879", "188[?]/5"], month_first) == ["1879-04", ""]
  expect traced("date", ["19[?]-05-12"], day_first) == ["<unknown, line 1: illegible>"]
}

test "a smudge that can only be the day leaves the month and the year known" {
  day_first: List<Str> = from_above[..] + ["@date-order day-first"]
  expect values_of("date", ["3/5/1887", "[?]/6/1887"], day_first)[1] == "1887-06-XX"
  expect values_of("date", ["May 3 1887", "1[?]/6/1887"], day_first)[1] == "1887-06-XX"
  expect values_of("date", ["3 May 1887", each("18[?] June", "[?]th June")], day_first)[1]
    == "1887-06-XX"
}

test "a date steps back even if one with an unknown month or day comes between" {
  expect values_of("date", ["30 Dec 1887", "31 D[?]", "2 Jan", "3"], from_above)
    == ["1887-12-30", "1887-XX-31", "XXXX-01-02", "XXXX-01-03"]
  expect values_of("date", ["30 Dec 1887", "31", "2 Jan"], ["@missing-year above"])[2]
    == "XXXX-01-02"
  expect values_of("date", ["30 May 1887", "3[?] May", "2"], from_above)[2] == "XXXX-XX-02"
}

test "a date doesn't step back from an earlier year or month" {
  expect values_of("date", ["30 Dec 1887", "[?] 1888", "2 Feb"], from_above)[2] == "1888-02-02"
  expect values_of("date", ["30 May 1887", "[?] June", "2"], from_above)[2] == "1887-06-02"
  expect values_of("date", ["30 May 1887", "[?] May 1888", "2"], from_above)[2] == "1888-05-02"
}

test "a span of days that's typed with two hyphens isn't a day and a month" {
  expect values_of("date", ["1 May 1887", "6--8", "12"], from_above[..] + ["@date-order day-first"])
    == ["1887-05-01", "", "XXXX-XX-12"]
}

const in_the_1900s: [Str; 3] = ["@years 1900-1920", "@missing-year above", "@missing-month above"]

test "a leading mark beneath 1905 May 3 keeps the year, however far up that's written" {
  lines: List<Str> = [
    "1905 May 3",
    `" 4`,
    `" " 14`,
    `" June 14`,
    "20",
    "July 2nd",
    `" Aug 11`,
    `" Sept`,
    `" 10 12`,
    `" 11`,
  ]
  expect traced("date", lines, in_the_1900s[..] + [each(any_order)]) == [
    "1905-05-03 <written, line 1>",
    "1905-05-04 <partly ditto, year line 1; month line 1; day line 2>",
    "1905-05-14 <partly ditto, year line 1; month line 1; day line 3>",
    "1905-06-14 <partly ditto, year line 1; month line 4; day line 4>",
    "1905-06-20 <completed, year line 1; month line 4; day line 5>",
    "1905-07-02 <completed, year line 1; month line 6; day line 6>",
    "1905-08-11 <partly ditto, year line 1; month line 7; day line 7>",
    "1905-09 <partly ditto, year line 1; month line 8>",
    "1905-10-12 <partly ditto, year line 1; month line 9; day line 9>",
    "<unknown, line 10: {two_ways}>",
  ]
}

test "elsewhere, a number that may be the day doesn't begin a new year" {
  lines: List<Str> = ["1905 May 3", "[?]", `" June 14`, "3 May 14", `" June 14`, `" July 15`]
  expect traced("date", lines, ["@years 1900-1920", each(any_order)]).last_items(4) == [
    "<unknown, line 3: {two_ways}>",
    "1914-05-03 <written, line 4>",
    "1914-06-XX <partly unknown, year line 5; month line 5; day line 5: a ditto mark alone doesn't give a day>",
    "<unknown, line 6: {two_ways}>",
  ]
}

test "beneath a leading year, a mark and a day need a known month in letters" {
  declarations: List<Str> = in_the_1900s[..] + [each(any_order)]
  in_letters = each("1905 May 3", "1905 v", "2 May", `" May`)
  expect values_of("date", ["1905-04-01", in_letters, `" 6`], declarations)[2] == "1905-05-06"
  expect traced("date", [each("1905-05-03", "1905 [?] 3"), each(`" 6`, `" 25`)], declarations)[1]
    == "<unknown, line 2: {two_ways}>"
}

test "the rules for a mark under a month come before those for one under a year" {
  declarations: List<Str> = in_the_1900s[..] + [each(any_order)]
  expect values_of("date", ["1905 May 3", "July 2nd", `" 6 14`], declarations)[2] == "1914-07-06"
  expect traced("date", ["1905 May 3", "July 2nd", `" 12`], declarations)[2]
    == "<unknown, line 3: {two_ways}>"
  expect traced("date", ["1905 [?] 3", `" 6 14`], declarations)[1]
    == "<unknown, line 2: {two_ways}>"
}

const stepped_back = "the date steps back, so a new month or year may have begun"

test "a heading lends no year once a month has stepped back" {
  lines: List<Str> = [
    "@heading Cell: 1887",
    "3 Nov",
    "[+] 2a | 9 May",
    "[x] 4 | 1 Jan",
    "30 Dec",
    "2 Jan",
    "3",
    "6 Feb 1888",
    "31 Dec",
    "@heading Cell: 1889",
    "4 Jan",
  ]
  declarations: List<Str> = ["@missing-year heading", "@missing-month above"]
  expect traced("date", lines, declarations) == [
    "1887-11-03 <completed, year line 1; month line 2; day line 2>",
    "XXXX-05-09 <partly unknown, year line 3: {stepped_back}; month line 3; day line 3>",
    "1887-12-30 <completed, year line 1; month line 5; day line 5>",
    "XXXX-01-02 <partly unknown, year line 6: {stepped_back}; month line 6; day line 6>",
    "XXXX-01-03 <partly unknown, year line 6: {stepped_back}; month line 6; day line 7>",
    "1888-02-06 <written, line 8>",
    "XXXX-12-31 <partly unknown, year line 6: {stepped_back}; month line 9; day line 9>",
    "1889-01-04 <completed, year line 10; month line 11; day line 11>",
  ]
  expect queries_of("date", lines, declarations)
    == ["line 3, Cell: {stepped_back}", "line 6, Cell: {stepped_back}"]
}

test "a heading lends no month once a day has stepped back" {
  lines: List<Str> = [
    "@heading Cell: May 1887",
    "30",
    "",
    "2",
    "31",
    "@heading Cell: Dec 1887",
    "2 Jan",
  ]
  expect traced("date", lines, from_heading) == [
    "1887-05-30 <completed, year line 1; month line 1; day line 2>",
    "<blank, line 3>",
    "XXXX-XX-02 <partly unknown, year line 4: {stepped_back}; month line 4: {stepped_back}; day line 4>",
    "XXXX-XX-31 <partly unknown, year line 4: {stepped_back}; month line 4: {stepped_back}; day line 5>",
    "XXXX-01-02 <partly unknown, year line 7: {stepped_back}; month line 7; day line 7>",
  ]
}

test "a heading lends to a date that steps back if the register allows it" {
  lines: List<Str> = ["@heading Cell: May 1887", "30", "2", "5 Feb"]
  expect traced("date", lines, from_heading[..] + ["@backward-dates complete"]) == [
    "1887-05-30 <completed, year line 1; month line 1; day line 2>",
    "1887-05-02 <completed, year line 1; month line 1; day line 3>",
    "1887-02-05 <completed, year line 1; month line 4; day line 4>",
  ]
}

test "only the last date of a heading's own year or month can be stepped back from" {
  expect values_of("date", ["@heading Cell: 1887", "3 Mar", "6 Dec 1886", "2 Mar"], from_heading)[2]
    == "1887-03-02"
  expect values_of(
    "date",
    ["@heading Cell: 1887", "3 Dec", "6 May 1887", "2 June"],
    from_heading,
  )[2] == "1887-06-02"
  between = each("[?]", "31 D[?]", "1887", "6 Jan 1888")
  expect values_of("date", ["@heading Cell: 1887", "30 Dec", between, "2 Feb"], from_heading)[2]
    == "XXXX-02-02"
  other_month = each("20 April 1887", "20 June 1886", "20 May 1886")
  expect values_of("date", ["@heading Cell: May 1887", "3", other_month, "3"], from_heading)[2]
    == "1887-05-03"
}

test "a lone day steps back from its heading once a later month has been written" {
  lines: List<Str> = [
    "@heading Cell: May 1887",
    "3",
    "2 June",
    "10",
    "@heading Cell: Dec 1887",
    "2 Jan 1888",
    "4",
  ]
  expect traced("date", lines, from_heading) == [
    "1887-05-03 <completed, year line 1; month line 1; day line 2>",
    "1887-06-02 <completed, year line 1; month line 3; day line 3>",
    "XXXX-XX-10 <partly unknown, year line 4: {stepped_back}; month line 4: {stepped_back}; day line 4>",
    "1888-01-02 <written, line 6>",
    "XXXX-XX-04 <partly unknown, year line 7: {stepped_back}; month line 7: {stepped_back}; day line 7>",
  ]
  expect values_of("date", lines, from_heading[..] + ["@backward-dates complete"])[2]
    == "1887-05-10"
  expect queries_of("date", lines, ["@missing-year heading", "@missing-month above"]) == []

  // It stops the heading, as any step back does.
  expect values_of("date", ["@heading Cell: May 1887", "3", "20 June", "3", "1 July"], from_heading)
    == ["1887-05-03", "1887-06-20", "XXXX-XX-03", "XXXX-07-01"]
}

fn tenth_beneath(heading: Str, between: [Str]) -> Text? {
  first = "@heading Cell: {heading}"
  values_of("date", [first[..]][..] + between + ["10"], ["@missing-month heading"]).last()
}

test "years count toward a later month only where both are known" {
  expect tenth_beneath("May 1887", [each("June", "2 May 1888", "2 June 18[?]")]) == "XXXX-XX-10"
  expect tenth_beneath("May 1887", [each("2 June 1886", "2 April", "1888")]) == "1887-05-10"
  expect tenth_beneath("May", ["2 June 1886"]) == "XXXX-XX-10"
  expect tenth_beneath("May", ["2 April 1888"]) == "XXXX-05-10"
}

test "only the last known month that a lone day sees can be a later one" {
  expect tenth_beneath("May 1887", ["2 June", each("", "[?]", "1887", `"`)]) == "XXXX-XX-10"
  expect tenth_beneath("May 1887", ["2 June", each("5 May", "5 Dec 1886")]) == "1887-05-10"
  expect tenth_beneath("May 1887", [each("[x] 2 | 2 June", "[+] 2 | 2 June")]) == "1887-05-10"
}

test "a heading can step back from the heading above it" {
  expect traced("date", ["@heading Cell: Dec 1887", "@heading Cell: Jan", "4"], from_heading)
    == ["XXXX-01-04 <partly unknown, year line 2: {stepped_back}; month line 2; day line 3>"]
}

test "an insertion that steps back stops a heading only for other insertions" {
  lines: List<Str> = ["@heading Cell: Nov 1887", "[+] 2 | 9 May", "2 Dec", "[+] 4 | 3 Dec"]
  expect values_of("date", lines, from_heading) == ["XXXX-05-09", "1887-12-02", "XXXX-12-03"]
}

test "a small number before a mark is a day beneath May 1916" {
  expect traced("date", ["May 1916", `5 "`], ["@date-order day-first", "@years 1900-1920"]) == [
    "1916-05 <written, line 1>",
    "1916-05-05 <partly ditto, year line 1; month line 1; day line 2>",
  ]
}

test "beneath 4 1887, a small number before a mark may be a month, but an ordinal stays a day" {
  lines: List<Str> = ["4 1887", `5 "`, "4 1887", `5th "`, "4 1887", `14 "`]
  expect traced("date", lines, ["@date-order day-first", "@missing-year above"]) == [
    "1887-04 <written, line 1>",
    "<unknown, line 2: the number before the mark may be a day or a month>",
    "1887-04 <written, line 3>",
    "1887-XX-05 <partly unknown, year line 3; month line 4: {two_ways}; day line 4>",
    "1887-04 <written, line 5>",
    "1887-04-14 <partly ditto, year line 5; month line 5; day line 6>",
  ]
}

const day_first_repeating: List<Str> = repeating[..] + ["@date-order day-first"]

test "marks in a date can carry on beneath a blank" {
  lines: List<Str> = ["3 May 1887", "", `"`, "", `5 "`, "", `2 June "`]
  expect traced("date", lines, repeating) == [
    "1887-05-03 <written, line 1>",
    "<blank, line 2>",
    "1887-05-03 <ditto, line 1>",
    "<blank, line 4>",
    "1887-05-05 <partly ditto, year line 1; month line 1; day line 5>",
    "<blank, line 6>",
    "1887-06-02 <partly ditto, year line 1; month line 7; day line 7>",
  ]
}

test "the date beyond the blank shows what each mark stands for" {
  expect values_of("date", ["May 3 1887", "", `" 6`], day_first_repeating)[2] == "1887-05-06"
  expect values_of("date", ["1905 May 3", "", `" June 14`], day_first_repeating)[2] == "1905-06-14"
  expect values_of("date", ["4 1887", "", `5 "`], day_first_repeating) == ["1887-04", "", ""]
  expect values_of("date", ["May 1887", "", `"`], day_first_repeating)[2] == "1887-05"
}

test "a mark doesn't look past a date that's queried, in whole or in part" {
  expect traced("date", ["3 May 1887", "30 Feb 1888", "", `"`], day_first_repeating)[3]
    == "<unknown, line 2: there's no such date>"
  expect traced("date", ["3 May 1887", "4 June 18[?]", "", `5 " "`], day_first_repeating)[3]
    == "XXXX-06-05 <partly unknown, year line 2: illegible; month line 2; day line 4>"
}

test "a date with no mark isn't read by what's beyond the blank" {
  expect values_of("date", ["3 May 1887", "[?] 6 1887"], day_first_repeating)[1] == "1887-06-XX"
  expect traced("date", ["3 May 1887", "", "[?] 6 1887"], day_first_repeating)[2]
    == "<unknown, line 3: illegible>"
}

const day_first_in_the_1900s: List<Str> = in_the_1900s[..] + ["@date-order day-first"]

test "the day after a mark doesn't become the year beneath an unknown date" {
  lines: List<Str> = ["May 3 1905", `" 12`, `" 14`, "June 2", "July 3 1905", `" 25`]
  expect traced("date", lines, day_first_in_the_1900s) == [
    "1905-05-03 <written, line 1>",
    "<unknown, line 2: {two_ways}>",
    "<unknown, line 3: {two_ways}>",
    "XXXX-06-02 <partly unknown, year line 3: {two_ways}; month line 4; day line 4>",
    "1905-07-03 <written, line 5>",
    "1905-07-25 <partly ditto, year line 5; month line 5; day line 6>",
  ]
}

test "nor does the day after a smudged month" {
  lines: List<Str> = ["May 3 1905", "Ma[?] 14", "June 2", "3.[?].14", "1[?].6"]
  expect traced("date", lines, day_first_in_the_1900s) == [
    "1905-05-03 <written, line 1>",
    "<unknown, line 2: illegible>",
    "XXXX-06-02 <partly unknown, year line 2: illegible; month line 3; day line 3>",
    "1914-XX-03 <partly unknown, year line 4; month line 4: illegible; day line 4>",
    "1914-06-XX <partly unknown, year line 4; month line 5; day line 5: illegible>",
  ]
}

test "nor does the last of three parts that begin with a mark, if no month is known above" {
  expect worksheet_of([
    "@columns No: number | Date: date",
    "@date-order month-first",
    "@years 1900-1920",
    "@missing-year above",
    "@missing-month above",
    "1 | 1905/5/3",
    "2 | 1905/4/31",
    `3 | " 6 14`,
    "4 | July 2",
  ])
    == [
      "@note line 8, Date, 2 records: {two_ways}",
      `8 | 3 | Date | " 6 14 |`,
      "@note line 7, Date, 1 record: there's no such date",
      "7 | 2 | Date | 1905/4/31 |",
    ]
}

test "such a date is wholly unknown whatever its century, and illegible only if it begins so" {
  declarations: List<Str> = ["@date-order day-first", each("@years 1900-1920", "@note")]
  expect traced(
    "date",
    [each("1914", "[?]"), each(`" 14`, `" June 14`, `" [?] 14`)],
    declarations,
  )[1] == "<unknown, line 2: {two_ways}>"
  expect traced("date", ["3 May 1905", each("[?] 14", "May[?] 14", "1[?]/14")], declarations)[1]
    == "<unknown, line 2: illegible>"
}

test "a last number that can't be a day is still the year" {
  declarations: List<Str> = ["@date-order day-first", "@years 1900-1940"]
  year = each("1932", "32", "'32")
  expect values_of("date", ["5/1905", "\" {year}", "[?] {year}", "\" June {year}"], declarations)
    == ["1905-05", "1932-05", "1932-XX", "1932-06-XX"]
  expect values_of("date", ["5/1905", each(`" 1906`, `" '06`)], declarations)[1] == "1906-05"
}

test "an empty month doesn't turn the day into the month" {
  lines: List<Str> = ["3/5/1887", "4/ /1887", "6", "7.5.1887", "8.5.", "/7/", "4..1887"]
  expect traced("date", lines, from_above[..] + ["@date-order day-first"]) == [
    "1887-05-03 <written, line 1>",
    "<unknown, line 2: not a single date>",
    "XXXX-XX-06 <partly unknown, year line 2: not a single date; month line 2: not a single date; day line 3>",
    "1887-05-07 <written, line 4>",
    "1887-05-08 <completed, year line 4; month line 5; day line 5>",
    "<unknown, line 6: not a single date>",
    "<unknown, line 7: not a single date>",
  ]
}

test "the day after a mark doesn't become the month" {
  lines: List<Str> = ["11 May 1905", `" 6`, "12", "11 May 1905", `" 14`, "5/1905", `" 1906`]
  expect traced("date", lines, day_first_in_the_1900s) == [
    "1905-05-11 <written, line 1>",
    "<unknown, line 2: {two_ways}>",
    "XXXX-XX-12 <partly unknown, year line 2: {two_ways}; month line 2: {two_ways}; day line 3>",
    "1905-05-11 <written, line 4>",
    "<unknown, line 5: {two_ways}>",
    "1905-05 <written, line 6>",
    "1906-05 <partly ditto, year line 7; month line 6>",
  ]
  month = each(`" 6 1887`, `" June`, `" vi`)
  expect values_of("date", ["11 May 1887", month], day_first_in_the_1900s)[1] == "1887-06-XX"
}
