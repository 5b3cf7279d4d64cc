fn mistakes_in(text: Str) -> List<Text> {
  _ = read(text) catch e {
    return e.mistakes.map(mistake => "{mistake.at}: {mistake.message}")
  }

  []
}

test "a row keeps its line number, its page and its trimmed cells" {
  register =
    read("\u{feff}@columns No: number | Name\r\n@note by AB\n\n@page 4v\n 1 |\u{a0}Oak \n2|")
  expect register.columns
    == [Column { name: "No", kind: :number }, Column { name: "Name", kind: :text }]
  expect register.lines.map(
    line => "{line.at} {line.page.name} {line.cells.filter_map(cell => cell).join("/")}"
  ) == ["5 4v 1/Oak", "6 4v 2/"]
}

test "every mistake is reported" {
  expect mistakes_in(
    "@columns No: number | Name\n1\n2|a|b\n@pgae 3\n@page\n@ page 2\n@columns A: number"
  )
    == [
      "2: expected 2 cells, but found 1",
      "3: expected 2 cells, but found 3",
      "4: there's no directive called @pgae",
      "5: @page needs the page's number or name",
      "6: there's a space after the @",
      "7: @columns is declared twice",
    ]
}

test "the columns have to make sense" {
  expect mistakes_in("") == ["1: the transcript has no @columns line"]
  expect mistakes_in("1|a\n2|b") == ["1: @columns has to come before the first row"]
  expect mistakes_in("@columns No: number | no") == ["1: two columns are called no"]
  expect mistakes_in("@columns No: number |") == ["1: a column has no name"]
  expect mistakes_in("@columns No: numero")[0].starts_with("1: the kind of the column No has to be")
  expect mistakes_in(each("@columns Name", "@columns A: number | B: number"))
    == ["1: exactly one column has to be of the kind number, as in `No: number`"]
}

test "conventions are declared once, before the first row" {
  expect mistakes_in("@columns No: number\n@ditto a |\n@illegible ?\n@illegible x\n1\n@ditto b")
    == [
      "2: @ditto has an empty mark",
      "4: @illegible is declared twice",
      "6: @ditto has to come before the first row",
    ]
}

test "a row or a heading can be crossed out, inserted or both" {
  register = read("@columns No: number | A\n[x] 1|\n[+]2|\n[+] [X] @heading a: b")
  expect register.lines.map(line => line.flags) == [
    Flags { is_crossed_out: true },
    Flags { is_inserted: true },
    Flags { is_crossed_out: true, is_inserted: true },
  ]
  expect register.lines[2].cells == [none, "b"]
}

test "a heading has to name columns other than the number" {
  headings = "@heading Skye\n@heading B: b\n@heading No: 1\n@heading A: a | a: b\n[x] @page 2"
  expect mistakes_in("@columns No: number | A\n{headings}") == [
    "2: a heading is written `COLUMN: VALUE`",
    "3: there's no column called B",
    "4: a heading can't give a specimen's number",
    "5: the heading names A twice",
    "6: only a row or a heading can be marked [x] or [+]",
  ]
}

test "a convention has to be one of its choices" {
  expect mistakes_in("@columns No: number\n@crossed-out no\n@date-order dmy\n@years 1905-1880") == [
    "2: @crossed-out is skip or follow",
    "3: @date-order is day-first or month-first",
    "4: @years is a span such as 1880-1905",
  ]
  expect mistakes_in(
    "@columns No: number\n@missing-year below\n@backward-dates no\n@ditto as above\n@"
  )
    == [
      "2: @missing-year is above or heading",
      "3: @backward-dates is query or complete",
      "4: a ditto mark is one word",
      "5: there's no directive called @",
    ]
  expect mistakes_in("@columns No: number\n@ditto-under-blank {each("skip", "Repeat", "")}")
    == ["2: @ditto-under-blank is query or repeat"]
}

test "a transcript whose lines end in CR alone isn't taken for one without rows" {
  expect mistakes_in("@columns No: number | Name\r1 | Oak\r2 | Elm\r")
    == ["1: lines have to end in LF or CR LF, and not in CR alone"]
}

test "no line ending makes a row vanish without a mistake" {
  var text = ""
  for line in [
    "@columns No: number | Name",
    "1 | Oak",
    each("@page 2", "@note", "@gap"),
    "2 | Elm",
  ] {
    text.add(line + each("\n", "\r\n", "\r"))
  }

  if mistakes_in(text).is_empty() {
    expect read(text).lines.count(line => line.kind is :entry) == 2
  } else {
    expect text.replace("\r\n", "\n").has('\r')
  }
}

test "a range of more than a million numbers is a mistake, unless it's crossed out" {
  expect mistakes_in("@columns No: number\n1-1000001\n") == ["2: the range is too long"]
  expect mistakes_in("@columns No: number\n50000000-999999\n50000000-1000000")
    == ["3: the range is too long"]
  expect mistakes_in("@columns No: number\n1-1000000, 1000001-2000000\n[x] 6-99999999999") == []
  expect mistakes_in("@columns No: number\n1-99999999999\n2 | Oak")
    == ["2: the range is too long", "3: expected 1 cell, but found 2"]
}
