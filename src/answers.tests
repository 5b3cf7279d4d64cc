const typed = """
  @columns Name | No: number | Place
  @heading Name: O[?] | Place:
  Elm | 012 | [?]
  [x] Ash | 13 | [?]
  @gap
  | | Skye
  @heading Place: Mull
  """

// The readings that are taken, and then the mistakes.
fn outcome(lines: [Str]) -> List<Text> {
  var register = transcript.read(typed)
  mistakes = apply(lines.join("\n"), edit register)
  readings = register.readings else panic("answers were given")
  readings.map((address, reading) => "{address.at}/{address.column} = {reading}")
    + mistakes.map(mistake => "{mistake.at}: {mistake.message}")
}

test "any cell of a row or a heading can be answered, and so can a blank number" {
  expect outcome([
    "2 | | Name | O[?] | [x] Oak",
    "3 | 012 | Name | Elm | Yew",
    "3 | 012 | Place | [?] | @note",
    "4 | 13 | No | 13 | 1-99999999",
    "6 | | No | | 14",
  ]) == ["2/0 = [x] Oak", "3/0 = Yew", "3/2 = @note", "4/1 = 1-99999999", "6/1 = 14"]
}

test "answers are read as a transcript is" {
  expect outcome(["\u{feff}3|012|\u{a0}pLACE |[?]|  Ben  More\u{a0}\r", ""]) == ["3/2 = Ben  More"]
  expect outcome(["@note checked\r3 | 012 | Place | [?] | Rum"])
    == ["1: lines have to end in LF or CR LF, and not in CR alone"]
}

test "empty lines, notes and lines without a reading are ignored, even if they're stale" {
  ignored =
    each("", "  ", "@note", " @note a | b | c | d | e", "3 | 012 | Place | [?] |", "9|1|A|b| ")
  expect outcome([ignored, "3 | 012 | Place | [?] | Rum", ignored]) == ["3/2 = Rum"]
}

test "an answer no longer fits if its line has no such cell" {
  at = each("0", "-3", "1", "5", "7", "8", "three", "", "99999999999999999999")
  expect outcome(["{at} | | Name | | Oak"]) == ["1: no longer fits: line {at} has no cell for Name"]
  column = each("No", "Nmae")
  expect outcome(["2 | | {column} | | 1"]) == ["1: no longer fits: line 2 has no cell for {column}"]
}

test "nor does it if the number or the cell differs at all" {
  expect outcome(["3 | {each("12", "13", "")} | Place | [?] | Rum"])
    == ["1: no longer fits: the number on line 3 is now `012`"]
  expect outcome(["7 | 14 | Place | Mull | Rum"])
    == ["1: no longer fits: the number on line 7 is now ``"]
  expect outcome(["3 | 012 | Name | {each("elm", "El m", "")} | Yew"])
    == ["1: no longer fits: the cell on line 3 is now `Elm`"]
}

test "an answer goes by the number as typed, even where that's answered too" {
  expect outcome([
    "3 | 012 | No | 012 | 17",
    "3 | 012 | Place | [?] | Rum",
    "3 | 17 | Name | Elm | Yew",
  ]) == ["3/1 = 17", "3/2 = Rum", "3: no longer fits: the number on line 3 is now `012`"]
}

test "every mistake is listed" {
  expect outcome([
    "3 | 012 | Place | [?] | Rum",
    "03 | 012 | place | [?] | Rum",
    "4 | 13 | Place | [?] | Rum |",
    "4 | 13 | Place |",
    "@notes",
    "6 | | Name | | Oak",
    "2 | | Place | | Rum",
    "3 | 012 | Name | Elm | {each("[x] Elm", "[+]", "@Elm")}",
    "3 | 012 | No | 012 | 1-1000001",
  ])
    == [
      "3/2 = Rum",
      "2: the cell is answered twice",
      "3: expected 5 cells, but found 6",
      "4: expected 5 cells, but found 4",
      "5: expected 5 cells, but found 1",
      "6: a blank cell can't be answered, except in the column of numbers",
      "7: a blank cell can't be answered, except in the column of numbers",
      "8: a row's first cell can't begin with [x], [+] or @",
      "9: the range is too long",
    ]
}
