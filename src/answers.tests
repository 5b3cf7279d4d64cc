import ./books {
  Book, Heading, Item, Row, column_names, first_line, listed_between, records_between, rows_of,
  sheet_column, sheet_rows,
}
import ./helpers { worksheet_of }
import ./records
import ./sheet

const typed = """
  @columns Name | No: number | Place
  @heading Name: O[?] | Place:
  Elm | 012 | [?]
  [x] Ash | 13 | [?]
  @gap
  | | Skye
  @heading Place: Mull
  """

// The readings that are taken, and then the mistakes.
fn outcome(lines: [Str]) -> List<Text> {
  var register = transcript.read(typed)
  mistakes = apply(lines.join("\n"), edit register)
  readings = register.readings else panic("answers were given")
  readings.map((address, reading) => "{address.at}/{address.column} = {reading}")
    + mistakes.map(mistake => "{mistake.at}: {mistake.message}")
}

test "any cell of a row or a heading can be answered, and so can a blank number" {
  expect outcome([
    "2 | | Name | O[?] | [x] Oak",
    "3 | 012 | Name | Elm | Yew",
    "3 | 012 | Place | [?] | @note",
    "4 | 13 | No | 13 | 1-99999999",
    "6 | | No | | 14",
  ]) == ["2/0 = [x] Oak", "3/0 = Yew", "3/2 = @note", "4/1 = 1-99999999", "6/1 = 14"]
}

test "answers are read as a transcript is" {
  expect outcome(["\u{feff}3|012|\u{a0}pLACE |[?]|  Ben  More\u{a0}\r", ""]) == ["3/2 = Ben  More"]
  expect outcome(["@note checked\r3 | 012 | Place | [?] | Rum"])
    == ["1: lines have to end in LF or CR LF, and not in CR alone"]
}

test "empty lines, notes and lines without a reading are ignored, even if they're stale" {
  ignored =
    each("", "  ", "@note", " @note a | b | c | d | e", "3 | 012 | Place | [?] |", "9|1|A|b| ")
  expect outcome([ignored, "3 | 012 | Place | [?] | Rum", ignored]) == ["3/2 = Rum"]
}

test "an answer no longer fits if its line has no such cell" {
  at = each("0", "-3", "1", "5", "7", "8", "three", "", "99999999999999999999")
  expect outcome(["{at} | | Name | | Oak"]) == ["1: no longer fits: line {at} has no cell for Name"]
  column = each("No", "Nmae")
  expect outcome(["2 | | {column} | | 1"]) == ["1: no longer fits: line 2 has no cell for {column}"]
}

test "an answer no longer fits if the number or the cell differs at all" {
  expect outcome(["3 | {each("12", "13", "")} | Place | [?] | Rum"])
    == ["1: no longer fits: the number on line 3 is now `012`"]
  expect outcome(["7 | 14 | Place | Mull | Rum"])
    == ["1: no longer fits: the number on line 7 is now ``"]
  expect outcome(["3 | 012 | Name | {each("elm", "El m", "")} | Yew"])
    == ["1: no longer fits: the cell on line 3 is now `Elm`"]
}

test "an answer goes by the number as typed, even where that's answered too" {
  expect outcome([
    "3 | 012 | No | 012 | 17",
    "3 | 012 | Place | [?] | Rum",
    "3 | 17 | Name | Elm | Yew",
  ]) == ["3/1 = 17", "3/2 = Rum", "3: no longer fits: the number on line 3 is now `012`"]
}

test "every mistake in the answers is listed" {
  expect outcome([
    "3 | 012 | Place | [?] | Rum",
    "03 | 012 | place | [?] | Rum",
    "4 | 13 | Place | [?] | Rum |",
    "4 | 13 | Place |",
    "@notes",
    "6 | | Name | | Oak",
    "2 | | Place | | Rum",
    "3 | 012 | Name | Elm | {each("[x] Elm", "[+]", "@Elm")}",
    "3 | 012 | No | 012 | 1-1000001",
  ])
    == [
      "3/2 = Rum",
      "2: the cell is answered twice",
      "3: expected 5 cells, but found 6",
      "4: expected 5 cells, but found 4",
      "5: expected 5 cells, but found 1",
      "6: a blank cell can't be answered, except in the column of numbers",
      "7: a blank cell can't be answered, except in the column of numbers",
      "8: a row's first cell can't begin with [x], [+] or @",
      "9: the range is too long",
    ]
}

// Each entry's value, and the columns that trace it, in a register whose first row is on line 2.
fn traced_with_answers(kind: Str, lines: [Str], given: [Str]) -> List<Text> {
  var register = transcript.read("@columns Cell: {kind} | No: number\n{lines.join("\n")}")
  expect apply(given.join("\n"), edit register) == []
  records.expand(register).entries.map(entry => {
    cells = sheet.cells_after_number(entry)
    copy "{cells[0]} <{cells.last_items(4).join(", ")}>".trim()
  })
}

test "a ditto beneath an illegible value stays unknown until one of the two is answered" {
  lines: List<Str> = ["[?] | 1", "do | 2", "do | 3"]
  expect traced_with_answers("text", lines, ["2 | 1 | Cell | [?] | Rum"]).first_items(2)
    == ["Rum <[?], answered, answer to line 2, Cell>", "Rum <do, ditto, answer to line 2, Cell>"]
  expect traced_with_answers("text", lines, ["3 | 2 | Cell | do | Rum"]) == [
    "<[?], unknown, line 2: illegible, >",
    "Rum <do, answered, answer to line 3, Cell>",
    "Rum <do, ditto, answer to line 3, Cell>",
  ]
}

test "a reading may itself be queried, in the same words as any cell" {
  expect traced_with_answers(
    "text",
    ["Rum | 1", "do | 2"],
    ["2 | 1 | Cell | Rum | R[?]", "2 | 1 | No | 1 | ?"],
  ) == ["<Rum, unknown, line 2: illegible, Cell; No>", "<do, unknown, line 2: illegible, >"]
  source = "year line 2: illegible; month answer to line 2"
  expect traced_with_answers("date", ["[?] | 1", "do | 2"], ["2 | 1 | Cell | [?] | May 188[?]"])
    == [
      "XXXX-05 <[?], partly unknown, {source}, Cell>",
      "XXXX-05 <do, partly unknown, {source}, Cell>",
    ]
}

test "what a mark in a reading repeats isn't cited as that answer" {
  expect traced_with_answers(
    "words",
    ["Ben line 3 | 1", "[?] | 2", "do do | 3"],
    ["3 | 2 | Cell | [?] | do. do. do. N"],
  )
    == [
      "Ben line 3 <Ben line 3, written, line 2, >",
      "Ben line 3 N <[?], answered, Ben line 2; line line 2; 3 line 2; N answer to line 3, Cell>",
      "Ben line <do do, ditto, line 2, >",
    ]
}

test "a note finds a row by its answered number, and cites that row's place as it's typed" {
  expect traced_with_answers(
    "place",
    ["Rum | 1", "ibid as 7 | 2", "ibid as 1 | 3"],
    ["2 | 1 | No | 1 | 6-8"],
  )
    == [
      "Rum <Rum, written, line 2, No>",
      "Rum <ibid as 7, same place, line 2, >",
      "<ibid as 1, unknown, line 4: the number in the note isn't on exactly one line above, >",
    ]
}

type ColumnIndex = Int where 0 <= it <= 3

fn Book.cell(self, index: Size, column: ColumnIndex) -> Text? {
  match column {
    0 => @items[index].as_row().map(row => row.numbers(index))
    1 => @place_cell(index)?.text
    2 => @date_cell(index)?.text
    else => @name_cell(index)?.text
  }
}

// A curator finds that a cell says what `row` has in that column.
data Finding { at: u8, column: ColumnIndex, row: Row }

fn Item.retyped(self, finding: Finding) -> Item {
  found = finding.row
  match (self, @as_row(), finding.column) {
    (_, some(row), 0) => :row(Row { ..row, numbering: found.numbering, count: found.count })
    (_, some(row), 1) => :row(Row { ..row, place: found.place })
    (_, some(row), 2) => :row(Row { ..row, when: found.when })
    (_, some(row), 3) => :row(Row { ..row, name: found.name })
    (:heading(heading), _, 1) => :heading(Heading { ..heading, place: found.place })
    (:heading(heading), _, 2) => :heading(Heading { ..heading, when: found.when })
    (:heading(heading), _, 3) => :heading(Heading { ..heading, name: found.name })
    else => panic("the item has the cell")
  }
}

// The same findings in two forms: typed into the book, and as answers, by their line and column.
data Review { retyped: Book, answers: Map<(Int, Int), Text> = Map() }

fn Book.review(self, findings: [Finding]) -> Review {
  var review = Review { retyped: self }
  if @items.is_empty() { return review }
  for finding in findings {
    index = Int(finding.at) % @items.size
    line = index + first_line
    written = @cell(index, finding.column) else continue
    var retyped = copy review.retyped
    retyped.items[index] = retyped.items[index].retyped(finding)
    reading = retyped.cell(index, finding.column) else panic("it still has the cell")
    if written.is_empty() or reading.is_empty() { continue }

    review.retyped = retyped
    review.answers[(line, finding.column)] =
      "{line}|{@cell(index, 0) else ""}|{column_names[finding.column]}|{written}|{reading}"
  }

  review
}

// A source from the retyped book's sheet, as it should be with answers. A query ends in its reason.
fn Review.recited(self, source: Str, column: Int) -> Text {
  parts = source.split_text("; ").map(part => {
    is_answered = part.cut_last(' ').1?.to_int() is some(line) and @answers.has((line, column))
    if is_answered { part.replace("line", "answer to line") } else { copy part }
  })

  parts.join("; ")
}

// The same for a whole row.
fn Review.expected_row(self, book: Book, take row: List<Text>) -> List<Text> {
  line = row[sheet_column("(line)")].to_int() else panic("a record has a line")
  var names = List<Str>()
  for column in 0..4 {
    name = column_names[column]
    is_answered = @answers.has((line, column))
    row[sheet_column("{name} (written)")] =
      book.cell(line - first_line, column) else panic("a row has every cell")
    var cites_answer = false
    if name != "No" {
      how = sheet_column("{name} (how)")
      source = sheet_column("{name} (source)")
      if is_answered and not row[how].contains("unknown") { row[how] = "answered" }
      row[source] = @recited(row[source], column)
      cites_answer = row[source].contains("answer")
    }

    if is_answered or cites_answer { names.push(name) }
  }

  row + [names.join("; ")]
}

// The register, and how many of the answers were left out.
fn answered_register(text: Str, given: [Text]) -> (Register, Int) {
  var register = transcript.read(text)
  mistakes = apply(given.join("\n"), edit register)
  (register, mistakes.size)
}

test "answers give the sheet that retyping would, but for how it's traced" (
  book: Book,
  findings: List<Finding>,
) {
  review = book.review(findings)
  (register, left_out) = answered_register(book.text(), review.answers.values())
  expect left_out == 0
  expect rows_of(register)
    == sheet_rows(review.retyped.text()).map(row => review.expected_row(book, row))
  expect records.expand(register).queries
    == records.expand(transcript.read(review.retyped.text())).queries
}

test "every cell on a worksheet can be answered where it stands" (book: Book) {
  filled = worksheet_of([book.text()]).map(line => "{line} 7")
  (register, left_out) = answered_register(book.text(), filled)
  expect left_out == 0
  expect register.readings?.size == filled.count(line => line.has('|'))
}

test "a correction loses just the answers whose cell or number it changes" (
  book: Book,
  findings: List<Finding>,
  change: Finding,
  item: Item,
) {
  if book.items.is_empty() { return }
  index = Int(findings.first()?.at else change.at) % book.items.size
  var edited = copy book
  is_one_cell = each(true, false) and book.cell(index, change.column) is not none
  edited.items[index] = if is_one_cell { book.items[index].retyped(change) } else { item }

  given = book.review(findings).answers
  var kept = copy given
  kept.retain(((line, column), _) => {
    [0, column].all(
      part => edited.cell(line - first_line, part) == book.cell(line - first_line, part)
    )
  })

  before = answered_register(book.text(), given.values()).0
  (after, left_out) = answered_register(edited.text(), given.values())
  expect left_out == given.size - kept.size
  expect listed_between(before, after)
    == records_between(rows_of(before), rows_of(answered_register(edited.text(), kept.values()).0))
}
