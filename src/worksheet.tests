import ./books { Book, column_names, first_line, sheet_column, sheet_rows }
import ./helpers { worksheet_of }

test "a heading has no number, a gap has only a note, and a cell's reasons are sorted" {
  expect worksheet_of([
    "@columns Date: date | No: number",
    "@heading Date: [?] May 87",
    `" | 1-2`,
    "@gap",
    `" | 3`,
    "1890 | 3",
  ])
    == [
      "@note line 2, Date, 2 records: illegible; the century isn't certain (see @years)",
      "2 |  | Date | [?] May 87 |",
      "@note line 4, Date, 1 record: part of the register is missing here",
      "@note line 6, No, 1 record: 3 is also on line 5",
      "6 | 3 | No | 3 |",
    ]
}

test "the cells of one line come in declared order, and a number counts its whole row" {
  expect worksheet_of(["@columns Z | No: number | A", "z | 2, 7 | a", "[?] | 1-3, 7 | [?]"]) == [
    "@note line 3, Z, 4 records: illegible",
    "3 | 1-3, 7 | Z | [?] |",
    "@note line 3, No, 4 records: 2 is also on line 2; 7 is also on line 2",
    "3 | 1-3, 7 | No | 1-3, 7 |",
    "@note line 3, A, 4 records: illegible",
    "3 | 1-3, 7 | A | [?] |",
  ]
}

test "a crossed-out cell is listed on its own page, for the records that follow it" {
  expect worksheet_of([
    "@columns No: number | Name",
    "@crossed-out follow",
    "@page 4v",
    "[x] 1-9 | [?]",
    "@page 5",
    "1 | do.",
  ]) == ["@note page 4v, line 4, Name, 1 record: illegible", "4 | 1-9 | Name | [?] |"]
}

test "a register without queries has an empty worksheet" {
  expect worksheet_of(["@columns No: number | Name", "[x] 1 | [?]", "@gap", "2 | Oak"]) == []
}

test "a ditto that looks past blanks counts toward the cell where it stops" {
  expect worksheet_of([
    "@columns No: number | Collector",
    "@ditto-under-blank repeat",
    "1 |",
    `2 | "`,
    "3 | A. Ley",
    `4 | " & Todd`,
    "5 |",
    `6-7 | "`,
    "8 | J. Dunn",
    "@gap",
    "9 |",
    `10 | "`,
  ])
    == [
      "@note line 6, Collector, 3 records: it isn't clear how much the ditto mark repeats",
      `6 | 4 | Collector | " & Todd |`,
      "@note line 4, Collector, 1 record: there's nothing above to repeat",
      `4 | 2 | Collector | " |`,
      "@note line 10, Collector, 1 record: part of the register is missing here",
    ]
}

test "a ditto that may not look past a blank is listed itself" {
  expect worksheet_of([
    "@columns No: number | Collector",
    "@ditto-under-blank query",
    "1 | A. Ley",
    "2 |",
    `3 | "`,
    `4 | "`,
  ])
    == [
      "@note line 5, Collector, 2 records: the cell that it repeats is blank",
      `5 | 3 | Collector | " |`,
    ]
}

test "the worksheet counts the rows of the sheet that cite a query on each cell" (book: Book) {
  rows = sheet_rows(book.text())
  var expected = List<(Int, Text)>()
  for index in 0..book.items.size {
    line = "line {index + first_line}"
    page = if book.items[..index].has(:page) { "page p, " } else { "" }
    for column in 1..4 {
      source = sheet_column("{column_names[column]} (source)")
      count = rows.count(row => row[source].contains("{line}:"))
      note = "@note {page}{line}, {column_names[column]}, {count.with_noun("record", "records")}"
      if count > 0 { expected.push((count, note)) }
    }
  }

  notes = worksheet_of([book.text()]).filter(line => line.has('@') and not line.contains(", No,"))
  expect notes.map(note => copy note.cut(':').0)
    == expected.sorted_by(((count, _)) => -count).map(((_, note)) => note)
}
