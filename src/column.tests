import ./books {
  Book, Flag, Heading, Item, Name, Place, Row, When, first_line, sheet_column, sheet_rows,
}
import ./helpers { queries_of, repeating, traced, unclear, values_of }
import ./records
import ./transcript

// A ditto for the whole cell

test "a ditto repeats the value above, and cites the line where it's written" {
  mark = each(`"`, "”", "Do.", "ditto", `"  "`, ",,")
  expect traced("text", ["Skye", mark, "@page 2", mark])
    == ["Skye <written, line 1>", "Skye <ditto, line 1>", "Skye <ditto, line 1>"]
}

test "a ditto in the first row has nothing to repeat" {
  expect queries_of("text", [`"`]) == ["line 1, Cell: there's nothing above to repeat"]
}

test "dittos beneath an illegible value stay unknown, and are queried once" {
  lines: List<Str> = ["Skye", each("[?]", "[Illegible]", "Kes[?]ck"), `"`, `"`, "Mull", `"`]
  expect values_of("text", lines) == ["Skye", "", "", "", "Mull", "Mull"]
  expect traced("text", lines)[3] == "<unknown, line 2: illegible>"
  expect queries_of("text", lines) == ["line 2, Cell: illegible"]
}

// Dittos for single words

test "in a column of words, a mark repeats the word above it" {
  expect traced("words", ["Quercus robur", `" ilex`, "do do var. alba", `"`]) == [
    "Quercus robur <written, line 1>",
    "Quercus ilex <partly ditto, Quercus line 1; ilex line 2>",
    "Quercus ilex var. alba <partly ditto, Quercus line 1; ilex line 2; var. line 3; alba line 3>",
    "Quercus ilex var. alba <ditto, Quercus line 1; ilex line 2; var. line 3; alba line 3>",
  ]
}

test "a word's ditto needs a legible word above it" {
  expect traced("words", ["Quercus [?]", `" ilex`])[1] == "<unknown, line 1: illegible>"
  expect traced("words", ["", `" ilex`])[1]
    == "<unknown, line 2: the cell that it repeats is blank>"
  expect traced("words", ["Quercus", `Pinus "`])[1]
    == "<unknown, line 2: a ditto mark has no word above it>"
}

test "two marks alone repeat two words of a name, and not its variety" {
  expect traced("words", ["Ulmus glabra var. minor", `"`, `" "`, `" " "`]).last_items(3) == [
    "Ulmus glabra var. minor <ditto, line 1>",
    "Ulmus glabra <ditto, line 1>",
    "Ulmus glabra <ditto, line 1>",
  ]
}

test "outside a column of words, two marks repeat the whole cell" {
  expect values_of(each("text", "place"), ["Rev. A. Ley", `" "`])[1] == "Rev. A. Ley"
  expect values_of("date", ["3 May 1887", `" "`])[1] == "1887-05-03"
}

// Which line is the one above

test "a heading supplies the dittos beneath it, but not the blanks" {
  expect traced("text", ["Skye", "@page 2", "@heading Cell: Mull", `"`, ""])
    == ["Skye <written, line 1>", "Mull <ditto, line 3>", "<blank, line 5>"]
}

test "a ditto passes a heading that's about another column" {
  text = "@columns No: number | A | B\n1 | a | b\n@heading A: c\n2 | do | do"
  fields = records.expand(transcript.read(text)).entries[1].fields
  expect fields.map(field => field.value.known_text()) == ["c", "b"]
}

test "a crossed-out row gets no record, and is followed only if the register says so" {
  lines: List<Str> = ["Skye", "[x] 2 | Mull", `"`]
  expect traced("text", lines) == ["Skye <written, line 1>", "Skye <ditto, line 1>"]
  expect traced("text", lines, ["@crossed-out follow"])
    == ["Skye <written, line 1>", "Mull <ditto, line 2>"]
}

test "an illegible crossed-out row is queried only if a record depends on it" {
  lines: List<Str> = ["Skye", "[x] 2 | [?]", `"`]
  expect queries_of("text", lines) == []
  expect queries_of("text", lines, ["@crossed-out follow"]) == ["line 2, Cell: illegible"]
}

test "an insertion reads the line above it, but older dittos don't read the insertion" {
  expect values_of("text", ["Skye", `[+] 1a | "`, "[+] 1b | Mull", `[+] 1c | "`, `"`, `[+] 5a | "`])
    == ["Skye", "Skye", "Mull", "Mull", "Skye", "Skye"]
}

test "nothing is carried across a gap" {
  expect traced("text", ["Skye", "@gap", `"`])[1]
    == "<unknown, line 2: part of the register is missing here>"
}

// The rows that aren't insertions. An insertion may change the wording of just one of their
// queries.
fn older_rows(text: Str) -> List<List<Text>> {
  sheet_rows(text).filter(cells => cells[sheet_column("(inserted)")] == "no").map(cells => {
    cells.map(
      cell => cell.replace("is only on a later insertion", "isn't on exactly one line above")
    )
  })
}

test "an insertion or a skipped line changes no older record" (
  book: Book,
  at: u8,
  row: Row,
  heading: Heading,
) {
  var with_row = Book { ..book, follows_crossed: false }
  index = Int(at) % (book.items.size + 1)
  flag = each(Flag.inserted, Flag.crossed)
  added = each(Item.row(Row { ..row, flag }), Item.heading(Heading { ..heading, flag }))
  with_row.items.insert(index, added)
  var lines = with_row.text().lines().map(line => copy line)
  lines[index + first_line - 1] = "@note"

  expect older_rows(with_row.text()) == older_rows(lines.join("\n"))
}

// Blanks, and the dittos beneath them

test "a blank cell stays blank, and a ditto can't reach past it" {
  expect traced("text", ["Skye", "", `"`]) == [
    "Skye <written, line 1>",
    "<blank, line 2>",
    "<unknown, line 3: the cell that it repeats is blank>",
  ]
}

test "a cell of any kind of space is blank, and never a ditto" {
  kind = each("text", "words", "place", "date")
  for code in 0..=0x3000 {
    if Char.of(u32(code)) is some(c) and c.is_space() and c != '\n' {
      expect traced(kind, ["May 1887", "{c}{c}"])[1] == "<blank, line 2>"
    }
  }
}

test "a register can let a ditto carry on beneath blanks, which stay blank" {
  lines: List<Str> = ["A. Ley", "", "", "@page 2", `"`, "", "do."]
  expect traced("text", lines, repeating) == [
    "A. Ley <written, line 1>",
    "<blank, line 2>",
    "<blank, line 3>",
    "A. Ley <ditto, line 1>",
    "<blank, line 6>",
    "A. Ley <ditto, line 1>",
  ]
  expect queries_of("text", lines, repeating) == []
  expect traced("text", lines, ["@ditto-under-blank query"]) == traced("text", lines)
}

test "marks among words and a plain note can look past blanks, but a note that names a blank can't" {
  expect traced("words", ["Ulmus glabra var. minor", "", `" "`, "", `" procera`], repeating) == [
    "Ulmus glabra var. minor <written, line 1>",
    "<blank, line 2>",
    "Ulmus glabra <ditto, line 1>",
    "<blank, line 4>",
    "Ulmus procera <partly ditto, Ulmus line 1; procera line 5>",
  ]
  expect traced("place", ["Keswick", "", "same place", "", "same place as 2"], repeating) == [
    "Keswick <written, line 1>",
    "<blank, line 2>",
    "Keswick <same place, line 1>",
    "<blank, line 4>",
    "<unknown, line 5: the cell that it repeats is blank>",
  ]
}

test "beyond a blank, headings, crossed-out rows and insertions count as they do for any ditto" {
  lines: List<Str> = [
    "@heading Cell: A. Ley",
    "",
    "[x] 2 | J. Dunn",
    "[+] 2a | E. Todd",
    "[+] 2b |",
    `[+] 2c | "`,
    `"`,
  ]
  expect traced("text", lines, repeating).last_items(3)
    == ["<blank, line 5>", "E. Todd <ditto, line 4>", "A. Ley <ditto, line 1>"]
  expect values_of(
    "text",
    ["Skye", "[x] 2 | Mull", "", `"`],
    repeating[..] + ["@crossed-out follow"],
  ) == ["Skye", "", "Mull"]
  expect values_of("text", ["Skye", "@heading Cell:", `"`], repeating) == ["Skye", "Skye"]
}

test "a ditto never looks past an illegible cell, even beneath a blank" {
  kind = each("text", "words", "place", "date")
  lines: List<Str> = ["May 1887", "[?]", each("", `"`), "", `"`]
  expect traced(kind, lines, repeating)[4] == "<unknown, line 2: illegible>"
  expect queries_of(kind, lines, repeating) == ["line 2, Cell: illegible"]
}

test "a ditto beneath a blank never looks past a gap, or a mark or a note that's queried" {
  (stop, why) = each(
    ("@gap", "part of the register is missing here"),
    (`" & Todd`, unclear),
    ("same place, higher up", "the same-place note has more to it than a specimen's number"),
    ("same place as 9", "the number in the note isn't on exactly one line above"),
  )
  expect traced("place", ["Skye", stop, "", `"`], repeating).last() == "<unknown, line 2: {why}>"
}

test "a ditto beneath a blank never looks past a note that names an unknown place" {
  expect traced("place", [each("[?]", `"`), "Skye", "same place as 1", "", `"`], repeating)[4]
    .starts_with("<unknown, line 1: ")
}

test "with only blanks above it, a ditto has nothing to repeat" {
  expect queries_of(each("text", "words", "place", "date"), ["", "", `"`], repeating)
    == ["line 3, Cell: there's nothing above to repeat"]
}

data Cells { flag: Flag, place: Place, when: When, name: Name }

// Unlike model.tests, this also compares `(how)` and the reason that a value is unknown.
test "a ditto beneath blanks is read just as if they weren't there" (rows: List<Cells>) {
  kind = each("place", "date", "words")
  source = each("above", "heading")
  var spaced: List<Text> = ["@heading Cell: May 1887"], closed_up = copy spaced
  for index, row in rows {
    cell = match kind {
      "place" => row.place.text
      "date" => row.when.text
      else => row.name.text
    }

    line = if cell.is_empty() { "@note" } else { "{row.flag.text}{index} | {cell}" }
    spaced.append(["B{index} |", line])
    closed_up.append(["@note", line])
  }

  declared: List<Str> = ["@missing-year {source}", "@missing-month {source}"]
  repeated = traced(kind, spaced.map(line => line[..]), declared + ["@ditto-under-blank repeat"])
  expect repeated.filter(value => not value.starts_with("<blank"))
    == traced(kind, closed_up.map(line => line[..]), declared)
}

// Same-place notes

test "a same-place note repeats the place above, and only in a column of places" {
  note = each("same place", "Same  Place.", "ibid.", "Ibid")
  expect traced("place", ["Skye", note, `"`]).last_items(2)
    == ["Skye <same place, line 1>", "Skye <ditto, line 1>"]
  expect values_of("place", ["[?]", note]) == ["", ""]
  expect values_of("text", ["Skye", note]) == ["Skye", note]
  expect values_of("place", ["Skye", "Ibiza", "Ibidem Hall"]) == ["Skye", "Ibiza", "Ibidem Hall"]
  expect values_of("place", ["Skye", "Ebenda"], ["@same-place ebenda"]) == ["Skye", "Skye"]
}

test "a note with more words isn't guessed at" {
  expect traced("place", ["Skye", each("same place, higher up", "ibid. 1", "same place as")])[1]
    == "<unknown, line 2: the same-place note has more to it than a specimen's number>"
}

test "a same-place note can name an earlier specimen, even inside a range" {
  note = each("same place as B12", "ibid. as No. B012")
  expect traced("place", ["B10-14 | Skye", "Mull", note])[2] == "Skye <same place, line 1>"
}

test "a note that has lost its stop can still name a specimen" {
  expect traced("place", ["Skye", "Mull", "same loc as 1"])[2] == "Skye <same place, line 1>"
}

test "a note is queried if its specimen is missing, crossed out, below or on two lines" {
  lines: List<Str> = [
    "[x] 7 | Skye",
    "8 | Mull",
    "8 | Iona",
    "same place as {each(6..10)}",
    "9 | Rum",
  ]
  expect traced("place", lines)[2]
    == "<unknown, line 4: the number in the note isn't on exactly one line above>"
}

test "a note can name a specimen beyond a gap, but never a crossed-out one" {
  lines: List<Str> = ["Skye", "[x] 2 | Mull", "@gap", "same place as 1", "same place as 2"]
  expect values_of("place", lines, [each("@crossed-out skip", "@crossed-out follow")])
    == ["Skye", "Skye", ""]
}

test "an older note passes over insertions, and a later one can name them" {
  lines: List<Str> = [
    "5 | Skye",
    "[+] 5 | Mull",
    "[+] 5a | Rum",
    "6 | same place as 5",
    `7 | "`,
    "8 | same place as 5a",
    "[+] 8a | same place as 5a",
    "[+] 8b | same place as 5",
  ]
  expect values_of("place", lines) == ["Skye", "Mull", "Rum", "Skye", "Skye", "", "Rum", ""]
}

test "an older note says so if its number is only on an insertion" {
  lines: List<Str> = [
    "5 | Skye",
    "[+] 5a | Mull",
    "[x] 6-99999999999 | Rum",
    "6 | same place as 5a",
    "[+] 6a | same place as 5a",
    "7 | same place as 5b",
  ]
  expect traced("place", lines).last_items(3) == [
    "<unknown, line 4: the number in the note is only on a later insertion>",
    "Mull <same place, line 2>",
    "<unknown, line 6: the number in the note isn't on exactly one line above>",
  ]
}
