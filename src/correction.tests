import ./books { Book, Item, Row, first_line, listed_between, records_between, sheet_rows }

const typed = """
  @columns No: number | Locality: place | Date: date
  @missing-year above
  1   | Keswik           | 3 May 1887
  2-3 | do.              | 4 June
  4   |                  | 1 Jan 1888
  5   | same place as 3  | do.
  """

fn affected(at: Int, column: Text?, text: Str) -> List<Text> {
  original = transcript.read(typed)
  corrected = apply(Correction { at, column, text }, typed, original)
  var found = List<Text>()
  each_affected(records.expand(original), records.expand(corrected), line => found.push(line))
  found
}

fn refusal(at: Int, column: Text?, text: Str) -> Text {
  _ = affected(at, column, text) catch Unusable(e) { return e.message }
  "accepted"
}

test "a corrected cell affects every record that draws on it" {
  expect affected(3, "locality", " Keswick ") == [
    "1 (line 3): Locality: Keswik -> Keswick",
    "2 (line 4): Locality: Keswik -> Keswick",
    "3 (line 4): Locality: Keswik -> Keswick",
    "5 (line 6): Locality: Keswik -> Keswick",
  ]
}

test "a record whose value would only come from elsewhere is listed as such" {
  expect affected(4, "Locality", "Keswik").last()
    == "5 (line 6): same values; Locality (source): line 3 -> line 4"
}

test "a corrected range adds and removes records" {
  expect affected(4, "No", "02, 6") == [
    "2 (line 4): now 02; same values; No (written): 2-3 -> 02, 6",
    "3 (line 4): removed",
    "6 (line 4): added",
    "5 (line 6): Locality: Keswik -> (empty)",
  ]
  expect affected(5, "No", "[?]") == ["4 (line 5): removed", "no number (line 5): added"]
}

test "a record without a number is followed through a correction too" {
  text = "@columns No: number | Locality\n[?] | Keswik"
  original = transcript.read(text)
  corrected = apply(Correction { at: 2, column: "Locality", text: "Keswick" }, text, original)
  var found = List<Text>()
  each_affected(records.expand(original), records.expand(corrected), line => found.push(line))
  expect found == ["no number (line 2): Locality: Keswik -> Keswick"]
}

test "a whole line can be crossed out, and a convention can be changed" {
  expect affected(5, none, "[x] 4 | | 1 Jan 1888")
    == ["4 (line 5): removed", "5 (line 6): Date: 1888-01-01 -> 1887-06-04"]
  expect affected(2, none, "")
    == ["2 (line 4): Date: 1887-06-04 -> XXXX-06-04", "3 (line 4): Date: 1887-06-04 -> XXXX-06-04"]
}

test "a convention that makes a number unreadable affects its record, though no cell changes" {
  expect affected(2, none, "@illegible 4").last_items(2)
    == ["4 (line 5): removed", "no number (line 5): added"]
}

test "a correction that changes nothing affects nothing" {
  expect affected(3, none, "1|Keswik|3 May 1887") == []
}

test "a correction that makes no sense is refused" {
  expect refusal(7, none, "") == "there's no line 7"
  expect refusal(0, "Date", "") == "there's no line 0"
  expect refusal(3, "Place", "") == "there's no column called Place"
  expect refusal(2, "Date", "") == "line 2 has no cell for Date"
  expect refusal(3, "Date", "a|b") == "a cell can't have a | in it"
  expect refusal(3, none, "1||\n2||") == "a correction can't have a line break"
  expect refusal(3, "Locality", "a\rb") == "a correction can't have a line break"
  expect refusal(3, none, "1|") == "with the correction, line 3: expected 3 cells, but found 2"
  expect refusal(1, none, "@columns No: number | A | B").starts_with("a correction can't rename")
}

test "a row's first cell can't be given text that would change what kind of line it is" {
  expect refusal(4, "No", each("[x] 2-3", " [+]2", "@note"))
    == "to begin a row with [x], [+] or @, correct the whole line"
  expect refusal(4, "Locality", each("[x] Skye", "@ Skye")) == "accepted"
}

test "no transcript or correction lets in a range that's too long, or refuses a shorter one" (
  first: u32,
  excess: u32,
) {
  count = each(1, 1_000_000, 1_000_001 + Int(excess))
  range = "{first}{each("-", " to ", "–")}{first + count - 1}"
  cell = each("_", "ZM-_", "1887.5._", "A1, B_ & C2").replace("_", range)
  flags = each("", "[+]", "[x]")
  is_too_long = count > 1_000_000 and flags != "[x]"

  // Only the column of numbers has ranges.
  top = "@columns Depth | No: number\n"
  row = "{flags} 1-99999999 | "
  if is_too_long {
    expect transcript.read(top + row + cell) fails transcript.Malformed { .. }
  } else {
    expect transcript.read(top + row + cell).lines.size == 1
  }

  text = top + row + "1"
  for proposed in [
    Correction { at: 2, column: "No", text: cell },
    Correction { at: 2, column: none, text: row + cell },
  ] {
    var message = "accepted"
    _ = apply(proposed, text, transcript.read(text)) catch Unusable(e) { message = e.message }
    expect message
      == if is_too_long { "with the correction, line 2: the range is too long" } else { "accepted" }
  }
}

// The records whose rows come, go or change if this line of the transcript is retyped.
fn differing_records(text: Str, at: Size, retyped: Str) -> List<Text> {
  var lines = text.lines()
  lines[at - 1] = retyped
  records_between(sheet_rows(text), sheet_rows(lines.join("\n")))
}

fn listed_records(text: Str, proposed: Correction) -> List<Text> {
  register = transcript.read(text)
  listed_between(register, apply(proposed, text, register))
}

test "the affected records are those whose rows differ" (book: Book, at: u8, item: Item) {
  if book.items.is_empty() { return }
  index = Int(at) % book.items.size
  proposed = Correction { at: index + first_line, column: none, text: item.text(index) }
  expect listed_records(book.text(), proposed)
    == differing_records(book.text(), proposed.at, proposed.text)
}

// The first two of these make some numbers unreadable.
table Declaration | text: Str {
  illegible       | "@illegible 1"
  ditto           | "@ditto 0-0 | 10-11 | skye"
  same_place      | "@same-place mull"
  years           | "@years 1900-1920"
  withdrawn       | "@note"
}

test "a corrected declaration affects just the records whose rows differ" (
  book: Book,
  was: Declaration,
  now: Declaration,
) {
  text = book.text().replace("@crossed-out skip", was.text)
  expect listed_records(text, Correction { at: 2, column: none, text: now.text })
    == differing_records(text, 2, now.text)
}

test "a corrected cell affects what retyping its row would" (book: Book, at: u8, row: Row) {
  if book.items.is_empty() { return }
  index = Int(at) % book.items.size
  flag = book.items[index].as_row()?.flag else return
  (position, column, text) = each(
    (0, "No", "11-12, 21"),
    (0, "No", "[?]"),
    (1, "Place", row.place.text),
    (2, "Date", row.when.text),
    (3, "Name", row.name.text),
  )

  var cells = book.items[index].text(index).trim_prefix(flag.text).split('|').map(cell => copy cell)
  cells[position] = text
  proposed = Correction { at: index + first_line, column: copy column, text }
  expect listed_records(book.text(), proposed)
    == differing_records(book.text(), proposed.at, flag.text + cells.join("|"))
}
