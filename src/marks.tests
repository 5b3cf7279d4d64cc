import ./helpers { traced, unclear, values_of, worksheet_of }

// What counts as a mark

test "Ditto. is a mark, and not a name" {
  expect traced("words", ["Quercus robur", "Ditto. ilex", "DITTO.", "Salix alba", `"`]) == [
    "Quercus robur <written, line 1>",
    "Quercus ilex <partly ditto, Quercus line 1; ilex line 2>",
    "Quercus ilex <ditto, Quercus line 1; ilex line 2>",
    "Salix alba <written, line 4>",
    "Salix alba <ditto, line 4>",
  ]
  expect traced("text", ["A. Ley", "Ditto.", `"`, "[?]", "ditto."]) == [
    "A. Ley <written, line 1>",
    "A. Ley <ditto, line 1>",
    "A. Ley <ditto, line 1>",
    "<unknown, line 4: illegible>",
    "<unknown, line 4: illegible>",
  ]
  expect values_of("text", ["A. Ley", "Ditto."], ["@ditto id."]) == ["A. Ley", "Ditto."]
}

test "a double prime and two apostrophes are marks" {
  expect traced("text", ["Rev. A. Ley", "\u{2033}", "’’"]).last_items(2)
    == ["Rev. A. Ley <ditto, line 1>", "Rev. A. Ley <ditto, line 1>"]
  expect traced("words", ["Salix alba", "\u{2033}"])[1] == "Salix alba <ditto, line 1>"
}

test "a register's own marks replace the usual ones" {
  expect values_of(
    "text",
    ["Skye", "ID.", "-", "do", "???", "[?]"],
    ["@ditto id. | -", "@illegible ???"],
  ) == ["Skye", "Skye", "Skye", "do", "", "[?]"]
}

test "a cell that could be dittos or an illegible mark is illegible" {
  lines: List<Str> = ["May 1887", "- - -", "-"]
  declarations: List<Str> = ["@ditto -", "@illegible - - -"]
  expect traced(each("text", "words", "place", "date"), lines, declarations).last_items(2)
    == ["<unknown, line 2: illegible>", "<unknown, line 2: illegible>"]
}

test "words and signs that only look like marks are kept" {
  text = each("Serra do Mar", `shell 6" long`, `"The Firs"`)
  expect values_of(each("text", "words"), ["Skye", text])[1] == text
}

test "a register's own marks and notes work together, even through a crossed-out row" {
  lines: List<Str> = ["Harz", "[x] 2 | Brocken", "Id.", "Ebenda", "do.", "Gos[...]", "-"]
  declarations: List<Str> = [
    "@ditto id. | -",
    "@same-place ebenda",
    "@illegible [...]",
    "@crossed-out follow",
  ]
  expect traced("place", lines, declarations) == [
    "Harz <written, line 1>",
    "Brocken <ditto, line 2>",
    "Brocken <same place, line 2>",
    "do. <written, line 5>",
    "<unknown, line 6: illegible>",
    "<unknown, line 6: illegible>",
  ]
}

// Marks among words

test "a column of words queries some cells that a column of text keeps" {
  (cell, kept_in) = each(
    ("Serra do Mar", "words and text"),
    (`Quercus "petraea`, "text"),
    (`"6 fathoms`, "text"),
    ("— do — minor", "text"),
    (`" Serra do Mar`, "neither"),
    (`"""`, "neither"),
  )
  kind = each("words", "text")
  expect traced(kind, ["Ulmus glabra", cell])[1]
    == if kept_in.contains(kind) {
      "{cell} <written, line 2>"
    } else {
      "<unknown, line 2: {unclear}>"
    }
}

test "a mark among words is queried where it can't be placed" {
  doubt = "<unknown, line 2: it isn't clear how much the ditto mark repeats>"
  expect traced("text", ["Ben Nevis", each(`" N. slope`, "do., N. slope", "near do")])[1] == doubt
  expect traced("words", ["Ben Nevis", "do., N. slope"])[1] == doubt
}

test "a mark in letters repeats a word in the middle of a cell, unless it may be a word itself" {
  above = "Ulmus glabra var. minor"
  expect values_of("words", [above, each("Ulmus ditto var. major", "Ulmus do do major")])[1]
    == "Ulmus glabra var. major"
  expect traced("words", ["Brazil Rio de Janeiro", `" Serra do Mar`])[1]
    == "<unknown, line 2: {unclear}>"
}

test "an illegible cell is called illegible, even if it has an unclear mark" {
  expect traced("words", ["Quercus robur", each(`— " [?]`, `Quercus "pet[?]`)])[1]
    == "<unknown, line 2: illegible>"
}

// Signs that are joined to a word, and quotations

test "a mark that's typed without its space isn't part of the name" {
  expect traced("words", ["Quercus robur", `"petraea`, `"`, "Salix alba"]) == [
    "Quercus robur <written, line 1>",
    "<unknown, line 2: {unclear}>",
    "<unknown, line 2: {unclear}>",
    "Salix alba <written, line 4>",
  ]
  expect traced("place", ["Skye", `"The Firs"`, "“Challenger” Stn 6", `"N. slope`]) == [
    "Skye <written, line 1>",
    `"The Firs" <written, line 2>`,
    "“Challenger” Stn 6 <written, line 3>",
    "<unknown, line 4: {unclear}>",
  ]
}

test "marks that are typed without spaces between them aren't a name" {
  expect traced("text", ["[?]", each(`"""`, "””"), `"`]).last_items(2)
    == ["<unknown, line 2: {unclear}>", "<unknown, line 2: {unclear}>"]
}

test "in a column of words, a sign that's joined to a word and isn't closed makes up no name" {
  expect worksheet_of([
    "@columns No: number | Species: words",
    "1 | Quercus robur",
    `2 | Quercus "petraea`,
    `3 | "`,
    "4 | Quercus robur",
    `5 | "petraea "`,
    "6 | Rosa “Peace”, red",
    `7 | shell 6" long`,
  ])
    == [
      "@note line 3, Species, 2 records: {unclear}",
      `3 | 2 | Species | Quercus "petraea |`,
      "@note line 6, Species, 1 record: {unclear}",
      `6 | 5 | Species | "petraea " |`,
    ]
  cell = each(`" "minor`, `" ""minor`, `" ".`, `" "?`, `"alba "Queen Anne"`, "— do — minor")
  expect traced("words", ["Ulmus glabra major", cell])[1] == "<unknown, line 2: {unclear}>"
}

test "a doubled sign closes only the quotation that it opened" {
  expect traced("words", ["Rosa alba", `"alba ""Queen Anne"",`])[1]
    == "<unknown, line 2: {unclear}>"
}

test "one quotation can hold another" {
  cell = each(`Rosa "the "Queen" rose"`, `Rosa "the "Queen""`, "Rosa “the „Queen“”")
  expect values_of("words", ["Salix alba", cell])[1] == cell
}

test "a same-place note outranks an unclear mark, unless it begins with a sign and a letter" {
  declarations: List<Str> = [`@same-place -do- | "loc`]
  expect traced("place", ["Skye", "-do-", `"loc`], declarations).last_items(2)
    == ["Skye <same place, line 1>", "<unknown, line 3: {unclear}>"]
}

// Marks beside punctuation

test "a mark with dashes, brackets or a question mark around it isn't a name" {
  expect traced("text", ["A. Ley", "-do-", `"`, "(Do.)", "?"]).last_items(4) == [
    "<unknown, line 2: {unclear}>",
    "<unknown, line 2: {unclear}>",
    "<unknown, line 4: {unclear}>",
    "? <written, line 5>",
  ]
  expect traced("words", ["Ulmus glabra", `" ?`, `"?`]).last_items(2)
    == ["Ulmus ? <partly ditto, Ulmus line 1; ? line 2>", "<unknown, line 3: {unclear}>"]
}

test "in a column of words, a mark after punctuation makes up no name" {
  lines: List<Str> = [
    "Quercus robur",
    `— " —`,
    `" petraea`,
    "Quercus robur",
    "( do. )",
    "Rosa alba",
    `" ?`,
    `" "Queen Anne"`,
  ]
  expect traced("words", lines) == [
    "Quercus robur <written, line 1>",
    "<unknown, line 2: {unclear}>",
    "<unknown, line 2: {unclear}>",
    "Quercus robur <written, line 4>",
    "<unknown, line 5: {unclear}>",
    "Rosa alba <written, line 6>",
    "Rosa ? <partly ditto, Rosa line 6; ? line 7>",
    `Rosa "Queen Anne" <partly ditto, Rosa line 6; "Queen line 8; Anne" line 8>`,
  ]
}

test "a dash that's a register's own mark can stand before another" {
  expect values_of("words", ["Ulmus glabra major", "- - minor"], ["@ditto -"])[1]
    == "Ulmus glabra minor"
}
