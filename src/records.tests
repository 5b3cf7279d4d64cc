import ./helpers { queries_of, traced, values_of }

test "a ditto repeats the value above, and cites the line where it's written" {
  mark = each(`"`, "”", "Do.", "ditto", `"  "`, ",,")
  expect traced("text", ["Skye", mark, "@page 2", mark])
    == ["Skye <written, line 1>", "Skye <ditto, line 1>", "Skye <ditto, line 1>"]
}

test "a blank cell stays blank, and a ditto can't reach past it" {
  expect traced("text", ["Skye", "", `"`])
    == ["Skye <written, line 1>", "<blank, line 2>", "<unknown, line 3: the cell above is blank>"]
}

test "dittos beneath an illegible value stay unknown, and are queried once" {
  lines: List<Str> = ["Skye", each("[?]", "[Illegible]", "Kes[?]ck"), `"`, `"`, "Mull", `"`]
  expect values_of("text", lines) == ["Skye", "", "", "", "Mull", "Mull"]
  expect traced("text", lines)[3] == "<unknown, line 2: illegible>"
  expect queries_of("text", lines) == ["line 2, Cell: illegible"]
}

test "a ditto in the first row has nothing to repeat" {
  expect queries_of("text", [`"`]) == ["line 1, Cell: there's nothing above to repeat"]
}

test "a register's own marks replace the usual ones" {
  expect values_of(
    "text",
    ["Skye", "ID.", "-", "do", "???", "[?]"],
    ["@ditto id. | -", "@illegible ???"],
  ) == ["Skye", "Skye", "Skye", "do", "", "[?]"]
}

test "an entry whose number can't be read still passes its values on" {
  lines: List<Str> = ["9-3 | Skye", `| "`, `5 | "`]
  expect values_of("text", lines) == ["Skye", "Skye", "Skye"]
  expect queries_of("text", lines).size == 2
}
