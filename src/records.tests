import ./helpers { queries_of, values_of }

test "an entry whose number can't be read still passes its values on" {
  lines: List<Str> = ["9-3 | Skye", `| "`, `5 | "`]
  expect values_of("text", lines) == ["Skye", "Skye", "Skye"]
  expect queries_of("text", lines).size == 2
}

test "a list whose prefixes aren't certain gets no number, and a query" {
  lines: List<Str> = [
    "100, 101/1-3, 102 | Quercus robur",
    `201/1-3, 202-4 | "`,
    `301, ZM 5, 302 | "`,
  ]
  expect queries_of("text", lines)
    == [1, 2, 3].map(line => "line {line}, No: not a number, a range or a rising list of them")
  expect values_of("text", lines) == ["Quercus robur", "Quercus robur", "Quercus robur"]
}

test "a ditto or an illegible mark isn't taken for part of a number" {
  expect queries_of(
    "text",
    [each("do. 5 | Skye", "do.5 | Skye", "1, Do. 5 | Skye", "12x | Skye")],
    ["@illegible x"],
  ) == ["line 1, No: not a number, a range or a rising list of them"]
}

test "a number that's used twice gets both records, and a query" {
  lines: List<Str> = ["10-14 | Skye", "[x] 11 | Rum", "012 | Mull"]
  expect values_of("text", lines) == ["Skye", "Mull"]
  expect queries_of("text", lines) == ["line 3, No: 012 is also on line 1"]
}
