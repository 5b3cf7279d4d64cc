fn labels(cell: Str) -> Text {
  runs = read(cell) else return "unreadable"
  var found = List<Text>()
  for run in runs {
    for number in run.first..=run.last { found.push(run.label(number)) }
  }

  found.join(" ")
}

test "a range can be written in several ways" {
  expect labels(each("109-111", "109–111", "109 — 111", "109 to 111", "109-11")) == "109 110 111"
  expect labels("101-3") == "101 102 103"
  expect labels("99-101") == "99 100 101"
  expect labels("7-7") == "7"
}

test "prefixes, suffixes and leading zeros are kept" {
  expect labels(each("ZM-0099-100", "ZM-0099 - ZM-0100")) == "ZM-0099 ZM-0100"
  expect labels("1887.5.3.9-10") == "1887.5.3.9 1887.5.3.10"
  expect labels("Ö12-13") == "Ö12 Ö13"
  expect labels("17a") == "17a"
}

test "a list can mix numbers and ranges" {
  expect labels("1, 3-4; 6 & 7a and 7b") == "1 3 4 6 7a 7b"
  expect labels("B.8, 10-11, C.1") == "B.8 B.10 B.11 C.1"
}

test "numbers that aren't certain are refused" {
  expect labels(each("", "\"", "1[?]2", "12?", "-5", "5-", "1 2", "1..5", "1,204", "1, "))
    == "unreadable"
  expect labels(each("105-101", "198-02", "1-2-3", "A1-B3", "1a-c", "1a-3a")) == "unreadable"
  expect labels(each("1-3, 2", "101, 3", "A1, B1, A1", "99999999999999999999")) == "unreadable"
}

test "a range reads back as its two ends" (first: u32, extra: u16) {
  last = Int(first) + extra
  runs = read("{first}-{last}") else []
  expect runs.map(run => "{run.first} {run.last}") == ["{first} {last}"]
}

test "so does one that's abbreviated, padded or prefixed" (first: u32, extra: u8, kept: u8) {
  last = Int(first) + extra
  prefix = each("", "ZM-", "1887.5.")
  start = Int(first).zero_pad(11)
  end = last.zero_pad(11)
  shared = min(start.common_prefix(end).size, Int(kept) % 11)
  found = labels("{prefix}{start}{each("-", " to ", "–")}{end[shared..]}")
  expect found
    == List.filled_by(Int(extra) + 1, i => prefix + (Int(first) + i).zero_pad(11)).join(" ")
}

test "any cell can be read without a panic" (cell: Text) { _ = read(cell) }

test "a word in a list isn't part of a number" {
  expect labels("1, 2, and 3") == "1 2 3"
  expect labels(each("101-3, except 102", "5, or 6")) == "unreadable"
  expect labels("bot. 5, bot. 7, ZM 2, a1") == "bot. 5 bot. 7 ZM 2 a1"
}

test "a suffix doesn't let a list fall" {
  expect labels(each("101a & 2", "101, 2a")) == "unreadable"
  expect labels("1-3, 2a") == "1 2 3 2a"
}

test "a list that may have gone back to its plain numbers is refused" {
  expect labels(each("100, 101/1-3, 102", "301, ZM 5, 302", "100, 101/1, 2")) == "unreadable"
  expect labels(each("201/1-3, 202-4", "201/1, 201", "ZM 5.1, 2, 5", "7/9/1, 8")) == "unreadable"
}

test "any other item without a prefix takes that of the item before" {
  expect labels("401/1, 2") == "401/1 401/2"
  expect labels("ZM 7, 9") == "ZM 7 ZM 9"
  expect labels("1887.5.3.1, 5") == "1887.5.3.1 1887.5.3.5"
  expect labels("4/1, 3-5") == "4/1 4/3 4/4 4/5"
  expect labels("1/1, 9/1, 2") == "1/1 9/1 9/2"
  expect labels("99999999999999999999/1, 2") == "99999999999999999999/1 99999999999999999999/2"
}

test "putting the plain numbers first settles a list" {
  expect labels("500, 502, 501/1") == "500 502 501/1"
  expect labels("100, 102, 101/1-2") == "100 102 101/1 101/2"
}
