import ./helpers { labels_of }

fn expanded(cell: Str) -> Text { labels_of(read(cell) else return "unreadable").join(" ") }

test "a range can be written in several ways" {
  expect expanded(each("109-111", "109–111", "109 — 111", "109 to 111", "109-11")) == "109 110 111"
  expect expanded("101-3") == "101 102 103"
  expect expanded("99-101") == "99 100 101"
  expect expanded("7-7") == "7"
}

test "prefixes, suffixes and leading zeros are kept" {
  expect expanded(each("ZM-0099-100", "ZM-0099 - ZM-0100")) == "ZM-0099 ZM-0100"
  expect expanded("1887.5.3.9-10") == "1887.5.3.9 1887.5.3.10"
  expect expanded("Ö12-13") == "Ö12 Ö13"
  expect expanded("17a") == "17a"
}

test "a list can mix numbers and ranges" {
  expect expanded("1, 3-4; 6 & 7a and 7b") == "1 3 4 6 7a 7b"
  expect expanded("B.8, 10-11, C.1") == "B.8 B.10 B.11 C.1"
}

test "numbers that aren't certain are refused" {
  expect expanded(each("", "\"", "1[?]2", "12?", "-5", "5-", "1 2", "1..5", "1,204", "1, "))
    == "unreadable"
  expect expanded(each("105-101", "198-02", "1-2-3", "A1-B3", "1a-c", "1a-3a")) == "unreadable"
  expect expanded(each("1-3, 2", "101, 3", "A1, B1, A1", "99999999999999999999")) == "unreadable"
}

test "a range reads back as its two ends" (first: u32, extra: u16) {
  last = Int(first) + extra
  runs = read("{first}-{last}") else []
  expect runs.map(run => "{run.first} {run.last}") == ["{first} {last}"]
}

test "a range that's abbreviated, padded or prefixed gives each of its numbers" (
  first: u32,
  extra: u8,
  kept: u8,
) {
  last = Int(first) + extra
  prefix = each("", "ZM-", "1887.5.")
  start = Int(first).zero_pad(11)
  end = last.zero_pad(11)
  shared = min(start.common_prefix(end).size, Int(kept) % 11)
  found = expanded("{prefix}{start}{each("-", " to ", "–")}{end[shared..]}")
  expect found
    == List.filled_by(Int(extra) + 1, i => prefix + (Int(first) + i).zero_pad(11)).join(" ")
}

test "any cell can be read without a panic" (cell: Text) { _ = read(cell) }

test "a word in a list isn't part of a number" {
  expect expanded("1, 2, and 3") == "1 2 3"
  expect expanded(each("101-3, except 102", "5, or 6")) == "unreadable"
  expect expanded("bot. 5, bot. 7, ZM 2, a1") == "bot. 5 bot. 7 ZM 2 a1"
}

test "a suffix doesn't let a list fall" {
  expect expanded(each("101a & 2", "101, 2a")) == "unreadable"
  expect expanded("1-3, 2a") == "1 2 3 2a"
}

test "a list that may have gone back to its plain numbers is refused" {
  expect expanded(each("100, 101/1-3, 102", "301, ZM 5, 302", "100, 101/1, 2")) == "unreadable"
  expect expanded(each("201/1-3, 202-4", "201/1, 201", "ZM 5.1, 2, 5", "7/9/1, 8")) == "unreadable"
}

test "an item that can't be a plain number takes the prefix of the item before" {
  expect expanded("401/1, 2") == "401/1 401/2"
  expect expanded("ZM 7, 9") == "ZM 7 ZM 9"
  expect expanded("1887.5.3.1, 5") == "1887.5.3.1 1887.5.3.5"
  expect expanded("4/1, 3-5") == "4/1 4/3 4/4 4/5"
  expect expanded("1/1, 9/1, 2") == "1/1 9/1 9/2"
  expect expanded("99999999999999999999/1, 2") == "99999999999999999999/1 99999999999999999999/2"
}

test "putting the plain numbers first settles a list" {
  expect expanded("500, 502, 501/1") == "500 502 501/1"
  expect expanded("100, 102, 101/1-2") == "100 102 101/1 101/2"
}
