// Specimen numbers, and the ranges and lists of them that one entry can cover.
import unicode

// What stays the same along a run of numbers, such as the `1887.5.` of 1887.5.1-20.
pub data Series { prefix: Text = "", suffix: Text = "" }

// Consecutive numbers, including both ends. Each is padded with zeros to `width` digits.
pub data Run { series: Series, first: Size, last: Size, width: Size } where first <= last

pub spec fn Run.has(self, series: Series, number: Int) -> Bool {
  @series == series and @first <= number <= @last
}

pub fn Run.label(self, number: Int) -> Text {
  "{@series.prefix}{number.zero_pad(@width)}{@series.suffix}"
}

// Reads a cell such as `101-5, 109 & 110a`, or returns none if its numbers aren't certain.
pub fn read(cell: Str) -> List<Run>? {
  // A comma with no space after it isn't a separator, since it may be the one in 1,204.
  items = cell.replace(", ", "&").replace(";", "&").replace(" and ", "&")
  var runs = List<Run>(), highest = Map<Series, Int>()
  for item in items.split('&') {
    var run = try read_run(unicode.trim(item))
    if run.series.prefix.is_empty() and runs.last() is some(previous) {
      run.series.prefix = previous.series.prefix
    }

    // A list has to rise, so that it can't name a number twice, or pass off `101, 3` as 101 and 3.
    if highest.get(run.series) is some(top) and run.first <= top { return none }
    highest[run.series] = run.last
    runs.push(run)
  }

  runs
}

fn read_run(item: Str) -> Run? {
  text = item.replace("–", "-").replace("—", "-").replace(" to ", "-")

  // A dash before the first digit is part of the prefix, as in ZM-101.
  first_digit = try text.find_in(digits)
  dash = first_digit + text[first_digit..].find_or_end('-')
  start = try read_number(text[..dash].trim())
  if dash == text.size { return start }

  end = try read_number(text[dash + 1..].trim())
  if not start.series.suffix.is_empty() or not end.series.suffix.is_empty() { return none }
  if not end.series.prefix.is_empty() and end.series != start.series { return none }
  last = try if end.series.prefix.is_empty() { unabbreviated(start, end) } else { end.first }
  if last < start.first { return none }
  Run { ..start, last }
}

// The end of a range may leave off the leading digits that it shares with the start, as in 101-5.
fn unabbreviated(start: Run, end: Run) -> Size? {
  written = start.first.zero_pad(start.width)
  shared = written[..max(start.width - end.width, 0)]
  read_digits("{shared}{end.first.zero_pad(end.width)}")
}

// Reads a single number, such as `101`, `ZM-0042`, `1887.5.3` or `17a`, as a run of one.
pub fn read_number(text: Str) -> Run? {
  end = 1 + try text.bytes.find_last_where(byte => byte.is_digit())
  start = text.bytes[..end].find_last_where(byte => not byte.is_digit()).map(at => at + 1) else 0
  series = Series { prefix: text[..start], suffix: text[end..] }
  if not is_prefix(series.prefix) or not series.suffix.bytes.all(byte => byte.is_letter()) {
    return none
  }

  number = try read_digits(text[start..end])
  Run { series, first: number, last: number, width: end - start }
}

const digits = ascii_set("0123456789")

fn read_digits(text: Str) -> Size? { Size.of(try text.parse_digits(10)) }

// A prefix is a collection's code, then any groups of digits that each end in `.`, `/` or `:`.
fn is_prefix(prefix: Str) -> Bool {
  groups_start = prefix.find_in(digits) else prefix.size
  code = prefix[..groups_start]
  if code.chars.first() is some(c) and not (unicode.is_letter(c) or c == '#') { return false }
  code.chars.all(c => unicode.is_letter(c) or c is '#' | ' ' | '.' | '-' | '/' | ':')
    and prefix[groups_start..].bytes.all(byte => byte is '0'..='9' | '.' | '/' | ':')
    and not prefix.contains("..")
}
