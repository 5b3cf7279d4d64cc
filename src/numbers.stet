// Specimen numbers, and the ranges and lists of them that one entry can cover.
import unicode

// What stays the same along a run of numbers, such as the `1887.5.` of 1887.5.1-20.
pub data Series { prefix: Text = "", suffix: Text = "" }

// Consecutive numbers, including both ends. Each is padded with zeros to `width` digits.
pub data Run { series: Series, first: Size, last: Size, width: Size } where first <= last

pub spec fn Run.has(self, series: Series, number: Int) -> Bool {
  @series == series and @first <= number <= @last
}

pub fn Run.label(self, number: Int) -> Text {
  claim result == @series.prefix + zero_padded(number, @width) + @series.suffix

  "{@series.prefix}{number.zero_pad(@width)}{@series.suffix}"
}

const max_range_size = 1_000_000
const max_range_digits = "{max_range_size}".size

pub fn Run.is_too_long(self) -> Bool { @last - @first + 1 > max_range_size }

// However the end of a range that's too long is shortened, it has as many digits as the limit does.
pub fn may_have_long_range(cell: Str) -> Bool {
  start = cell.find_in(digits) else return false
  cell.bytes[cell.skip(start, digits)..].count(byte => byte.is_digit()) >= max_range_digits
}

// Reads a cell such as `101-5, 109 & 110a`, or returns none if its numbers aren't certain.
pub fn read(cell: Str) -> List<Run>? {
  // No number is in two runs.
  claim if result is some(runs) { are_rising(runs) }

  // There's a run for each item, and one without a prefix takes the prefix of the one before.
  claim if result is some(runs) {
    runs.size == items_of(cell).size and every i in 0..runs.size {
      read_run(unicode.trim(items_of(cell)[i])) is some(own) and is_continued(runs, i, own)
    }
  }

  // In a list that begins with a plain number, no item gains a prefix.
  claim if result is some(runs) and runs.first() is some(start) and start.series.prefix.size == 0 {
    every i in 0..runs.size { read_run(unicode.trim(items_of(cell)[i])) == runs[i] }
  }

  items = items_of(cell)
  var runs = List<Run>(), highest = Map<Series, Int>()
  for index, item in items {
    invariant runs.size == index
    invariant every done in runs { highest.get(done.series) is some(top) and done.last <= top }

    var run = try read_run(unicode.trim(item))
    if runs.last() is some(previous) {
      if run.series.prefix.is_empty() and not previous.series.prefix.is_empty() {
        if may_be_plain(run, previous.series.prefix, runs[0]) { return none }
        run.series.prefix = previous.series.prefix
      }

      if not can_follow(run, previous) { return none }
    }

    // Each series has to rise, so that a list can't name a number twice.
    if highest.get(run.series) is some(top) and run.first <= top { return none }
    highest[run.series] = run.last
    runs.push(run)
  }

  runs
}

// Whether an item without a prefix may be meant to have none, though the one before has this one.
// The 102 may in `101, ZM 5, 102` and in `101/1-3, 102`.
fn may_be_plain(run: Run, prefix: Str, first_run: Run) -> Bool {
  if first_run.series.prefix.is_empty() { return true }
  start = prefix.find_in(digits) else return false
  read_digits(prefix[start..prefix.skip(start, digits)]) is some(number) and run.first >= number
}

// `101a, 3` mustn't pass for 101a and 3, nor the word in `101-5, except 103` for a collection's
// code.
fn can_follow(run: Run, previous: Run) -> Bool {
  if run.series.prefix == previous.series.prefix { return run.first >= previous.first }
  (word, _) = unicode.split_prefix_where(run.series.prefix, c => unicode.is_lower(c))
  word.char_count() < 2 or previous.series.prefix.starts_with(word)
}

spec fn are_rising(runs: [Run]) -> Bool {
  every later in 0..runs.size {
    every earlier in 0..later {
      runs[earlier].series != runs[later].series or runs[earlier].last < runs[later].first
    }
  }
}

spec fn is_continued(runs: [Run], index: Int, own: Run) -> Bool {
  run = runs.get(index) else return false
  prefix = if own.series.prefix.size == 0 and index > 0 {
    runs[index - 1].series.prefix
  } else {
    own.series.prefix
  }

  run.first == own.first
    and run.last == own.last
    and run.width == own.width
    and run.series.prefix == prefix
    and run.series.suffix == own.series.suffix
}

// A comma with no space after it isn't a separator, since it may be the one in 1,204.
fn items_of(cell: Str) -> List<Text> {
  var joined = copy cell
  for separator in [", and ", "; and ", " and ", ", ", ";"] {
    joined = joined.replace(separator, "&")
  }

  joined.split('&').map(item => copy item)
}

fn with_plain_dashes(item: Str) -> Text {
  item.replace("–", "-").replace("—", "-").replace(" to ", "-")
}

// The end of a range is its last number, or the last digits of it, where the first number has more.
spec fn is_range(run: Run, start: Run, end: Run) -> Bool {
  unit = 10.power(end.width)
  run.series == start.series
    and run.first == start.first
    and run.width == start.width
    and if end.series.prefix.size == 0 and end.width < start.width {
      run.last == start.first / unit * unit + end.first
    } else {
      run.last == end.first
    }
}

fn read_run(item: Str) -> Run? {
  // A run is a single number, or goes from the number before a dash to the one after it.
  spec plain = with_plain_dashes(item)
  claim if result is some(run) {
    read_number(plain.trim()) == run or any dash in 0..plain.size {
      plain[dash] == '-'
        and read_number(plain[..dash].trim()) is some(start)
        and read_number(plain[dash + 1..].trim()) is some(end)
        and is_range(run, start, end)
    }
  }

  text = with_plain_dashes(item)

  // A dash before the first digit is part of the prefix, as in ZM-101.
  first_digit = try text.find_in(digits)
  dash = first_digit + text[first_digit..].find_or_end('-')
  start = try read_number(text[..dash].trim())
  if dash == text.size { return start }

  end = try read_number(text[dash + 1..].trim())
  if not start.series.suffix.is_empty() or not end.series.suffix.is_empty() { return none }
  if not end.series.prefix.is_empty() and end.series != start.series { return none }
  last = try if end.series.prefix.is_empty() { unabbreviated(start, end) } else { end.first }
  if last < start.first { return none }
  Run { ..start, last }
}

// The end of a range may leave off the leading digits that it shares with the start, as in 101-5.
fn unabbreviated(start: Run, end: Run) -> Size? {
  proved require zero_padded(start.first, start.width).size == start.width
  proved require zero_padded(end.first, end.width).size == end.width
  spec unit = 10.power(end.width)
  claim if result is some(last) {
    last == if end.width < start.width { start.first / unit * unit + end.first } else { end.first }
  }

  written = start.first.zero_pad(start.width)
  shared = written[..max(start.width - end.width, 0)]
  proof number_reads_back(start.first, start.width)
  proof number_reads_back(end.first, end.width)
  proof digits_join(shared, written[shared.size..])
  proof digits_are_bounded(written[shared.size..])
  prove if end.width < start.width { start.first / unit == value_of_digits(shared, 10) }

  read_digits("{shared}{end.first.zero_pad(end.width)}")
}

// Reads a single number, such as `101`, `ZM-0042`, `1887.5.3` or `17a`, as a run of one.
pub fn read_number(text: Str) -> Run? {
  // The number's label is just what was written, and its digits are all those before the suffix.
  claim if result is some(run) {
    run.first == run.last
      and zero_padded(run.first, run.width).size == run.width
      and text == run.series.prefix + zero_padded(run.first, run.width) + run.series.suffix
      and not (run.series.prefix.bytes.last() is some('0'..='9'))
      and every byte in run.series.suffix.bytes { byte is not '0'..='9' }
  }

  end = 1 + try text.bytes.find_last_where(byte => byte.is_digit())
  start = text.bytes[..end].find_last_where(byte => not byte.is_digit()).map(at => at + 1) else 0
  series = Series { prefix: text[..start], suffix: text[end..] }
  if not is_prefix(series.prefix) or not series.suffix.bytes.all(byte => byte.is_letter()) {
    return none
  }

  number = try read_digits(text[start..end])
  proof digits_print_back(text[start..end])
  Run { series, first: number, last: number, width: end - start }
}

pub const digits = ascii_set("0123456789")

fn read_digits(text: Str) -> Size? { Size.of(try text.parse_digits(10)) }

// A prefix is a collection's code, then any groups of digits that each end in `.`, `/` or `:`.
fn is_prefix(prefix: Str) -> Bool {
  groups_start = prefix.find_in(digits) else prefix.size
  code = prefix[..groups_start]
  if code.chars.first() is some(c) and not (unicode.is_letter(c) or c == '#') { return false }
  code.chars.all(c => unicode.is_letter(c) or c is '#' | ' ' | '.' | '-' | '/' | ':')
    and prefix[groups_start..].bytes.all(byte => byte is '0'..='9' | '.' | '/' | ':')
    and not prefix.contains("..")
}

proof fn digits_join(high: [u8], low: [u8]) {
  decreases low.size
  claim value_of_digits(high + low, 10)
    == value_of_digits(high, 10) * 10.power(low.size) + value_of_digits(low, 10)

  if low.size > 0 { digits_join(high, low[..low.size - 1]) }
}

proof fn digits_are_bounded(text: [u8]) {
  require every byte in text { '0' <= byte <= '9' }
  decreases text.size
  claim value_of_digits(text, 10) < 10.power(text.size)

  if text.size > 0 { digits_are_bounded(text[..text.size - 1]) }
}

proof fn digits_print_back(text: [u8]) {
  require text.size > 0, every byte in text { '0' <= byte <= '9' }
  decreases text.size
  claim zero_padded(value_of_digits(text, 10), text.size) == text

  if text.size > 1 and text[0] == '0' {
    digits_print_back(text[1..])
    digits_join(text[..1], text[1..])
  }
}

// No two numbers of a run have the same label.
pub proof fn labels_differ(run: Run, a: Size, b: Size) {
  claim if run.label(a) == run.label(b) { a == b }
}
