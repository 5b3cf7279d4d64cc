// Splits a date's cell into numbers, months and marks. written_dates.stet decides what they mean.
import time
import ./conventions { Conventions }
import ./doubts { Reason }

pub type TwoDigits = Int where 0 <= it <= 99

// What the legible rest of a word shows it to be.
pub type Smudge =
  | anything     // [?]
  | letters      // Ma[?]
  | figures      // 1[?]
  | day_or_year  // 18[?]
  | year         // 188[?]

pub type Token =
  | one_digit(TwoDigits)
  | two_digits(TwoDigits)
  | ordinal(TwoDigits)  // 3rd
  | month_name(TwoDigits)
  | roman(TwoDigits)
  | short_year(TwoDigits)  // '87
  | full_year(Int)
  | ditto
  | month_ditto  // a mark that written_dates.stet has found to stand for a month in letters
  | illegible(Smudge)

// A date's words and numbers. Which of them is the month may depend on the date above.
pub data DateCell { tokens: List<Token>, has_comma: Bool }

pub fn DateCell.has_illegible(self) -> Bool { @tokens.any(token => token is :illegible(_)) }

// As in `" 6`, `" 13 1888` or `do. 6th`.
pub spec fn DateCell.is_mark_then_day(self) -> Bool {
  @tokens is [:ditto, :one_digit(_) | :two_digits(_) | :ordinal(_), ..]
}

// As in `5 "`, whose number could be a day or a month.
pub spec fn DateCell.is_day_or_month_then_mark(self) -> Bool {
  @tokens is [:one_digit(1..=12) | :two_digits(1..=12), :ditto]
}

// The last number of `" 14`, `" June 14` or `" " 14`, if it can be a day.
pub spec fn DateCell.last_day_after_mark(self) -> Int? {
  match @tokens {
    [:ditto, last] | [:ditto, _, last] => match last {
      :one_digit(day) | :two_digits(day) | :ordinal(day) if 1 <= day <= 31 => day
      else => none
    }
    else => none
  }
}

// Whether its last number could be a day, and nothing before that shows it to be a year.
pub spec fn DateCell.may_end_in_day(self, is_month_known_above: Bool) -> Bool {
  match @tokens {
    [:ditto | :illegible(_), last] => is_possible_day(last)
    [:ditto, _, last] => is_possible_day(last) and not is_month_known_above
    else => false
  }
}

spec fn is_possible_day(token: Token) -> Bool {
  token is :one_digit(1..=31) | :two_digits(1..=31) | :ordinal(1..=31)
}

// As in `May 1887`, `5/87`, `1887-05` or `May '02`.
pub spec fn DateCell.is_month_and_year(self) -> Bool {
  @tokens is [_, :full_year(_) | :short_year(_)] | [:full_year(_), _]
    or (@tokens is [_, :two_digits(digits)] and digits > 31)
}

// `text` is in the normalized form. Fails with the reason that the date is unknown.
pub fn scan(text: Str, conventions: Conventions) -> DateCell {
  claim if has_empty_part(text, conventions) { fails :not_a_date }
  claim if conventions.marks_illegible(text) and not has_empty_part(text, conventions) {
    fails :illegible or (succeeds and result.has_illegible())
  }

  // Each number and month is a whole word of the cell, or a part of one between separators.
  claim if succeeds and not conventions.marks_illegible(text) {
    every token in result.tokens { is_written_in(text, token) }
  }

  claim if succeeds {
    every token in result.tokens {
      is_written_in(with_illegible_signs(text, conventions), token)
    }
  }

  if has_empty_part(text, conventions) { fail Reason.not_a_date }
  marked = with_illegible_signs(text, conventions)
  is_illegible = conventions.has_illegible(text)
  cell = tokens_of(marked, conventions)
    else fail if is_illegible or marked.contains(illegible_sign) {
      Reason.illegible
    } else {
      Reason.not_a_date
    }

  // Whatever the register declares as a ditto mark, it mustn't swallow an illegible one.
  if is_illegible and not cell.has_illegible() { fail Reason.illegible }
  cell
}

fn with_illegible_signs(text: Str, conventions: Conventions) -> Text {
  claim if not conventions.marks_illegible(text) { result == text }

  var marked = copy text
  for mark in conventions.illegible_marks { marked = marked.replace(mark, illegible_sign) }

  marked
}

// As in `4/ /1887` or `/7/`, whose other parts would take the empty one's place. `text` is in the
// normalized form.
pub fn has_empty_part(text: Str, conventions: Conventions) -> Bool {
  // The first test spares most dates the search for their marks.
  has_stray_separator(text) and has_stray_separator(without_marks(text, conventions))
}

fn has_stray_separator(text: Str) -> Bool {
  joined = text.replace(" ", "")
  joined.chars.first() is some('/' | '.' | '-' | '–' | '—')
    or joined.contains("//")
    or joined.contains("..")
}

// The text without the signs that belong to its marks, such as the first stop of `do..1887`.
fn without_marks(text: Str, conventions: Conventions) -> Text {
  var bare = ""
  for word in with_illegible_signs(text, conventions).words() {
    if conventions.is_ditto(word) {
      bare.add("_")
      continue
    }

    var rest = word
    while rest.find_in(separators) is some(at) {
      is_mark = conventions.is_ditto(rest[..at]) and conventions.is_ditto(rest[..at + 1])
      bare.add(if is_mark { "_" } else { rest[..at + 1] })
      rest = rest[at + 1..]
    }

    bare.add(rest)
  }

  bare
}

const illegible_sign = "\u{fffd}"
const separators = ascii_set("./,-")

spec fn is_written_in(text: Str, token: Token) -> Bool {
  token is :ditto or any word in text.words() {
    any piece in word.split_in(separators) { spells(piece, token) }
  }
}

spec fn spells(piece: [u8], token: Token) -> Bool {
  match token {
    :one_digit(number) => piece.size == 1 and piece.parse_digits(10) == number
    :two_digits(number) => piece.size == 2 and piece.parse_digits(10) == number
    :full_year(number) => piece.size == 4 and piece.parse_digits(10) == number
    :ordinal(number) => piece.size > 2 and piece[..piece.size - 2].parse_digits(10) == number
    :short_year(number) => piece.size > 2 and piece[piece.size - 2..].parse_digits(10) == number
    :month_name(month) => 1 <= month <= 12
      and piece.size >= 3
      and time.month_names[month - 1].lower_ascii().starts_with(piece)
    :roman(month) => 1 <= month <= 12 and roman_months[month - 1] == piece
    :ditto | :illegible(_) => true
    :month_ditto => false
  }
}

fn tokens_of(text: Str, conventions: Conventions) -> DateCell? {
  claim if result is some(cell) {
    every token in cell.tokens { is_written_in(text, token) }
  }

  var tokens = List<Token>(), has_comma = false
  for word in text.words() {
    if conventions.is_ditto(word) {
      tokens.push(:ditto)
      continue
    }

    if word.contains("-") and not is_hyphenated_date(text) { return none }
    if word.contains(",") { has_comma = true }
    for piece in word.split_in(separators) {
      if piece is not "" | "of" { tokens.push(try token_of(piece, conventions)) }
    }
  }

  DateCell { tokens, has_comma }
}

// Tells 3-5-1887 and 1887-05 from a span of days, such as `May 10-12`, `10-12` or `10--12`.
fn is_hyphenated_date(text: Str) -> Bool {
  pieces = text.split('-').list()
  text.find_in(ascii_set(" ./,")) is none
    and not text.trim_chars("-").contains("--")
    and (pieces.size == 3 or pieces.any(piece => piece.size == 4 and piece.to_int() is not none))
}

const roman_months: [Str; 12] = [
  "i", "ii", "iii", "iv", "v", "vi", "vii", "viii", "ix", "x", "xi", "xii",
]

const ordinal_endings: [Str; 4] = ["st", "nd", "rd", "th"]

fn token_of(piece: Str, conventions: Conventions) -> Token? {
  claim if result is some(token) { spells(piece, token) }

  if piece.contains(illegible_sign) { return :illegible(smudge_of(piece)) }
  if conventions.is_ditto(piece) { return :ditto }
  if roman_months.find(piece) is some(index) { return :roman(index + 1) }
  month = time.month_names.find_where(name => name.lower_ascii().starts_with(piece))
  if piece.size >= 3 and month is some(index) { return :month_name(index + 1) }
  if (piece.strip_prefix("'") else piece.strip_prefix("’")) is some(digits) {
    return if digits.size == 2 { :short_year(try small_number(digits)) } else { none }
  }

  for ending in ordinal_endings {
    if piece.strip_suffix(ending) is some(digits) {
      return :ordinal(try TwoDigits.of(try small_number(digits)))
    }
  }

  number = try small_number(piece)
  match piece.size {
    1 => :one_digit(number)
    2 => :two_digits(number)
    4 if number >= 1000 => :full_year(number)
    else => none
  }
}

fn smudge_of(piece: Str) -> Smudge {
  legible = piece.replace(illegible_sign, "")
  has_letters = legible.bytes.any(byte => byte.is_letter())
  match legible.bytes.count(byte => byte.is_digit()) {
    0 if has_letters and not ordinal_endings.any(ending => ending.ends_with(legible)) => :letters
    0 => :anything
    1 => :figures
    // No register is old enough for `12[?]` to be a year.
    2 if small_number(piece.first_bytes(2)) is some(start) and start is not 16..=20 => :figures
    2 => :day_or_year
    else => :year
  }
}

fn small_number(digits: Str) -> Int? { Int(try u16.of(try digits.parse_digits(10))) }
