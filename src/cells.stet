// What a cell says by itself, before any other line is consulted.
import unicode
import ./conventions { Conventions, normalized }
import ./date_tokens { DateCell }
import ./doubts { Reason }
import ./marks { starts_with_letter }
import ./numbers { Run, Series }
import ./transcript { ColumnKind }

// Text has a piece for each word in a column of words, where none stands for a ditto mark. In other
// columns it's all one piece.
pub type Cell =
  | blank
  | doubtful(Reason)
  | ditto
  | ditto_words(count: Size)  // several marks alone, in a column of words
  | same_place
  | same_place_as(series: Series, number: Int)
  | text(pieces: List<Text?>)
  | date(DateCell)

// Whether it has a ditto mark or is a plain same-place note, either of which means the cell above.
pub fn Cell.points_up(self) -> Bool {
  match self {
    :ditto | :ditto_words(_) | :same_place => true
    :text(pieces) => pieces.has(none)
    :date(date) => date.tokens.has(:ditto)
    :blank | :doubtful(_) | :same_place_as(_, _) => false
  }
}

pub fn read(written: Str, kind: ColumnKind, conventions: Conventions) -> Cell {
  // An empty cell is blank whatever the register declares, and no other cell is.
  claim (result is :blank) == written.is_empty()

  // A cell with an illegible mark is unknown, except that a date may keep its legible parts.
  claim if not written.is_empty() and conventions.marks_illegible(normalized(written)) {
    result is :doubtful(:illegible)
      or (kind is :date and result is :date(date) and date.has_illegible())
      or (kind is :date
        and date_tokens.has_empty_part(normalized(written), conventions)
        and result is :doubtful(:not_a_date))
  }

  claim if result is :date(date) { date == date_tokens.scan(normalized(written), conventions) }

  if written.is_empty() { return :blank }
  key = normalized(written)
  is_illegible = conventions.has_illegible(key)
  if not is_illegible and key.words().all(word => conventions.is_ditto(word)) {
    count = key.words().count()
    return if kind is :words and count > 1 { :ditto_words(count) } else { :ditto }
  }

  if kind is :date {
    date = date_tokens.scan(key, conventions) catch reason { return :doubtful(reason) }
    return :date(date)
  }

  if is_illegible { return :doubtful(:illegible) }
  if kind is :place
      and read_note(written, key, conventions) is some(note)
      and marks.allows_note(key, conventions) {
    return note
  }

  read_text(written, key, kind, conventions)
}

// Reads `same place` or `same place as no. 102`, or returns none if the cell has no such note.
fn read_note(written: Str, key: Str, conventions: Conventions) -> Cell? {
  // This spares most places the tests below.
  if not conventions.same_place_notes.any(note => key.starts_with(note.trim_suffix("."))) {
    return none
  }

  if conventions.same_place_notes.any(note => key.trim_suffix(".") == note.trim_suffix(".")) {
    return :same_place
  }

  note = try conventions.same_place_notes
    .filter(
      note => starts_with_words(key, note) or starts_with_words(key, "{note.trim_suffix(".")} as")
    )
    .max_by(note => note.size)
  words = unicode.words(written)
  reference = named_specimen(words[note.words().count()..]) else return :doubtful(:unclear_note)
  :same_place_as(reference.series, reference.first)
}

fn starts_with_words(text: Str, start: Str) -> Bool {
  rest = text.strip_prefix(start) else return false
  not starts_with_letter(rest)
}

fn named_specimen(words: [Str]) -> Run? {
  if words.is_empty() or normalized(words[0]) != "as" { return none }
  has_label = words.get(1) is some(word) and normalized(word) is "no" | "no."
  numbers.read_number(words[if has_label { 2 } else { 1 }..].join(" "))
}

// `key` is the cell in the normalized form.
fn read_text(written: Str, key: Str, kind: ColumnKind, conventions: Conventions) -> Cell {
  words = unicode.words(written)
  senses = marks.senses_of(words, key, kind, conventions) else return :doubtful(:partial_ditto)
  if kind is not :words { return :text([written]) }
  :text(List.filled_by(words.size, index => {
    if senses[index] is :mark { none } else { some(copy words[index]) }
  }))
}

// Reads a cell in the column of numbers, which has no runs unless it's plainly written out.
pub fn read_numbers(written: Str, conventions: Conventions) -> List<Run> {
  claim if conventions.marks_illegible(normalized(written)) { result.is_empty() }
  claim result.is_empty() or numbers.read(written) == result

  starts_with_ditto = unicode.words(written).first() is some(word) and conventions.is_ditto(word)
  if starts_with_ditto or conventions.has_illegible(normalized(written)) { return [] }
  runs = numbers.read(written) else return []
  if runs.any(run => is_ditto_prefix(run.series.prefix, conventions)) { return [] }
  runs
}

// A mark in letters would otherwise pass for a collection's code, as in `do.5` or `1, Do. 5`.
fn is_ditto_prefix(prefix: Str, conventions: Conventions) -> Bool {
  (letters, rest) = unicode.split_prefix_where(prefix, c => unicode.is_letter(c))
  if rest.starts_with(".") { return conventions.is_ditto("{letters}.") }
  rest.starts_with(" ") and conventions.is_ditto(letters)
}

pub fn has_long_range(written: Str, conventions: Conventions) -> Bool {
  // The first test spares most cells from being read twice.
  numbers.may_have_long_range(written)
    and read_numbers(written, conventions).any(run => run.is_too_long())
}
