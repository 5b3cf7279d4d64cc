// What a cell says by itself, before any other line is consulted.
import unicode
import ./conventions { Conventions, normalized }
import ./date_tokens { DateCell }
import ./doubts { Reason }
import ./numbers { Run, Series }
import ./transcript { ColumnKind }

// Text has a piece for each word in a column of words, where none stands for a ditto mark. In other
// columns it's all one piece.
pub type Cell =
  | blank
  | doubtful(Reason)
  | ditto
  | ditto_words(count: Size)  // several marks alone, in a column of words
  | same_place
  | same_place_as(series: Series, number: Int)
  | text(pieces: List<Text?>)
  | date(DateCell)

// Whether it has a ditto mark or is a plain same-place note, either of which means the cell above.
pub fn Cell.points_up(self) -> Bool {
  match self {
    :ditto | :ditto_words(_) | :same_place => true
    :text(pieces) => pieces.has(none)
    :date(date) => date.tokens.has(:ditto)
    :blank | :doubtful(_) | :same_place_as(_, _) => false
  }
}

pub fn read(written: Str, kind: ColumnKind, conventions: Conventions) -> Cell {
  // An empty cell is blank whatever the register declares, and no other cell is.
  claim (result is :blank) == written.is_empty()

  // A cell with an illegible mark is unknown, except that a date may keep its legible parts.
  claim if not written.is_empty() and conventions.marks_illegible(normalized(written)) {
    result is :doubtful(:illegible)
      or (kind is :date and result is :date(date) and date.has_illegible())
      or (kind is :date
        and date_tokens.has_empty_part(normalized(written), conventions)
        and result is :doubtful(:not_a_date))
  }

  claim if result is :date(date) { date == date_tokens.scan(normalized(written), conventions) }

  if written.is_empty() { return :blank }
  key = normalized(written)
  is_illegible = conventions.has_illegible(key)
  if not is_illegible and key.words().all(word => conventions.is_ditto(word)) {
    count = key.words().count()
    return if kind is :words and count > 1 { :ditto_words(count) } else { :ditto }
  }

  if kind is :date {
    date = date_tokens.scan(key, conventions) catch reason { return :doubtful(reason) }
    return :date(date)
  }

  if is_illegible { return :doubtful(:illegible) }
  if starts_with_joined_mark(key, conventions) { return :doubtful(:partial_ditto) }
  if kind is :place and read_note(written, conventions) is some(note) { return note }
  read_text(written, key, kind, conventions)
}

// Reads a cell in the column of numbers, which has no runs unless it's plainly written out.
pub fn read_numbers(written: Str, conventions: Conventions) -> List<Run> {
  claim if conventions.marks_illegible(normalized(written)) { result.is_empty() }
  claim result.is_empty() or numbers.read(written) == result

  starts_with_ditto = unicode.words(written).first() is some(word) and conventions.is_ditto(word)
  if starts_with_ditto or conventions.has_illegible(normalized(written)) { return [] }
  runs = numbers.read(written) else return []
  if runs.any(run => is_ditto_prefix(run.series.prefix, conventions)) { return [] }
  runs
}

pub fn has_long_range(written: Str, conventions: Conventions) -> Bool {
  // Such a range has at least seven digits after its start, which spares most cells a second
  // reading.
  start = written.find_in(numbers.digits) else return false
  rest = written.bytes[written.skip(start, numbers.digits)..]
  rest.count(byte => byte.is_digit()) >= 7
    and read_numbers(written, conventions).any(run => run.last - run.first + 1 > 1_000_000)
}

// A mark in letters would otherwise pass for a collection's code, as in `do.5` or `1, Do. 5`.
fn is_ditto_prefix(prefix: Str, conventions: Conventions) -> Bool {
  (letters, rest) = unicode.split_prefix_where(prefix, c => unicode.is_letter(c))
  if rest.starts_with(".") { return conventions.is_ditto("{letters}.") }
  rest.starts_with(" ") and conventions.is_ditto(letters)
}

// Whether the cell is like `"petraea`, which may be a ditto without its space or an open quotation.
fn starts_with_joined_mark(key: Str, conventions: Conventions) -> Bool {
  if starts_with_letter(key) { return false }
  signs = conventions.ditto_signs()
  signs.any(sign => {
    key.strip_prefix(sign) is some(rest)
      and starts_with_letter(rest)
      and not signs.any(other => rest.contains(other))
  })
}

fn starts_with_letter(text: Str) -> Bool { text.chars.first() is some(c) and unicode.is_letter(c) }

// Reads `same place` or `same place as no. 102`, or returns none if the cell has no such note.
fn read_note(written: Str, conventions: Conventions) -> Cell? {
  words = unicode.words(written)
  key = normalized(written)
  if conventions.same_place_notes.any(note => key.trim_suffix(".") == note.trim_suffix(".")) {
    return :same_place
  }

  note = try conventions.same_place_notes
    .filter(
      note => starts_with_words(key, note) or starts_with_words(key, "{note.trim_suffix(".")} as")
    )
    .max_by(note => note.size)
  reference = named_specimen(words[note.words().count()..]) else return :doubtful(:unclear_note)
  :same_place_as(reference.series, reference.first)
}

fn starts_with_words(text: Str, start: Str) -> Bool {
  rest = text.strip_prefix(start) else return false
  not starts_with_letter(rest)
}

fn named_specimen(words: [Str]) -> Run? {
  if words.is_empty() or normalized(words[0]) != "as" { return none }
  has_label = words.get(1) is some(word) and normalized(word) is "no" | "no."
  numbers.read_number(words[if has_label { 2 } else { 1 }..].join(" "))
}

// `key` is the cell in the normalized form.
fn read_text(written: Str, key: Str, kind: ColumnKind, conventions: Conventions) -> Cell {
  words = unicode.words(written)
  if kind is :words
      and (has_mark_after_punctuation(words, conventions) or has_unclosed_sign(key, conventions)) {
    return :doubtful(:partial_ditto)
  }

  senses = List.filled_by(words.size, index => sense_of(words, index, conventions))
  if senses.all(sense => sense is :word | :word_or_mark) {
    if is_punctuated_mark(key, conventions) { return :doubtful(:partial_ditto) }
    return :text(if kind is :words { words.map(word => some(copy word)) } else { [written] })
  }

  is_clear = senses.all(sense => sense is :word | :mark)
  if kind is not :words or not is_clear { return :doubtful(:partial_ditto) }
  :text(words.map(word => if conventions.is_ditto(word) { none } else { some(copy word) }))
}

// In `— " —`, the mark would repeat the second word, though the dash may not stand for the first.
fn has_mark_after_punctuation(words: [Str], conventions: Conventions) -> Bool {
  for index in 1..words.size {
    before = words[index - 1]
    is_punctuation = trim_punctuation(before).is_empty() and not conventions.is_ditto(before)
    if is_punctuation and conventions.is_ditto(words[index]) { return true }
  }

  false
}

// Whether a word is like the last of `Quercus "petraea`, with a sign that opens no quotation. A
// sign further into a word closes one, and a mark that stands alone doesn't.
fn has_unclosed_sign(key: Str, conventions: Conventions) -> Bool {
  var unclosed = List<Str>()
  for word in key.words() {
    if (unclosed.is_empty() and starts_with_letter(word)) or conventions.is_ditto(word) { continue }
    signs = conventions.ditto_signs()
    var rest = word
    while signs.filter(sign => rest.starts_with(sign)).max_by(sign => sign.size) is some(sign) {
      rest = rest[sign.size..]
    }

    if rest.size < word.size { unclosed.push(word[..word.size - rest.size]) }
    while unclosed.last() is some(opening) and end_of_quotation(rest, opening, signs) is some(end) {
      rest = rest[end..]
      _ = unclosed.pop()
    }
  }

  not unclosed.is_empty()
}

// Any sign can close a quotation, but its own comes first, so that `""` closes just one `""`.
fn end_of_quotation(text: Str, opening: Str, signs: [Text]) -> Int? {
  if text.find_bytes(opening) is some(at) { return at + opening.size }
  signs.filter_map(sign => text.find_bytes(sign).map(at => at + sign.size)).min()
}

// Whether the cell is just one mark with punctuation around it, such as `-do-`, `(do.)` or `"?`.
fn is_punctuated_mark(key: Str, conventions: Conventions) -> Bool {
  // A mark may have punctuation of its own, so this can be just a part of one.
  core = trim_punctuation(key)
  core.size < key.size and conventions.ditto_marks.any(mark => {
    mark.size >= core.size
      and key.cut_text(mark) is (before, some(after))
      and trim_punctuation(before + after).is_empty()
  })
}

fn trim_punctuation(text: Str) -> Str {
  unicode.trim_where(
    text,
    c => c.is_space() or c is '-' | '–' | '—' | '(' | ')' | '[' | ']' | '.' | '?',
  )
}

type Sense =
  | word
  | mark
  | word_or_mark  // the `do` of Serra do Mar, which is a word if the cell has no marks
  | unclear_mark  // one with a comma after it, or several signs without spaces

fn sense_of(words: [Str], index: Size, conventions: Conventions) -> Sense {
  word = words[index]
  if not conventions.is_ditto(word) {
    bare = word.trim_suffix(",").trim_suffix(";")
    is_unclear = conventions.is_ditto(bare) or is_run_of_signs(word, conventions)
    return if is_unclear { :unclear_mark } else { :word }
  }

  // No name has the word ditto in it, or `do do`.
  may_be_word = 0 < index < words.size - 1
    and word.chars.all(c => unicode.is_letter(c))
    and not ["ditto", words[index - 1], words[index + 1]].any(
      other => unicode.equals_no_case(word, other)
    )
  if may_be_word { :word_or_mark } else { :mark }
}

fn is_run_of_signs(word: Str, conventions: Conventions) -> Bool {
  if starts_with_letter(word) { return false }
  var rest = copy word
  for sign in conventions.ditto_signs() { rest = rest.replace(sign, "") }
  rest.is_empty()
}
