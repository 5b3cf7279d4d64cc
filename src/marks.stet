// Finds the ditto marks among a cell's words, and decides whether it's clear what they repeat.
// A sign is a mark that has no letters, and `key` is the cell in the normalized form.
import unicode
import ./conventions { Conventions }
import ./transcript { ColumnKind }

pub type Sense =
  | word
  | mark
  | word_or_mark  // the `do` of Serra do Mar, which is a word if the cell has no marks
  | unclear_mark  // one with a comma after it, or several signs without spaces

// The sense of each word in a cell of text, words or places, or none if a mark is unclear. The cell
// has more than marks in it, and isn't illegible or a same-place note.
pub fn senses_of(
  words: [Str],
  key: Str,
  kind: ColumnKind,
  conventions: Conventions,
) -> List<Sense>? {
  // These two checks apply only to a column of words.
  if kind is :words {
    if has_mark_after_punctuation(words, conventions) { return none }  // — " —
    if has_unclosed_sign(key, conventions) { return none }             // Quercus "petraea
  }

  // These apply to every kind of column.
  if starts_with_joined_mark(key, conventions) { return none }  // "petraea
  senses = List.filled_by(words.size, index => sense_of(words, index, conventions))
  has_mark = senses.has(:mark)
  if senses.has(:unclear_mark) { return none }                              // do., N. slope
  if has_mark and senses.has(:word_or_mark) { return none }                 // " Serra do Mar
  if not has_mark and is_punctuated_mark(key, conventions) { return none }  // -do-

  // In text or a place, no mark at all can stand among words, as in `" N. slope`.
  if has_mark and kind is not :words { none } else { senses }
}

// In a column of places, a same-place note outranks all of those checks but this one.
pub fn allows_note(key: Str, conventions: Conventions) -> Bool {
  not starts_with_joined_mark(key, conventions)
}

fn sense_of(words: [Str], index: Size, conventions: Conventions) -> Sense {
  word = words[index]
  if not conventions.is_ditto(word) {
    bare = word.trim_suffix(",").trim_suffix(";")
    is_unclear = conventions.is_ditto(bare) or is_run_of_signs(word, conventions)
    return if is_unclear { :unclear_mark } else { :word }
  }

  // No name has the word ditto in it, or `do do`.
  may_be_word = 0 < index < words.size - 1
    and word.chars.all(c => unicode.is_letter(c))
    and not ["ditto", words[index - 1], words[index + 1]].any(
      other => unicode.equals_no_case(word, other)
    )
  if may_be_word { :word_or_mark } else { :mark }
}

fn is_run_of_signs(word: Str, conventions: Conventions) -> Bool {
  if starts_with_letter(word) { return false }
  var rest = copy word
  for sign in conventions.ditto_signs() { rest = rest.replace(sign, "") }
  rest.is_empty()
}

// A sign that's joined to the start of a word may be a ditto without its space. It opens a
// quotation instead if this finds an end for it. Any sign is an end, but the opening's own comes
// first, so that `""` closes just one `""`. The next two checks differ in where they look for it.
fn end_of_quotation(text: Str, opening: Str, signs: [Text]) -> Int? {
  if text.find_bytes(opening) is some(at) { return at + opening.size }
  signs.filter_map(sign => text.find_bytes(sign).map(at => at + sign.size)).min()
}

// Whether the cell begins with a sign and a letter, and has no end of a quotation anywhere after.
fn starts_with_joined_mark(key: Str, conventions: Conventions) -> Bool {
  if starts_with_letter(key) { return false }
  signs = conventions.ditto_signs()
  signs.any(sign => {
    key.strip_prefix(sign) is some(rest)
      and starts_with_letter(rest)
      and end_of_quotation(rest, sign, signs) is none
  })
}

// Whether any word begins with a sign whose quotation has no end further into a word. Among words,
// a sign that stands alone is a ditto, and one that begins a word opens another quotation.
fn has_unclosed_sign(key: Str, conventions: Conventions) -> Bool {
  var unclosed = List<Str>()
  for word in key.words() {
    if (unclosed.is_empty() and starts_with_letter(word)) or conventions.is_ditto(word) { continue }
    signs = conventions.ditto_signs()
    var rest = word
    while signs.filter(sign => rest.starts_with(sign)).max_by(sign => sign.size) is some(sign) {
      rest = rest[sign.size..]
    }

    if rest.size < word.size { unclosed.push(word[..word.size - rest.size]) }
    while unclosed.last() is some(opening) and end_of_quotation(rest, opening, signs) is some(end) {
      rest = rest[end..]
      _ = unclosed.pop()
    }
  }

  not unclosed.is_empty()
}

// In `— " —`, the mark would repeat the second word, though the dash may not stand for the first.
fn has_mark_after_punctuation(words: [Str], conventions: Conventions) -> Bool {
  for index in 1..words.size {
    before = words[index - 1]
    is_punctuation = trim_punctuation(before).is_empty() and not conventions.is_ditto(before)
    if is_punctuation and conventions.is_ditto(words[index]) { return true }
  }

  false
}

// Whether the cell is just one mark with punctuation around it, such as `-do-`, `(do.)` or `"?`.
fn is_punctuated_mark(key: Str, conventions: Conventions) -> Bool {
  // A mark may have punctuation of its own, so this can be just a part of one.
  core = trim_punctuation(key)
  core.size < key.size and conventions.ditto_marks.any(mark => {
    mark.size >= core.size
      and key.cut_text(mark) is (before, some(after))
      and trim_punctuation(before + after).is_empty()
  })
}

fn trim_punctuation(text: Str) -> Str {
  unicode.trim_where(
    text,
    c => c.is_space() or c is '-' | '–' | '—' | '(' | ')' | '[' | ']' | '.' | '?',
  )
}

pub fn starts_with_letter(text: Str) -> Bool {
  text.chars.first() is some(c) and unicode.is_letter(c)
}
