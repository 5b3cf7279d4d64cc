// Tries a proposed correction on a copy of a transcript, and lists the records that it would
// affect.
import printf
import unicode
import ./numbers { Run, Series }
import ./records { Entry, Expansion }
import ./sheet
import ./transcript { Register }

// New text for a whole line of the transcript, or for one of its cells.
pub data Correction { at: Int, column: Text?, text: Text }

pub data Unusable { message: Text }

fn unusable(message: Str) -> Unusable { Unusable { message } }

// `register` is what was read from `original`. The result has no answers, since they may not fit
// it.
pub fn apply(correction: Correction, original: Str, register: Register) -> Register {
  var lines = original.lines()
  if not (1 <= correction.at <= lines.size) { fail unusable("there's no line {correction.at}") }
  if correction.text.has('\n') or correction.text.trim().has('\r') {
    fail unusable("a correction can't have a line break")
  }

  if correction.column is some(name) {
    return with_cell(register, correction.at, name, correction.text)
  }

  lines[correction.at - 1] = correction.text
  corrected = transcript.read(lines.join("\n")) catch e {
    fail unusable("with the correction, line {e.mistakes[0].at}: {e.mistakes[0].message}")
  }

  if column_names(corrected) != column_names(register) {
    fail unusable("a correction can't rename or move the columns, or the column of numbers")
  }

  corrected
}

fn column_names(register: Register) -> List<(Text, Bool)> {
  register.columns.map(column => (column.name, column.kind is :number))
}

fn with_cell(take register: Register, at: Int, name: Str, text: Str) -> Register {
  index = transcript.find_column(register.columns, name)
    else fail unusable("there's no column called {name}")
  if text.has('|') { fail unusable("a cell can't have a | in it") }
  position = register.lines.find_where(line => line.at == at and line.cells[index] is not none)
    else fail unusable("line {at} has no cell for {name}")
  cell = unicode.trim(text)
  match register.refusal(register.lines[position], index, cell) {
    some(:changes_line) =>
      fail unusable("to begin a row with [x], [+] or @, correct the whole line")
    some(refusal) => fail unusable("with the correction, line {at}: {refusal.message}")
    none => register.lines[position].cells[index] = cell
  }

  register.readings = none
  register
}

// Gives `list` a line of text for each record whose row in the sheet would come, go or change.
pub fn each_affected<E>(before: Expansion, after: Expansion, list: fn(Str) fails E) {
  // It compares the entries of the same line, for every line that has one before or after.
  claim before compare(was, now, _, _) {
    any at: Int { was == entry_on(before, at) and now == entry_on(after, at) }
  }

  claim if succeeds {
    every entry in before.entries + after.entries {
      compare(before: entry_on(before, entry.at), after: entry_on(after, entry.at)) called
    }
  }

  pairs = pair_by_line(before.entries, after.entries)
  header = sheet.header_after_number(before)
  lines = pairs.keys().sorted()
  for done, at in lines {
    invariant every earlier in lines[..done] {
      compare(before: entry_on(before, earlier), after: entry_on(after, earlier)) called
    }

    (old_index, new_index) = pairs[at]
    old_entry = old_index.map(index => before.entries[index])
    new_entry = new_index.map(index => after.entries[index])
    compare(old_entry, new_entry, header, (label, effect) => {
      name = if label.is_empty() { "no number" } else { label }
      list(printf.replace_control_chars("{name} (line {at}): {effect}"))
    })
  }
}

spec fn entry_on(expansion: Expansion, at: Int) -> Entry? {
  expansion.entries[try position_of(expansion.entries, at)]
}

spec fn position_of(entries: [Entry], at: Int) -> Int? {
  entries.find_last_where(entry => entry.at == at)
}

// For each line that has an entry, where that is among those before and among those after.
fn pair_by_line(before: [Entry], after: [Entry]) -> Map<Int, (Size?, Size?)> {
  claim every entry in before + after { result.has(entry.at) }
  claim every at, pair in result {
    pair.0 == position_of(before, at) and pair.1 == position_of(after, at)
  }

  var pairs = Map<Int, (Size?, Size?)>()
  for index, entry in before {
    invariant every done in before[..index] { pairs.has(done.at) }
    invariant every at, pair in pairs {
      pair.0 == position_of(before[..index], at) and pair.1 is none
    }

    pairs[entry.at] = (index, none)
  }

  for index, entry in after {
    invariant every done in before { pairs.has(done.at) }
    invariant every done in after[..index] { pairs.has(done.at) }
    invariant every at, pair in pairs {
      pair.0 == position_of(before, at) and pair.1 == position_of(after[..index], at)
    }

    pairs.get_or_insert(entry.at, (none, none)).1 = index
  }

  pairs
}

// Which of an entry's records is meant.
type RecordId = unnumbered | numbered(series: Series, number: Int)

// The first cell of the record's row in the sheet, or none if the entry gives it no row.
spec fn label_of(entry: Entry?, record: RecordId) -> [u8]? {
  runs = (try entry).runs
  :numbered(series, number) = record else return if runs.size == 0 { "".bytes } else { none }
  run = try runs.first_where(run => run.has(series, number))
  series.prefix.bytes + zero_padded(number, run.width) + series.suffix.bytes
}

// Whether the record's row comes, goes or changes.
spec fn is_affected(record: RecordId, before: Entry?, after: Entry?, cells_differ: Bool) -> Bool {
  label_of(before, record) != label_of(after, record)
    or (cells_differ and label_of(before, record) is not none)
}

// Compares what one line gives before and after, and passes `list` each number with its effect.
fn compare<E>(take before: Entry?, take after: Entry?, header: [Text], list: fn(Str, Str) fails E) {
  spec cells_differ = (old before) is some(was)
    and (old after) is some(now)
    and sheet.cells_after_number(was) != sheet.cells_after_number(now)

  // It lists every record whose row would change, and no other.
  claim before report(record, _, _, _) { is_affected(record, old before, old after, cells_differ) }

  claim if succeeds {
    every record: RecordId {
      if is_affected(record, old before, old after, cells_differ) { report(record, _, _, _) called }
    }
  }

  var change: Text? = none
  if before is some(old_entry) and after is some(new_entry) {
    change = describe_change(old_entry, new_entry, header)

    // A new convention can make the same cell of numbers unreadable, so compare the runs too.
    if change is none and old_entry.runs == new_entry.runs { return }
  }

  var pass = Pass { before, after, change, side: :before }
  list_side(pass, list)
  pass.side = :after
  list_side(pass, list)
}

// What a line gives before and after, and which of the two is having its records listed.
data Pass { before: Entry?, after: Entry?, change: Text?, side: Side }
type Side = before | after

// A record that's on both sides is listed with those before.
spec fn is_due(record: RecordId, pass: Pass) -> Bool {
  is_affected(record, pass.before, pass.after, pass.change is not none)
    and (pass.side is :before) == (label_of(pass.before, record) is not none)
}

fn list_side<E>(pass: Pass, list: fn(Str, Str) fails E) {
  claim before report(record, _, _, _) { is_due(record, pass) }
  claim if succeeds {
    every record: RecordId {
      if is_due(record, pass) { report(record, _, _, _) called }
    }
  }

  entry = (if pass.side is :before { pass.before } else { pass.after }) else return
  if entry.runs.is_empty() { list_record(:unnumbered, pass, list) }

  for done, run in entry.runs {
    invariant every earlier in entry.runs[..done] {
      every number in earlier.first..earlier.last + 1 {
        if is_due(:numbered(earlier.series, number), pass) {
          report(RecordId.numbered(earlier.series, number), _, _, _) called
        }
      }
    }

    list_run(run, pass, list)
  }
}

fn list_run<E>(run: Run, pass: Pass, list: fn(Str, Str) fails E) {
  claim if succeeds {
    every number in run.first..run.last + 1 {
      if is_due(:numbered(run.series, number), pass) {
        report(RecordId.numbered(run.series, number), _, _, _) called
      }
    }
  }

  for number in run.first..run.last + 1 { list_record(:numbered(run.series, number), pass, list) }
}

fn list_record<E>(record: RecordId, pass: Pass, list: fn(Str, Str) fails E) {
  claim before report(listed, _, _, _) { listed == record and is_due(record, pass) }

  claim if succeeds and is_due(record, pass) { report(record, _, _, _) called }

  label = label_in(pass.before, record) else {
    if pass.side is :after and label_in(pass.after, record) is some(added) {
      report(record, added, "added", list)
    }

    return
  }

  if pass.side is :after { return }
  new_label = label_in(pass.after, record) else return report(record, label, "removed", list)
  if new_label != label {
    report(record, label, "now {new_label}; {pass.change else "same values"}", list)
  } else if pass.change is some(effect) {
    report(record, label, effect, list)
  }
}

// Every record is listed through this, so that the claims can name it.
fn report<E>(_record: RecordId, label: Str, effect: Str, list: fn(Str, Str) fails E) {
  list(label, effect)
}

// How the entry labels this record, or none if it doesn't cover it.
fn label_in(entry: Entry?, record: RecordId) -> Text? {
  claim (result is none) == (label_of(entry, record) is none)
  claim if result is some(label) and label_of(entry, record) is some(bytes) { label.bytes == bytes }

  runs = (try entry).runs
  :numbered(series, number) = record else return if runs.is_empty() { "" } else { none }
  run = try runs.first_where(run => run.first <= number <= run.last and run.series == series)
  run.label(number)
}

// Names the values that change. If none does, it names what changes in how they're traced.
fn describe_change(before: Entry, after: Entry, header: [Text]) -> Text? {
  claim (result is none) == (sheet.cells_after_number(before) == sheet.cells_after_number(after))

  old_cells = sheet.cells_after_number(before)
  new_cells = sheet.cells_after_number(after)
  if old_cells == new_cells { return none }

  changed = List.filled_by(header.size, i => i).filter(i => old_cells[i] != new_cells[i])
  changed_values = changed.filter(i => i < before.fields.size)
  shown = if changed_values.is_empty() { changed } else { changed_values }
  text =
    shown.map(i => "{header[i]}: {visible(old_cells[i])} -> {visible(new_cells[i])}").join("; ")
  if changed_values.is_empty() { "same values; {text}" } else { text }
}

fn visible(cell: Str) -> Str {
  if cell.is_empty() { "(empty)" } else { cell }
}
