// Tries a proposed correction on a copy of a transcript, and lists the records that it would
// affect.
import printf
import unicode
import ./numbers { Run, Series }
import ./records { Entry, Expansion }
import ./sheet
import ./transcript { Register }

// New text for a whole line of the transcript, or for one of its cells.
pub data Correction { at: Int, column: Text?, text: Text }

pub data Unusable { message: Text }

fn unusable(message: Str) -> Unusable { Unusable { message } }

// `register` is what was read from `original`.
pub fn apply(correction: Correction, original: Str, register: Register) -> Register {
  var lines = original.lines()
  if not (1 <= correction.at <= lines.size) { fail unusable("there's no line {correction.at}") }
  if correction.text.has('\n') { fail unusable("a correction can't have a line break") }
  if correction.column is some(name) {
    return with_cell(register, correction.at, name, correction.text)
  }

  lines[correction.at - 1] = correction.text
  corrected = transcript.read(lines.join("\n")) catch e {
    fail unusable("with the correction, line {e.mistakes[0].at}: {e.mistakes[0].message}")
  }

  if column_names(corrected) != column_names(register) {
    fail unusable("a correction can't rename or move the columns, or the column of numbers")
  }

  corrected
}

fn column_names(register: Register) -> List<(Text, Bool)> {
  register.columns.map(column => (column.name, column.kind is :number))
}

fn with_cell(take register: Register, at: Int, name: Str, text: Str) -> Register {
  index = transcript.find_column(register.columns, name)
    else fail unusable("there's no column called {name}")
  if text.has('|') { fail unusable("a cell can't have a | in it") }
  position = register.lines.find_where(line => line.at == at and line.cells[index] is not none)
    else fail unusable("line {at} has no cell for {name}")
  cell = unicode.trim(text)
  if index == 0 and register.lines[position].kind is :entry and not transcript.can_begin_row(cell) {
    fail unusable("to begin a row with [x], [+] or @, correct the whole line")
  }

  register.lines[position].cells[index] = cell
  register
}

// Gives `list` a line of text for each record whose row in the sheet would come, go or change.
pub fn each_affected<E>(before: Expansion, after: Expansion, list: fn(Str) fails E) {
  var pairs = Map<Int, (Size?, Size?)>()
  for index, entry in before.entries { pairs[entry.at] = (index, none) }
  for index, entry in after.entries { pairs.get_or_insert(entry.at, (none, none)).1 = index }

  header = sheet.header_after_number(before)
  for at in pairs.keys().sorted() {
    (old_index, new_index) = pairs[at]
    old_entry = old_index.map(index => before.entries[index])
    new_entry = new_index.map(index => after.entries[index])
    compare(old_entry, new_entry, header, (label, effect) => {
      name = if label.is_empty() { "no number" } else { label }
      list(printf.replace_control_chars("{name} (line {at}): {effect}"))
    })
  }
}

// Compares what one line gives before and after, and passes `list` each number with its effect.
fn compare<E>(before: Entry?, after: Entry?, header: [Text], list: fn(Str, Str) fails E) {
  var change: Text? = none
  if before is some(old_entry) and after is some(new_entry) {
    change = describe_change(old_entry, new_entry, header)

    // A new convention can make the same cell of numbers unreadable, so compare the runs too.
    if change is none and old_entry.runs == new_entry.runs { return }
  }

  if before is some(entry) {
    each_specimen(entry, (specimen, label) => {
      match label_in(after, specimen) {
        none => list(label, "removed")
        some(new_label) => {
          if new_label != label {
            list(label, "now {new_label}; {change else "same values"}")
          } else if change is some(effect) {
            list(label, effect)
          }
        }
      }
    })
  }

  if after is some(entry) {
    each_specimen(entry, (specimen, label) => {
      if label_in(before, specimen) is none { list(label, "added") }
    })
  }
}

type Specimen = unnumbered | numbered(series: Series, number: Int)

fn each_specimen<E>(entry: Entry, visit: fn(Specimen, Str) fails E) {
  if entry.runs.is_empty() { visit(:unnumbered, "") }
  for run in entry.runs {
    for number in run.first..=run.last { visit(:numbered(run.series, number), run.label(number)) }
  }
}

// How the entry labels this specimen, or none if it doesn't cover it.
fn label_in(entry: Entry?, specimen: Specimen) -> Text? {
  runs = (try entry).runs
  :numbered(series, number) = specimen else return if runs.is_empty() { "" } else { none }
  run = try runs.first_where(run => run.first <= number <= run.last and run.series == series)
  run.label(number)
}

// Names the values that change. If none does, it names what changes in how they're traced.
fn describe_change(before: Entry, after: Entry, header: [Text]) -> Text? {
  old_cells = sheet.cells_after_number(before)
  new_cells = sheet.cells_after_number(after)
  changed = List.filled_by(header.size, i => i).filter(i => old_cells[i] != new_cells[i])
  if changed.is_empty() { return none }

  changed_values = changed.filter(i => i < before.fields.size)
  shown = if changed_values.is_empty() { changed } else { changed_values }
  text =
    shown.map(i => "{header[i]}: {visible(old_cells[i])} -> {visible(new_cells[i])}").join("; ")
  if changed_values.is_empty() { "same values; {text}" } else { text }
}

fn visible(cell: Str) -> Str {
  if cell.is_empty() { "(empty)" } else { cell }
}
