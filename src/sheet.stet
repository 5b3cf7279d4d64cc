// Writes the records as CSV.
import csv
import ./numbers { Run }
import ./records { Entry, Expansion }

pub type Audience = program | spreadsheet

pub fn write<E>(expansion: Expansion, audience: Audience, add: fn([u8]) fails E) {
  // Each entry is written once, in order, and the only other row is the header.
  claim before write_entry(_, entry, _) { expansion.entries.get(write_entry.calls.size) == entry }
  claim if succeeds { write_entry.calls.size == expansion.entries.size }
  claim if succeeds {
    write_row.calls.size == 1 + expansion.entries.sum(entry => row_count(entry))
  }

  header = header_after_number(expansion)
  var writer = csv.Writer.for_programs(',', line_ending: :lf)
  if audience is :spreadsheet {
    // Every cell is marked as text, or a spreadsheet would turn 1912-05 into the first of May.
    writer = csv.Writer.for_people(',', List.filled(header.size + 1, :codes))
    add("\u{feff}")
  }

  write_row(edit writer, expansion.column_names[expansion.number_index], header, add)
  for done, entry in expansion.entries {
    invariant write_entry.calls.size == done

    write_entry(edit writer, entry, add)
  }
}

// The values come first, so that a reader sees a whole record before the columns that trace it.
pub fn header_after_number(expansion: Expansion) -> List<Text> {
  names = expansion.field_columns.map(column => expansion.column_names[column])
  number_name = expansion.column_names[expansion.number_index]
  var header = names + ["(page)", "(line)", "(inserted)", "{number_name} (written)"]
  for name in names {
    header.append(["{name} (written)", "{name} (how)", "{name} (source)"])
  }

  if expansion.has_answers { header.push("(answered)") }
  header
}

pub fn cells_after_number(entry: Entry) -> List<Text> {
  var cells = entry.fields.map(field => field.value.known_text())
  inserted = if entry.is_inserted { "yes" } else { "no" }
  cells.append([entry.page, "{entry.at}", inserted, entry.written_number])
  for field in entry.fields {
    cells.append([field.written, field.how.label, field.source()])
  }

  if entry.answered is some(names) { cells.push(names.join("; ")) }
  cells
}

spec fn row_count(entry: Entry) -> Int {
  if entry.runs.size == 0 { 1 } else { entry.runs.sum(run => run.last - run.first + 1) }
}

fn write_entry<E>(edit writer: csv.Writer, entry: Entry, add: fn([u8]) fails E) {
  // Each run is written once, in order, and every row has the entry's own cells.
  claim before write_run(_, run, _, _) { entry.runs.get(write_run.calls.size) == run }
  claim if succeeds { write_run.calls.size == entry.runs.size }
  claim if succeeds { write_row.calls.size == row_count(entry) }
  claim before write_row(_, _, rest, _) { rest == cells_after_number(entry) }

  cells = cells_after_number(entry)
  if entry.runs.is_empty() { write_row(edit writer, "", cells, add) }
  for done, run in entry.runs {
    invariant write_run.calls.size == done

    write_run(edit writer, run, cells, add)
  }
}

fn write_run<E>(edit writer: csv.Writer, run: Run, cells: [Text], add: fn([u8]) fails E) {
  // A range produces exactly one record per number.
  claim before write_record(_, _, number, _, _) { number == run.first + write_record.calls.size }
  claim if succeeds { write_record.calls.size == run.last - run.first + 1 }

  // Each of those is one row, which begins with that number.
  claim before write_row(_, first, _, _) { first == run.label(run.first + write_row.calls.size) }
  claim if succeeds { write_row.calls.size == run.last - run.first + 1 }

  for number in run.first..run.last + 1 {
    invariant write_row.calls.size == number - run.first

    write_record(edit writer, run, number, cells, add)
  }
}

fn write_record<E>(
  edit writer: csv.Writer,
  run: Run,
  number: Int,
  cells: [Text],
  add: fn([u8]) fails E,
) {
  write_row(edit writer, run.label(number), cells, add)
}

fn write_row<E>(edit writer: csv.Writer, first: Str, rest: [Text], add: fn([u8]) fails E) {
  writer.write_cell(first)
  for cell in rest { writer.write_cell(cell) }
  add(writer.take_text())
}
