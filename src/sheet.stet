// Writes the records as CSV.
import csv
import ./numbers { Run }
import ./records { Expansion }

pub fn write<E>(expansion: Expansion, add: fn([u8]) fails E) {
  var writer = csv.Writer.for_programs(',', line_ending: :lf)
  names = expansion.columns.map(column => column.name)
  write_row(edit writer, expansion.number_column, names + ["(page)", "(line)"], add)
  for entry in expansion.entries {
    cells = entry.cells + [entry.page, "{entry.at}"]
    if entry.runs.is_empty() { write_row(edit writer, "", cells, add) }
    for run in entry.runs { write_run(edit writer, run, cells, add) }
  }
}

fn write_run<E>(edit writer: csv.Writer, run: Run, cells: [Text], add: fn([u8]) fails E) {
  // A range produces exactly one record per number.
  claim before write_record(_, _, number, _, _) { number == run.first + write_record.calls.size }
  claim if succeeds { write_record.calls.size == run.last - run.first + 1 }

  for number in run.first..run.last + 1 { write_record(edit writer, run, number, cells, add) }
}

fn write_record<E>(
  edit writer: csv.Writer,
  run: Run,
  number: Int,
  cells: [Text],
  add: fn([u8]) fails E,
) {
  write_row(edit writer, run.label(number), cells, add)
}

fn write_row<E>(edit writer: csv.Writer, first: Str, rest: [Text], add: fn([u8]) fails E) {
  writer.write_cell(first)
  for cell in rest { writer.write_cell(cell) }
  add(writer.take_text())
}
