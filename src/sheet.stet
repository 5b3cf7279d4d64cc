// Writes the records as CSV.
import csv
import ./transcript { Register }

pub fn write<E>(register: Register, add: fn([u8]) fails E) {
  var writer = csv.Writer.for_programs(',', line_ending: :lf)
  writer.write_row(register.columns.map(column => column.name) + ["(page)", "(line)"])
  add(writer.take_text())
  for line in register.lines {
    writer.write_row(line.cells + [line.page, "{line.at}"])
    add(writer.take_text())
  }
}
