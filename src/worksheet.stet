// Lists the queried cells for a curator to answer, beginning with those that hold up most records.
import ./records { Entry, Expansion }
import ./transcript { Register }

// A cell, or a gap's part of a column, with all that's queried there.
data Item { at: Int, column: Size, record_count: Int, reasons: List<Text> }

// `expansion` is that of `register`.
pub fn write<E>(register: Register, expansion: Expansion, add: fn([u8]) fails E) {
  for item in items_of(register, expansion) { add(item.text(register)) }
}

fn items_of(register: Register, expansion: Expansion) -> List<Item> {
  counts = record_counts(expansion)
  by_cell = expansion.queries.group_by(query => (query.at, query.column))
  items = by_cell.map(((at, name), queries) => Item {
    at,
    column: register.columns.find_where(column => column.name == name)
      else panic("a query names a column"),
    record_count: counts[(at, name)],
    reasons: queries.map(query => query.message).sorted(),
  })

  items.sorted_by(item => (-item.record_count, item.at, item.column))
}

// How many records a query holds up, by the line and the column's name of its cell.
fn record_counts(expansion: Expansion) -> Map<(Int, Text), Int> {
  var counts = Map<(Int, Text), Int>()
  for entry in expansion.entries {
    count = record_count(entry)
    counts[(entry.at, expansion.number_column)] = count
    for index, field in entry.fields {
      // Several parts of a date may cite the same cell.
      for at in Set.of(field.value.doubts().map(doubt => doubt.at)) {
        counts.get_or_insert((at, expansion.columns[index].name), 0) += count
      }
    }
  }

  counts
}

fn record_count(entry: Entry) -> Int {
  if entry.runs.is_empty() { 1 } else { entry.runs.sum(run => run.last - run.first + 1) }
}

fn Item.text(self, register: Register) -> Text {
  line = register.line_at(@at) else panic("a query names a line")
  name = register.columns[@column].name
  page = if line.page.name.is_empty() { "" } else { "page {line.page.name}, " }
  count = @record_count.with_noun("record", "records")
  note = "@note {page}line {@at}, {name}, {count}: {@reasons.join("; ")}\n"

  // A gap has no cell to answer.
  cell = line.cells[@column] else return note
  "{note}{@at} | {register.written_number(line)} | {name} | {cell} |\n"
}
