// Lists the queried cells for a curator to answer, beginning with those that hold up most records.
import ./records { Entry, Expansion }
import ./transcript { Address, Register }

// A cell, or a gap's part of a column, with all that's queried there.
data Item { cell: Address, record_count: Int, reasons: List<Text> }

// `expansion` is that of `register`.
pub fn write<E>(register: Register, expansion: Expansion, add: fn([u8]) fails E) {
  for item in items_of(expansion) { add(item.text(register)) }
}

fn items_of(expansion: Expansion) -> List<Item> {
  counts = record_counts(expansion)
  items = expansion.queries.group_by(query => query.cell).map((cell, queries) => Item {
    cell,
    record_count: counts[cell],
    reasons: queries.map(query => query.message).sorted(),
  })

  items.sorted_by(item => (-item.record_count, item.cell.at, item.cell.column))
}

// How many records a query on each cell holds up.
fn record_counts(expansion: Expansion) -> Map<Address, Int> {
  var counts = Map<Address, Int>()
  for entry in expansion.entries {
    count = record_count(entry)
    counts[Address { at: entry.at, column: expansion.number_index }] = count
    for index, field in entry.fields {
      // Several parts of a date may cite the same cell.
      for at in Set.of(field.value.doubts().map(doubt => doubt.at)) {
        counts.get_or_insert(Address { at, column: expansion.field_columns[index] }, 0) += count
      }
    }
  }

  counts
}

fn record_count(entry: Entry) -> Int {
  if entry.runs.is_empty() { 1 } else { entry.runs.sum(run => run.last - run.first + 1) }
}

fn Item.text(self, register: Register) -> Text {
  Address { at, column } = @cell
  line = register.line_at(at) else panic("a query names a line")
  name = register.columns[column].name
  page = if line.page.name.is_empty() { "" } else { "page {line.page.name}, " }
  count = @record_count.with_noun("record", "records")
  note = "@note {page}line {at}, {name}, {count}: {@reasons.join("; ")}\n"

  // A gap has no cell to answer.
  written = line.cells[column] else return note
  "{note}{at} | {register.written_number(line)} | {name} | {written} |\n"
}
