// Expands a register into its entries, each of which stands for one record per specimen number.
import ./catalog { Catalog, Holding }
import ./cells
import ./column { Slot }
import ./conventions { Conventions }
import ./doubts { Doubt }
import ./layers { Layer }
import ./numbers { Run }
import ./transcript { Column, Line, Register }
import ./values { Value }

// How a value was arrived at.
pub table How    | label: Str {
  written        | "written"
  ditto          | "ditto"
  partly_ditto   | "partly ditto"
  same_place     | "same place"
  completed      | "completed"
  blank          | "blank"
  unknown        | "unknown"
  partly_unknown | "partly unknown"
}

pub data Field { written: Text, value: Value, how: How }

// A range isn't spelled out here, so that memory doesn't grow with its length. An entry whose
// number can't be read has no runs, and stands for one record without a number.
pub data Entry {
  position: Size,  // among the register's lines
  at: Int,
  page: Text,
  is_inserted: Bool,
  written_number: Text,
  runs: List<Run>,
  fields: List<Field>,
}

// Something that a curator should check against the book.
pub data Query { at: Int, column: Text, message: Text }

pub Query is Shown {
  fn text(self) -> Text { "line {@at}, {@column}: {@message}" }
}

// `columns` leaves out the column of numbers, and each entry has a field for each of the others.
pub data Expansion {
  number_column: Text,
  columns: List<Column>,
  entries: List<Entry>,
  queries: List<Query>,
}

pub fn expand(register: Register) -> Expansion {
  number_index = register.columns.find_where(each_column => each_column.kind is :number)
    else panic("a register has a column of numbers")
  number_column = register.columns[number_index].name
  var entries =
    specimen_lines(register.lines).map(index => new_entry(register, index, number_index))

  specimens = catalog_of(entries)
  for index in 0..register.columns.size {
    if index != number_index { add_fields(edit entries, register, index, specimens) }
  }

  columns = register.columns.filter(each_column => each_column.kind is not :number)
  var queries = number_queries(entries, number_column)
    + clash_queries(specimens, register.lines, number_column)
    + value_queries(entries, columns)
  queries.sort_by_int(query => query.at)
  Expansion { number_column, columns, entries, queries }
}

// The positions of the lines that get records.
fn specimen_lines(lines: [Line]) -> List<Size> {
  claim every i in 0..lines.size {
    result.has(i) == (lines[i].kind is :entry and not lines[i].flags.is_crossed_out)
  }

  var found = List<Size>()
  for index, line in lines {
    if line.kind is :entry and not line.flags.is_crossed_out { found.push(index) }
  }

  found
}

fn new_entry(register: Register, position: Size, number_index: Size) -> Entry {
  line = register.lines[position]
  written_number = line.cells[number_index] else panic("an entry has every cell")
  runs = cells.read_numbers(written_number, register.conventions)
  is_inserted = line.flags.is_inserted
  Entry {
    position,
    at: line.at,
    page: line.page.name,
    is_inserted,
    written_number,
    runs,
    fields: [],
  }
}

fn catalog_of(entries: [Entry]) -> Catalog {
  Catalog(entries.flat_map(entry => entry.runs.map(run => Holding {
    run,
    position: entry.position,
  })))
}

fn add_fields(
  edit entries: List<Entry>,
  register: Register,
  column_index: Size,
  specimens: Catalog,
) {
  slots = register.lines.map(line => slot_of(line, column_index, register))
  resolved = column.resolve(slots, specimens, register.conventions)
  for edit entry in entries {
    index = entry.position
    written = register.lines[index].cells[column_index] else panic("an entry has every cell")
    value = resolved[index]
    entry.fields.push(Field { written, how: how(slots[index], value), value })
  }
}

fn slot_of(line: Line, column_index: Size, register: Register) -> Slot {
  // A gap counts as a heading, since the missing lines may have had one.
  is_heading = line.kind is not :entry
  slot = Slot { at: line.at, cell: :blank, layer: :hidden, page_at: line.page.at, is_heading }
  if line.kind is :gap {
    return Slot { ..slot, cell: :doubtful(:gap), layer: :original }
  }

  written = line.cells[column_index] else return slot
  cell = cells.read(written, register.columns[column_index].kind, register.conventions)
  Slot { ..slot, cell, layer: layer_of(line, register.conventions) }
}

fn layer_of(line: Line, conventions: Conventions) -> Layer {
  if line.flags.is_crossed_out and conventions.crossed_out is :skip { return :hidden }
  if line.flags.is_inserted { :insertion } else { :original }
}

fn how(slot: Slot, value: Value) -> How {
  if value is :unknown(_) { return :unknown }
  if not value.doubts().is_empty() { return :partly_unknown }
  match slot.cell {
    :blank => :blank
    :doubtful(_) => :unknown
    :ditto => :ditto
    :same_place | :same_place_as(_, _) => :same_place
    :text(pieces) => if pieces.has(none) { :partly_ditto } else { :written }
    :date(cell) if cell.tokens.has(:ditto) => :partly_ditto
    :date(_) if value is :date(date) and date.year is :known(_, at) and at != slot.at => :completed
    :date(_) => :written
  }
}

fn number_queries(entries: [Entry], number_column: Str) -> List<Query> {
  message = "not a number, a range or a rising list of them"
  entries.filter_map(entry => {
    if entry.runs.is_empty() {
      Query { at: entry.at, column: number_column, message }
    } else {
      none
    }
  })
}

fn clash_queries(specimens: Catalog, lines: [Line], number_column: Str) -> List<Query> {
  specimens.clashes().map(clash => {
    message = "{clash.label} is also on line {lines[clash.earlier].at}"
    Query { at: lines[clash.later].at, column: number_column, message }
  })
}

// A doubt is queried once, on the line where it arose, however many records it reaches.
fn value_queries(entries: [Entry], columns: [Column]) -> List<Query> {
  var queries = List<Query>()
  for index, each_column in columns {
    var seen = Set<Doubt>()
    for entry in entries { seen.extend(entry.fields[index].value.doubts()) }
    for doubt in seen {
      queries.push(Query { at: doubt.at, column: each_column.name, message: doubt.reason.message })
    }
  }

  queries
}
