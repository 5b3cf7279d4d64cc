// Expands a register into its entries, each of which stands for one record per specimen number.
import ./catalog { Catalog, Holding }
import ./cells
import ./column { Slot }
import ./conventions { Conventions }
import ./doubts { Doubt }
import ./layers { Layer }
import ./numbers { Run, Series }
import ./transcript { Address, Line, Register }
import ./values { Value }

// How a value was arrived at.
pub table How    | label: Str {
  written        | "written"
  ditto          | "ditto"
  partly_ditto   | "partly ditto"
  same_place     | "same place"
  completed      | "completed"
  answered       | "answered"
  blank          | "blank"
  unknown        | "unknown"
  partly_unknown | "partly unknown"
}

pub data Field {
  written: Text,
  value: Value,
  how: How,
  cited_answers: List<Int>,  // the lines whose answers supplied any of the value
}

pub fn Field.source(self) -> Text {
  @value.source(at => if @cited_answers.has(at) { "answer to line {at}" } else { "line {at}" })
}

// A range isn't spelled out here, so that memory doesn't grow with its length. An entry whose
// number can't be read has no runs, and stands for one record without a number.
pub data Entry {
  position: Size,  // among the register's lines
  at: Int,
  page: Text,
  is_inserted: Bool,
  written_number: Text,
  runs: List<Run>,
  fields: List<Field>,
  answered: List<Text>? = none,  // the columns that rest on answers, if there's a file of them
}

// Something that a curator should check against the book.
pub data Query { cell: Address, message: Text }

pub data Expansion {
  column_names: List<Text>,
  number_index: Size,         // the position of the column of numbers
  field_columns: List<Size>,  // those of the others, for each of which an entry has a field
  entries: List<Entry>,
  queries: List<Query>,
  has_answers: Bool,  // whether there's a file of them, even an empty one
}

pub fn Expansion.describe(self, query: Query) -> Text {
  "line {query.cell.at}, {@column_names[query.cell.column]}: {query.message}"
}

spec fn gets_records(line: Line) -> Bool { line.kind is :entry and not line.flags.is_crossed_out }

// Whether the entry is this line's, apart from its fields.
spec fn Entry.is_of(self, register: Register, position: Int, number_index: Int) -> Bool {
  line = register.lines.get(position) else return false
  @position == position
    and @at == line.at
    and @page == line.page.name
    and @is_inserted == line.flags.is_inserted
    and line.cells.get(number_index) == some(some(@written_number))
}

pub fn expand(register: Register) -> Expansion {
  // Each row that isn't crossed out has one entry, in order, with the numbers in its own cell.
  claim result.entries.map(entry => Int(entry.position))
    == range_list(0, register.lines.size).filter(i => gets_records(register.lines[i]))
  claim every entry in result.entries {
    register.columns.find_where(each => each.kind is :number) is some(index)
      and entry.is_of(register, entry.position, index)
      and entry.runs == cells.read_numbers(
        register.reading(entry.at, index) else entry.written_number,
        register.conventions,
      )
  }

  number_index = register.number_index()
  var entries =
    specimen_lines(register.lines).map(index => new_entry(register, index, number_index))

  specimens = catalog_of(entries)
  spec bare = entries
  for index in 0..register.columns.size {
    // Only the entries' fields change.
    invariant every i in 0..bare.size {
      entries[i] == Entry { ..bare[i], fields: entries[i].fields }
    }

    if index != number_index { add_fields(edit entries, register, index, specimens) }
  }

  has_answers = register.readings is not none
  if has_answers {
    for edit entry in entries { entry.answered = answered_columns(entry, register) }
  }

  column_names = register.columns.map(each_column => each_column.name)
  field_columns = List.filled_by(column_names.size, i => Size(i)).filter(i => i != number_index)
  var queries = number_queries(entries, number_index)
    + clash_queries(specimens, register.lines, number_index)
    + value_queries(entries, field_columns)
  queries.sort_by_int(query => query.cell.at)
  Expansion { column_names, number_index, field_columns, entries, queries, has_answers }
}

// The positions of the lines that get records.
fn specimen_lines(lines: [Line]) -> List<Size> {
  claim every i in 0..lines.size {
    result.has(i) == (lines[i].kind is :entry and not lines[i].flags.is_crossed_out)
  }

  claim result.map(i => Int(i)) == range_list(0, lines.size).filter(i => gets_records(lines[i]))

  var found = List<Size>()
  for index, line in lines {
    if line.kind is :entry and not line.flags.is_crossed_out { found.push(index) }
  }

  found
}

fn new_entry(register: Register, position: Size, number_index: Size) -> Entry {
  line = register.lines[position]
  written_number = line.cells[number_index] else panic("an entry has every cell")
  number = register.reading(line.at, number_index) else written_number
  runs = cells.read_numbers(number, register.conventions)
  is_inserted = line.flags.is_inserted

  // The fields take most of the program's memory, so they get no spare room.
  var fields = List<Field>()
  fields.reserve(register.columns.size - 1)
  Entry { position, at: line.at, page: line.page.name, is_inserted, written_number, runs, fields }
}

fn catalog_of(entries: [Entry]) -> Catalog {
  claim every series: Series {
    every number: Int {
      every position: Size {
        result.holds(series, number, position) == any entry in entries {
          entry.position == position and any run in entry.runs { run.has(series, number) }
        }
      }
    }
  }

  Catalog(entries.flat_map(entry => entry.runs.map(run => Holding {
    run,
    position: entry.position,
  })))
}

spec fn Entry.extends(self, was: Entry, resolved: [Value]) -> Bool {
  added = @fields.last() else return false
  self == Entry { ..was, fields: @fields }
    and @fields[..@fields.size - 1] == was.fields
    and resolved.get(was.position) == added.value
}

fn add_fields(
  edit entries: List<Entry>,
  register: Register,
  column_index: Size,
  specimens: Catalog,
) {
  // Each entry gains the value of its own line, and keeps all else.
  claim entries.size == (old entries).size
  claim every i, was in old entries {
    entries[i].extends(
      was,
      column.resolve(slots_of(register, column_index), specimens, register.conventions),
    )
  }

  claim every entry in entries {
    entry.fields.last() is some(field)
      and field.cited_answers == cited_answers(field.value, register, column_index)
  }

  slots = slots_of(register, column_index)
  resolved = column.resolve(slots, specimens, register.conventions)
  for done, edit entry in entries {
    // Each entry so far has gained its own line's value.
    invariant every i in 0..done { entries[i].extends((old entries)[i], resolved) }

    index = entry.position
    written = register.lines[index].cells[column_index] else panic("an entry has every cell")
    value = resolved[index]
    entry.fields.push(Field {
      written,
      how: how(slots[index], value, register.is_answered(entry.at, column_index)),
      cited_answers: cited_answers(value, register, column_index),
      value,
    })
  }
}

fn cited_answers(value: Value, register: Register, column_index: Size) -> List<Int> {
  // Every answer that supplied a word or a part of the date is cited, and no other line is.
  claim every at: Int {
    result.has(at)
      == (value.draws_on(at)
        and register.readings is some(readings)
        and readings.has(Address { at, column: column_index }))
  }

  if register.readings is none { return [] }
  value.known_lines().filter(at => register.is_answered(at, column_index))
}

// The columns whose cell is answered, or whose source cites an answer.
fn answered_columns(entry: Entry, register: Register) -> List<Text> {
  var cites_answer = entry.fields.map(field => not field.cited_answers.is_empty())
  cites_answer.insert(register.number_index(), false)

  var names = List<Text>()
  for index, each_column in register.columns {
    if cites_answer[index] or register.is_answered(entry.at, index) { names.push(each_column.name) }
  }

  names
}

fn slots_of(register: Register, column_index: Size) -> List<Slot> {
  claim result.size == register.lines.size
  claim every i, line in register.lines { result[i] == slot_of(line, column_index, register) }

  register.lines.map(line => slot_of(line, column_index, register))
}

fn slot_of(line: Line, column_index: Size, register: Register) -> Slot {
  claim result.at == line.at and result.page_at == line.page.at
  claim result.is_heading == (line.kind is :heading | :gap)

  // Every line sees a gap, and gets nothing from it.
  claim if line.kind is :gap { result.layer is :original and result.cell is :doubtful(:gap) }

  // The lines beneath pass over a heading for other columns, and over what's crossed out unless the
  // register follows it. An inserted line that isn't passed over is seen only by other insertions.
  claim if line.kind is not :gap {
    (result.layer is :hidden)
        == (line.cells[column_index] is none
          or (line.flags.is_crossed_out and register.conventions.crossed_out is not :follow))
      and (result.layer is :hidden or (result.layer is :insertion) == line.flags.is_inserted)
  }

  claim if line.kind is not :gap and line.cells[column_index] is some(written) {
    result.cell == cells.read(
      register.reading(line.at, column_index) else written,
      register.columns[column_index].kind,
      register.conventions,
    )
  }

  // A gap counts as a heading, since the missing lines may have had one.
  is_heading = line.kind is not :entry
  slot = Slot { at: line.at, cell: :blank, layer: :hidden, page_at: line.page.at, is_heading }
  if line.kind is :gap {
    return Slot { ..slot, cell: :doubtful(:gap), layer: :original }
  }

  written = line.cells[column_index] else return slot
  text = register.reading(line.at, column_index) else written
  cell = cells.read(text, register.columns[column_index].kind, register.conventions)
  Slot { ..slot, cell, layer: layer_of(line, register.conventions) }
}

// Whether `retyped` has no answers, but has each of the register's readings typed into its cell.
spec fn is_retyped(retyped: Register, register: Register) -> Bool {
  readings = register.readings else return false
  retyped == Register { ..register, lines: retyped.lines, readings: none }
    and retyped.lines.size == register.lines.size
    and every i, line in register.lines {
      retyped.lines[i] == Line { ..line, cells: retyped.lines[i].cells }
        and retyped.lines[i].cells.size == line.cells.size
        and every index, cell in line.cells {
          retyped.lines[i].cells[index] == cell.map(
            written => readings.get(Address { at: line.at, column: index }) else written
          )
        }
    }
}

// Values are worked out from just the slots and the runs, and retyping would give the same of each.
pub proof fn answers_read_as_typed(
  register: Register,
  retyped: Register,
  position: Size,
  index: Size,
) {
  require is_retyped(retyped, register), position < register.lines.size
  claim if slot_of(register.lines[position], index, register) returns answered
      and slot_of(retyped.lines[position], index, retyped) returns typed {
    answered == typed
  }

  claim if new_entry(register, position, index) returns answered
      and new_entry(retyped, position, index) returns typed {
    answered.runs == typed.runs
  }
}

fn layer_of(line: Line, conventions: Conventions) -> Layer {
  if line.flags.is_crossed_out and conventions.crossed_out is :skip { return :hidden }
  if line.flags.is_inserted { :insertion } else { :original }
}

fn how(slot: Slot, value: Value, is_answered: Bool) -> How {
  if value is :unknown(_) { return :unknown }
  if not value.doubts().is_empty() { return :partly_unknown }
  if is_answered { return :answered }
  match slot.cell {
    :blank => :blank
    :doubtful(_) => :unknown
    :ditto | :ditto_words(_) => :ditto
    :same_place | :same_place_as(_, _) => :same_place
    :text(pieces) => if pieces.has(none) { :partly_ditto } else { :written }
    :date(cell) if cell.tokens.has(:ditto) => :partly_ditto
    :date(_) if value is :date(date) and date.year is :known(_, at) and at != slot.at => :completed
    :date(_) => :written
  }
}

fn number_queries(entries: [Entry], number_index: Size) -> List<Query> {
  message = "not a number, a range or a rising list of them"
  entries.filter_map(entry => {
    if entry.runs.is_empty() {
      Query { cell: Address { at: entry.at, column: number_index }, message }
    } else {
      none
    }
  })
}

fn clash_queries(specimens: Catalog, lines: [Line], number_index: Size) -> List<Query> {
  specimens.clashes().map(clash => {
    message = "{clash.label} is also on line {lines[clash.earlier].at}"
    Query { cell: Address { at: lines[clash.later].at, column: number_index }, message }
  })
}

// A doubt is queried once, on the line where it arose, however many records it reaches.
fn value_queries(entries: [Entry], field_columns: [Size]) -> List<Query> {
  var queries = List<Query>()
  for index, column_index in field_columns {
    var seen = Set<Doubt>()
    for entry in entries { seen.extend(entry.fields[index].value.doubts()) }
    for doubt in seen {
      cell = Address { at: doubt.at, column: column_index }
      queries.push(Query { cell, message: doubt.reason.message })
    }
  }

  queries
}
