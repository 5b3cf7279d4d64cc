// Reads a curator's answers, and gives a register the readings of those that fit its cells.
import unicode
import ./conventions { Refused, refused }
import ./transcript { Address, Mistake, Register }

// One line of a worksheet. `number` and `written` are the transcript's text when it was printed.
data Answer { line: Text, number: Text, column: Text, written: Text, reading: Text }

// Leaves out each answer that's a mistake, and returns them all, by their lines in `text`.
pub fn apply(text: Str, edit register: Register) -> List<Mistake> {
  var readings = Map<Address, Text>(), answered = Set<Address>(), mistakes = List<Mistake>()
  for index, line in transcript.lines_of(text) {
    {
      answer = read(line) else continue
      address = answer.locate(register)
      if not answered.add(address) { fail refused("the cell is answered twice") }
      answer.check_reading(address, register)
      readings[address] = answer.reading
    } catch e {
      mistakes.push(Mistake { at: index + 1, message: e.message })
    }
  }

  register.readings = readings
  mistakes
}

// Returns none for an empty line, a note or a line that has no reading yet.
fn read(line: Str) -> Answer? {
  transcript.check_ending(line)
  if line.is_empty() or unicode.words(line).first() == "@note" { return none }
  cells = transcript.split_cells(line)
  [at, number, column, written, reading] =
    cells else fail refused("expected 5 cells, but found {cells.size}")
  if reading.is_empty() { none } else { Answer { line: at, number, column, written, reading } }
}

// Fails unless the transcript still has the cell that the curator saw.
fn Answer.locate(self, register: Register) -> Address {
  no_cell = no_longer_fits("line {@line} has no cell for {@column}")
  at = @line.to_int() else fail no_cell
  line = register.line_at(at) else fail no_cell
  column = transcript.find_column(register.columns, @column) else fail no_cell
  cell = line.cells[column] else fail no_cell
  number = register.written_number(line)
  if number != @number {
    fail no_longer_fits("the number on line {at} is now `{number}`")
  }

  if cell != @written { fail no_longer_fits("the cell on line {at} is now `{cell}`") }
  Address { at, column }
}

fn no_longer_fits(why: Str) -> Refused { refused("no longer fits: {why}") }

fn Answer.check_reading(self, address: Address, register: Register) {
  if @written.is_empty() and register.columns[address.column].kind is not :number {
    fail refused("a blank cell can't be answered, except in the column of numbers")
  }

  line = register.line_at(address.at) else panic("the answer has been located")
  if register.refusal(line, address.column, @reading) is some(refusal) {
    fail refused(refusal.message)
  }
}
