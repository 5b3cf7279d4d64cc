// Reads a curator's answers, and gives a register the readings of those that fit its cells.
import unicode
import ./conventions { Refused, refused }
import ./transcript { Address, Column, Line, Mistake, Register }

// One line of a worksheet. `number` and `written` are the transcript's text when it was printed.
data Answer { line: Text, number: Text, column: Text, written: Text, reading: Text }

spec fn answer_on(line: Str) -> Answer? {
  read(line) catch _ { return none }
}

// Whether the answer names this cell, and has both it and its row's number as they're typed.
spec fn Answer.fits(self, address: Address, columns: [Column], lines: [Line]) -> Bool {
  column = columns.get(address.column) else return false
  number_index = columns.find_where(each => each.kind is :number) else return false
  @line.to_int() == address.at
    and unicode.name_key(column.name) == unicode.name_key(@column)
    and (column.kind is :number or @written.size > 0)
    and any line in lines {
      line.at == address.at
        and line.cells.get(address.column) == some(some(@written))
        and line.cells.get(number_index) is some(number)
        and @number == (number else "")
    }
}

// Leaves out each answer that's a mistake, and returns them all, by their lines in `text`.
pub fn apply(text: Str, edit register: Register) -> List<Mistake> {
  // The transcript's text is left as it's typed.
  claim register == Register { ..old register, readings: register.readings }

  // An answer that doesn't fit its cell is never applied, nor kept from an earlier call.
  claim register.readings is some(applied) and every address, reading in applied {
    any line in transcript.lines_of(text) {
      answer_on(line) is some(answer)
        and answer.reading == reading
        and answer.fits(address, register.columns, register.lines)
    }
  }

  var readings = Map<Address, Text>(), answered = Set<Address>(), mistakes = List<Mistake>()
  for index, line in transcript.lines_of(text) {
    {
      answer = read(line) else continue
      address = answer.locate(register)
      if not answered.add(address) { fail refused("the cell is answered twice") }
      answer.check_reading(address, register)
      readings[address] = answer.reading
    } catch e {
      mistakes.push(Mistake { at: index + 1, message: e.message })
    }
  }

  register.readings = readings
  mistakes
}

// Returns none for an empty line, a note or a line that has no reading yet.
fn read(line: Str) -> Answer? {
  transcript.check_ending(line)
  if line.is_empty() or unicode.words(line).first() == "@note" { return none }
  cells = transcript.split_cells(line)
  [at, number, column, written, reading] =
    cells else fail refused("expected 5 cells, but found {cells.size}")
  if reading.is_empty() { none } else { Answer { line: at, number, column, written, reading } }
}

// Fails unless the transcript still has the cell that the curator saw.
fn Answer.locate(self, register: Register) -> Address {
  no_cell = no_longer_fits("line {@line} has no cell for {@column}")
  at = @line.to_int() else fail no_cell
  line = register.line_at(at) else fail no_cell
  column = transcript.find_column(register.columns, @column) else fail no_cell
  cell = line.cells[column] else fail no_cell
  number = register.written_number(line)
  if number != @number {
    fail no_longer_fits("the number on line {at} is now `{number}`")
  }

  if cell != @written { fail no_longer_fits("the cell on line {at} is now `{cell}`") }
  Address { at, column }
}

fn no_longer_fits(why: Str) -> Refused { refused("no longer fits: {why}") }

fn Answer.check_reading(self, address: Address, register: Register) {
  if @written.is_empty() and register.columns[address.column].kind is not :number {
    fail refused("a blank cell can't be answered, except in the column of numbers")
  }

  line = register.line_at(address.at) else panic("the answer has been located")
  if register.refusal(line, address.column, @reading) is some(refusal) {
    fail refused(refusal.message)
  }
}
