// Expands a register into its entries, each of which stands for one record per specimen number.
import ./numbers { Run }
import ./transcript { Column, Register }

// A range isn't spelled out here, so that memory doesn't grow with its length. An entry whose
// number can't be read has no runs, and stands for one record without a number.
pub data Entry { at: Int, page: Text, runs: List<Run>, cells: List<Text> }

// Something that a curator should check against the book.
pub data Query { at: Int, column: Text, message: Text }

pub Query is Shown {
  fn text(self) -> Text { "line {@at}, {@column}: {@message}" }
}

// `columns` leaves out the column of numbers, and so do each entry's cells.
pub data Expansion {
  number_column: Text,
  columns: List<Column>,
  entries: List<Entry>,
  queries: List<Query>,
}

pub fn expand(register: Register) -> Expansion {
  number_index = register.columns.find_where(column => column.kind is :number)
    else panic("a register has a column of numbers")
  number_column = register.columns[number_index].name
  var entries = List<Entry>(), queries = List<Query>()
  for line in register.lines {
    runs = numbers.read(line.cells[number_index]) else []
    if runs.is_empty() {
      message = "not a number, a range or a rising list of them"
      queries.push(Query { at: line.at, column: number_column, message })
    }

    cells = line.cells[..number_index] + line.cells[number_index + 1..]
    entries.push(Entry { at: line.at, page: line.page, runs, cells })
  }

  columns = register.columns.filter(column => column.kind is not :number)
  Expansion { number_column, columns, entries, queries }
}
