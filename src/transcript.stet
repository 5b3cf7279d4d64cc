// Reads a transcript into its columns and lines. What a cell means is decided elsewhere.
import unicode
import ./conventions { Conventions, refused }

pub type ColumnKind = number | text
pub data Column { name: Text, kind: ColumnKind }

// One line of the register, with a cell for each column. `at` is its line number in the transcript.
pub data Line { at: Int, page: Text, cells: List<Text> }

pub data Register {
  columns: List<Column> = [],
  conventions: Conventions = Conventions {},
  lines: List<Line> = [],
}

// A fault in the typing of the transcript, as opposed to a doubt about what the register says.
pub data Mistake { at: Int, message: Text }
pub data Malformed { mistakes: List<Mistake> }

type Reader { register: Register = Register {}, declared: Set<Text> = Set(), page: Text = "" }

// Fails with every mistake, so that a typist can mend them all in one go.
pub fn read(text: Str) -> Register {
  var reader = Reader {}, mistakes = List<Mistake>()
  for index, line in text.trim_prefix("\u{feff}").lines() {
    reader.add(index + 1, unicode.trim(line)) catch e {
      mistakes.push(Mistake { at: index + 1, message: e.message })

      // Without its columns, every later row would look like a mistake too.
      if reader.register.columns.is_empty() { break }
    }
  }

  if mistakes.is_empty() and reader.register.columns.is_empty() {
    mistakes.push(Mistake { at: 1, message: "the transcript has no @columns line" })
  }

  if not mistakes.is_empty() { fail Malformed { mistakes } }
  reader.register
}

fn Reader.add(edit self, at: Int, line: Str) {
  if line.is_empty() { return }
  directive = line.strip_prefix("@") else return @add_row(at, line)
  name = unicode.words(directive).first() else ""
  rest = directive.strip_prefix(name) else fail refused("there's a space after the @")
  argument = unicode.trim(rest)
  match name {
    "note" => {}
    "page" => {
      if argument.is_empty() { fail refused("@page needs the page's number or name") }
      @page = argument
    }
    else => @declare(name, argument)
  }
}

// A declaration holds for the whole register, so it's made once, at the top.
fn Reader.declare(edit self, name: Str, argument: Str) {
  if name == "columns" {
    columns = read_columns(argument)
    if @register.columns.is_empty() { @register.columns = columns }
  } else {
    @register.conventions.declare(name, argument)
  }

  if not @register.lines.is_empty() { fail refused("@{name} has to come before the first row") }
  if not @declared.add(name) { fail refused("@{name} is declared twice") }
}

fn Reader.add_row(edit self, at: Int, row: Str) {
  expected = @register.columns.size
  if expected == 0 { fail refused("@columns has to come before the first row") }
  cells = split_cells(row)
  if cells.size != expected {
    fail refused("expected {expected.with_noun("cell", "cells")}, but found {cells.size}")
  }

  @register.lines.push(Line { at, page: @page, cells })
}

fn split_cells(row: Str) -> List<Text> { row.split('|').map(cell => copy unicode.trim(cell)) }

fn read_columns(declaration: Str) -> List<Column> {
  var columns = List<Column>()
  for cell in split_cells(declaration) {
    column = read_column(cell)
    if find_column(columns, column.name) is not none {
      fail refused("two columns are called {column.name}")
    }

    columns.push(column)
  }

  if columns.count(column => column.kind is :number) != 1 {
    fail refused("exactly one column has to be of the kind number, as in `No: number`")
  }

  columns
}

// Reads `No: number`, or `Collector` for a column of plain text.
fn read_column(declaration: Str) -> Column {
  (before, after) = declaration.cut(':')
  name = unicode.trim(before)
  if name.is_empty() { fail refused("a column has no name") }
  kind = ColumnKind.from_name(unicode.trim(after else "text")) else {
    kinds = ColumnKind.all.map(each_kind => each_kind.name).join(", ")
    fail refused("the kind of the column {name} has to be one of: {kinds}")
  }

  Column { name, kind }
}

pub fn find_column(columns: [Column], name: Str) -> Size? {
  key = unicode.name_key(name)
  columns.find_where(column => unicode.name_key(column.name) == key)
}
