// Reads a transcript into its columns and lines. What a cell means is decided elsewhere.
import unicode
import ./cells { has_long_range }
import ./conventions { Conventions, refused }

// In a column of words, a ditto mark can stand for a single word of the cell above. Same-place
// notes are understood only in a column of places.
pub type ColumnKind = number | text | words | place | date
pub data Column { name: Text, kind: ColumnKind }

// A gap stands for lines that are lost, or haven't been transcribed.
pub type LineKind = entry | heading | gap

pub data Flags { is_crossed_out: Bool = false, is_inserted: Bool = false }

// `at` is the line of the page's directive, which tells apart two pages with the same name.
pub data Page { name: Text = "", at: Int = 0 }

// One line of the register. `at` is its line number in the transcript. It has a cell for each
// column, which is none if the line isn't an entry, and doesn't name that column.
pub data Line { at: Int, page: Page, kind: LineKind, flags: Flags, cells: List<Text?> }

// A cell, by its line number in the transcript and its column's position.
pub data Address { at: Int, column: Size }

pub data Register {
  columns: List<Column> = [],
  conventions: Conventions = Conventions {},
  lines: List<Line> = [],
  readings: Map<Address, Text>? = none,  // a curator's, or none if there's no file of answers
}

// The row, heading or gap that's on this line of the transcript.
pub fn Register.line_at(self, at: Int) -> read Line? {
  line = try @lines.get(@lines.partition_point(earlier => earlier.at < at))
  if line.at == at { line } else { none }
}

pub fn Register.reading(self, at: Int, column: Size) -> Str? {
  readings = try @readings
  (try readings.get(Address { at, column }))[..]
}

pub fn Register.is_answered(self, at: Int, column: Size) -> Bool {
  @reading(at, column) is not none
}

// A row's number as it's typed. Any other line's is empty.
pub fn Register.written_number(self, line: Line) -> Text { line.cells[@number_index()] else "" }

pub fn Register.number_index(self) -> Size {
  @columns.find_where(column => column.kind is :number)
    else panic("a register has a column of numbers")
}

// A fault in the typing of the transcript, as opposed to a doubt about what the register says.
pub data Mistake { at: Int, message: Text }
pub data Malformed { mistakes: List<Mistake> }

type Reader { register: Register = Register {}, declared: Set<Text> = Set(), page: Page = Page {} }

spec fn are_in_order(lines: [Line]) -> Bool {
  every later in 0..lines.size {
    every earlier in 0..later { lines[earlier].at < lines[later].at }
  }
}

// Fails with every mistake, so that a typist can mend them all in one go.
pub fn read(text: Str) -> Register {
  // No two lines have the same number, so a citation names one line.
  claim if succeeds { are_in_order(result.lines) }

  var reader = Reader {}, mistakes = List<Mistake>()
  for index, line in lines_of(text) {
    reader.add(index + 1, line) catch e {
      mistakes.push(Mistake { at: index + 1, message: e.message })

      // Without its columns, every later row would look like a mistake too.
      if reader.register.columns.is_empty() { break }
    }
  }

  if mistakes.is_empty() and reader.register.columns.is_empty() {
    mistakes.push(Mistake { at: 1, message: "the transcript has no @columns line" })
  }

  if not mistakes.is_empty() { fail Malformed { mistakes } }
  reader.register
}

pub fn lines_of(text: Str) -> List<Str> {
  text.trim_prefix("\u{feff}").lines().map(line => unicode.trim(line))
}

pub fn check_ending(line: Str) {
  if line.has('\r') {
    fail refused("lines have to end in LF or CR LF, and not in CR alone")
  }
}

fn Reader.add(edit self, at: Int, line: Str) {
  // It adds at most one line, which has this number, the current page and its own flags.
  spec had = old @register.lines
  claim @register.lines == had
    or (@register.lines.last() is some(added)
      and @register.lines == had + [added]
      and added.at == at
      and added.page == old @page
      and added.flags == read_flags(line).0)

  if line.is_empty() { return }
  check_ending(line)

  (flags, body) = read_flags(line)
  directive = body.strip_prefix("@") else {
    row = read_row(@columns(), body)
    if row[@register.number_index()] is some(number) and @register.is_too_long(flags, number) {
      fail refused(Refusal.long_range.message)
    }

    return @push(at, :entry, flags, row)
  }

  name = unicode.words(directive).first() else ""
  rest = directive.strip_prefix(name) else fail refused("there's a space after the @")
  argument = unicode.trim(rest)
  if name != "heading" and flags != Flags {} {
    fail refused("only a row or a heading can be marked [x] or [+]")
  }

  match name {
    "note" => {}
    "page" => {
      if argument.is_empty() { fail refused("@page needs the page's number or name") }
      @page = Page { name: argument, at }
    }
    "heading" => @push(at, :heading, flags, read_heading(@columns(), argument))
    "gap" => @push(at, :gap, flags, List.filled(@columns().size, none))
    else => @declare(name, argument)
  }
}

fn Reader.columns(self) -> [Column] {
  if @register.columns.is_empty() { fail refused("@columns has to come before the first row") }
  @register.columns
}

fn Reader.push(edit self, at: Int, kind: LineKind, flags: Flags, take cells: List<Text?>) {
  @register.lines.push(Line { at, page: @page, kind, flags, cells })
}

// A declaration holds for the whole register, so it's made once, at the top.
fn Reader.declare(edit self, name: Str, argument: Str) {
  if name == "columns" {
    columns = read_columns(argument)
    if @register.columns.is_empty() { @register.columns = columns }
  } else {
    @register.conventions.declare(name, argument)
  }

  if not @register.lines.is_empty() { fail refused("@{name} has to come before the first row") }
  if not @declared.add(name) { fail refused("@{name} is declared twice") }
}

// Splits the marks `[x]` and `[+]` from the start of a line.
fn read_flags(line: Str) -> (Flags, Str) {
  var flags = Flags {}, rest = line
  loop {
    if (rest.strip_prefix("[x]") else rest.strip_prefix("[X]")) is some(after) {
      flags.is_crossed_out = true
      rest = unicode.trim(after)
    } else if rest.strip_prefix("[+]") is some(after) {
      flags.is_inserted = true
      rest = unicode.trim(after)
    } else {
      return (flags, rest)
    }
  }
}

// Whether this would be read as a row's first cell, and not as a flag or a directive.
fn can_begin_row(cell: Str) -> Bool { read_flags(cell).0 == Flags {} and not cell.starts_with("@") }

fn read_row(columns: [Column], row: Str) -> List<Text?> {
  cells = split_cells(row)
  if cells.size != columns.size {
    fail refused("expected {columns.size.with_noun("cell", "cells")}, but found {cells.size}")
  }

  cells.map(cell => some(cell))
}

// Whether a row would get records for a range that's too long to be anything but a slip.
fn Register.is_too_long(self, flags: Flags, number: Str) -> Bool {
  not flags.is_crossed_out and has_long_range(number, @conventions)
}

pub table Refusal | message: Str {
  changes_line    | "a row's first cell can't begin with [x], [+] or @"
  long_range      | "the range is too long"
}

// Why this text can't be put in a cell of the line, if it can't.
pub fn Register.refusal(self, line: Line, column: Size, cell: Str) -> Refusal? {
  if column == 0 and line.kind is :entry and not can_begin_row(cell) { return :changes_line }
  if @columns[column].kind is :number and @is_too_long(line.flags, cell) { return :long_range }
  none
}

// Reads `Locality: Skye | Collector: J. Smith`.
fn read_heading(columns: [Column], heading: Str) -> List<Text?> {
  var cells: List<Text?> = List.filled(columns.size, none)
  for part in split_cells(heading) {
    (name, some(value)) = part.cut(':') else fail refused("a heading is written `COLUMN: VALUE`")
    index = find_column(columns, name) else fail refused("there's no column called {name.trim()}")
    if columns[index].kind is :number { fail refused("a heading can't give a specimen's number") }
    if cells[index] is not none {
      fail refused("the heading names {columns[index].name} twice")
    }

    cells[index] = unicode.trim(value)
  }

  cells
}

pub fn split_cells(row: Str) -> List<Text> { row.split('|').map(cell => copy unicode.trim(cell)) }

fn read_columns(declaration: Str) -> List<Column> {
  var columns = List<Column>()
  for cell in split_cells(declaration) {
    column = read_column(cell)
    if find_column(columns, column.name) is not none {
      fail refused("two columns are called {column.name}")
    }

    columns.push(column)
  }

  if columns.count(column => column.kind is :number) != 1 {
    fail refused("exactly one column has to be of the kind number, as in `No: number`")
  }

  columns
}

// Reads `No: number`, or `Collector` for a column of plain text.
fn read_column(declaration: Str) -> Column {
  (before, after) = declaration.cut(':')
  name = unicode.trim(before)
  if name.is_empty() { fail refused("a column has no name") }
  kind = ColumnKind.from_name(unicode.trim(after else "text")) else {
    kinds = ColumnKind.all.map(each_kind => each_kind.name).join(", ")
    fail refused("the kind of the column {name} has to be one of: {kinds}")
  }

  Column { name, kind }
}

pub fn find_column(columns: [Column], name: Str) -> Size? {
  key = unicode.name_key(name)
  columns.find_where(column => unicode.name_key(column.name) == key)
}
