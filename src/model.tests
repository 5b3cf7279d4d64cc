// Compares the program with a slow reading of README.md, on generated registers. The model never
// parses anything. It answers each cell by looking back up the page, as a curator would.
import csv
import ./answers
import ./correction { Correction }
import ./helpers { traced, worksheet_of }
import ./records
import ./sheet
import ./transcript { Register }

table Place  | text: Str          | named: Int? = none {
  skye       | "Skye"
  mull       | "Mull"
  blank      | ""
  smudged    | "M[?]"
  ditto      | "\""
  also_ditto | "do."
  long_ditto | "Ditto."
  run_on     | "\"Skye"
  quoted     | "\"Rum\""
  note       | "same place"
  as_first   | "same place as 0"  | 0
  as_second  | "ibid. as no. 10"  | 10
  in_range   | "same place as 21" | 21
}

table Name    | text: Str {
  oak         | "Quercus robur"
  willow      | "Salix"
  variety     | "Ulmus glabra var. minor"
  new_species | "\" ilex"
  new_genus   | "Pinus do."
  third_word  | "\" \" alba"
  two_dittos  | "\" \""
  ditto       | "\""
  blank       | ""
  smudged     | "Quercus [?]"
  run_on      | "\"ilex"
  late_run_on | "Quercus \"ilex"
  dashed      | "— \" —"
}

// A part that's 0 is left out.
table When   | text: Str    | year: Int = 0 | month: Int = 0 | day: Int = 0 {
  full       | "9 May 1887" | 1887          | 5              | 9
  month_year | "July 1888"  | 1888          | 7
  year_only  | "1889"       | 1889
  day_month  | "20 March"   | 0             | 3              | 20
  month_only | "Aug"        | 0             | 8
  early_day  | "2"          | 0             | 0              | 2
  late_day   | "25"         | 0             | 0              | 25
  name_first | "May 3 1887" | 1887          | 5              | 3
  figures    | "1887-04-08" | 1887          | 4              | 8
  year_first | "1888 Feb"   | 1888          | 2
  mark_june  | "\" June"    | 0             | 6
  mark_both  | "\" June 14" | 0             | 6              | 14
  mark_six   | "\" 6"       | 0             | 0              | 6
  mark_late  | "\" 14"      | 0             | 0              | 14
  lost_month | "Ma[?] 14"
  no_month   | "4/ /1887"
  mark_year  | "\" 1890"    | 1890
  day_mark   | "12 \""      | 0             | 0              | 12
  blank      | ""
  smudged    | "[?]"
  ditto      | "\""
}

table Mark   | text: Str {
  plain      | ""
  also_plain | ""
  crossed    | "[x] "
  inserted   | "[+] "
}

type Count = Int where 1 <= it <= 3

// Now and then a row reuses the numbers of the second item.
type Numbering = own | also_own | third_own | reused

data Row { mark: Mark, numbering: Numbering, count: Count, place: Place, when: When, name: Name }

data Heading { mark: Mark, place: Place?, when: When?, name: Name? }
  where place is not none or when is not none or name is not none

type Item = row(Row) | another_row(Row) | third_row(Row) | heading(Heading) | page | gap
type Source = above | heading
type Order = day_first | month_first
type UnderBlank = query | repeat

data Book {
  follows_crossed: Bool,
  year_source: Source?,
  month_source: Source?,
  completes_backward: Bool,
  order: Order?,
  under_blank: UnderBlank?,
  items: List<Item>,
}

const first_line = 8

fn Row.first_number(self, index: Int) -> Int {
  if @numbering is :reused { 10 } else { index * 10 }
}

fn Row.numbers(self, index: Int) -> Text {
  "{@first_number(index)}-{@first_number(index) + @count - 1}"
}

fn Item.as_row(self) -> Row? {
  if self is :row(row) | :another_row(row) | :third_row(row) { row } else { none }
}

fn Item.mark(self) -> Mark {
  if self is :heading(heading) { heading.mark } else { @as_row()?.mark else :plain }
}

fn Item.text(self, index: Int) -> Text {
  match self {
    :row(row) | :another_row(row) | :third_row(row) => {
      numbers = row.numbers(index)
      "{row.mark.text}{numbers} | {row.place.text} | {row.when.text} | {row.name.text}"
    }
    :heading(heading) => {
      var parts = List<Text>()
      if heading.place is some(place) { parts.push("Place: {place.text}") }
      if heading.when is some(when) { parts.push("Date: {when.text}") }
      if heading.name is some(name) { parts.push("Name: {name.text}") }
      "{heading.mark.text}@heading {parts.join(" | ")}"
    }
    :page => "@page p"
    :gap => "@gap"
  }
}

fn Book.text(self) -> Text {
  var text = "@columns No: number | Place: place | Date: date | Name: words\n"
  text.add("@crossed-out {if @follows_crossed { "follow" } else { "skip" }}\n")
  text.add(@year_source.map(source => "@missing-year {source.name}\n") else "@note\n")
  text.add(@month_source.map(source => "@missing-month {source.name}\n") else "@note\n")
  text.add("@backward-dates {if @completes_backward { "complete" } else { "query" }}\n")
  text.add(match @order {
    some(:day_first) => "@date-order day-first\n"
    some(:month_first) => "@date-order month-first\n"
    none => "@note no order\n"
  })

  text.add(@under_blank.map(choice => "@ditto-under-blank {choice.name}\n") else "@note\n")
  for index, item in @items { text.add("{item.text(index)}\n") }
  text
}

// The items that the writer of this one could have meant, nearest first, as far as any gap.
fn Book.visible(self, index: Size) -> List<Size> {
  is_inserted = @items[index].mark() is :inserted
  var found = List<Size>()
  for upper in reverse 0..index {
    if @items[upper] is :gap { break }
    mark = @items[upper].mark()
    if mark is :crossed and not @follows_crossed { continue }
    if mark is :inserted and not is_inserted { continue }
    found.push(upper)
  }

  found
}

fn Book.place_cell(self, index: Size) -> Place? {
  if @items[index] is :heading(heading) { heading.place } else { @items[index].as_row()?.place }
}

fn Book.date_cell(self, index: Size) -> When? {
  if @items[index] is :heading(heading) { heading.when } else { @items[index].as_row()?.when }
}

fn Book.name_cell(self, index: Size) -> Name? {
  if @items[index] is :heading(heading) { heading.name } else { @items[index].as_row()?.name }
}

// The item that a ditto is read beneath. `cell` gives an item's text in the ditto's column.
fn Book.read_beneath(self, index: Size, cell: fn(Size) -> Str?) -> Size? {
  for upper in @visible(index) {
    text = cell(upper) else continue
    if text != "" or @under_blank != :repeat { return upper }
  }

  none
}

// The item that supplies this one's place, or none if it has no known place.
fn Book.place_source(self, index: Size) -> Size? {
  place = try @place_cell(index)
  match place {
    :skye | :mull | :quoted => index
    :blank | :smudged | :run_on => none
    :ditto | :also_ditto | :long_ditto | :note => {
      @place_source(try @read_beneath(index, upper => @place_cell(upper)?.text))
    }
    :as_first | :as_second | :in_range => @place_source(try @holder(index, try place.named))
  }
}

// The rows above this item that have a record with this number.
fn Book.rows_with(self, index: Size, number: Int) -> List<Size> {
  List.filled_by(index, upper => Size(upper)).filter(upper => {
    @items[upper].as_row() is some(row)
      and row.first_number(upper) <= number < row.first_number(upper) + row.count
      and row.mark is not :crossed
  })
}

// The only one of those that this item's writer could have meant.
fn Book.holder(self, index: Size, number: Int) -> Size? {
  holders = @rows_with(index, number).filter(upper => {
    @items[upper].mark() is not :inserted or @items[index].mark() is :inserted
  })

  if holders is [only] { only } else { none }
}

data Word { text: Text, line: Int }

// The words of this item's name, or none if it has no known name.
fn Book.name(self, index: Size) -> List<Word>? {
  upper = @read_beneath(index, upper => @name_cell(upper)?.text)
  above = if upper is some(found) { @name(found) } else { none }
  line = index + first_line
  match try @name_cell(index) {
    :oak | :willow | :variety => {
      (try @name_cell(index)).text.words().map(word => Word { text: word, line })
    }
    :new_species => [try (try above).get(0), Word { text: "ilex", line }]
    :new_genus => [Word { text: "Pinus", line }, try (try above).get(1)]
    :third_word => [try (try above).get(0), try (try above).get(1), Word { text: "alba", line }]
    :two_dittos => copy (try above).first_items(2)
    :ditto => above
    :blank | :smudged | :run_on | :late_run_on | :dashed => none
  }
}

fn cited_name(words: [Word]) -> Text {
  name = words.map(word => word.text).join(" ")
  if words.all(word => word.line == words[0].line) { return "{name} line {words[0].line}" }
  "{name} {words.map(word => "{word.text} line {word.line}").join("; ")}"
}

// A part is -1 if it's unknown, and 0 if the date doesn't have it. Only a known part has a line.
data Parts {
  year: Int = -1,
  month: Int = -1,
  day: Int = -1,
  year_cell: When? = none,
  month_cell: When? = none,
  year_line: Int = 0,
  month_line: Int = 0,
  day_line: Int = 0,
}

fn Parts.with_year_of(self, lender: Parts) -> Parts {
  Parts { ..self, year: lender.year, year_cell: lender.year_cell, year_line: lender.year_line }
}

// What the cell itself gives.
fn When.parts(self, index: Size) -> Parts {
  line = index + first_line
  Parts {
    year: @year,
    month: @month,
    day: @day,
    year_cell: if @year == 0 { none } else { some(self) },
    month_cell: if @month == 0 { none } else { some(self) },
    year_line: line,
    month_line: line,
    day_line: line,
  }
}

// `earlier` has the date of each item above this one.
fn Book.date(self, index: Size, earlier: [Parts]) -> Parts {
  when = @date_cell(index) else return Parts {}
  if when is :blank | :smudged | :lost_month | :no_month { return Parts {} }
  if when is :ditto { return @date_above(index, earlier) }
  if when is :mark_six | :mark_late | :mark_year | :day_mark {
    return @marked_date(index, when, earlier)
  }

  if when is :mark_june | :mark_both { return @marked_june(index, when, earlier) }

  own = when.parts(index)
  if own.year != 0 { return own }

  year_lender = @lent_date(index, own, @year_source, earlier)
  if own.month != 0 { return own.with_year_of(year_lender) }
  month_lender = @lent_date(index, own, @month_source, earlier)
  if month_lender.month > 0 {
    return Parts { ..month_lender, day: own.day, day_line: own.day_line }
  }

  Parts { ..own, month: -1 }.with_year_of(year_lender)
}

fn Book.date_above(self, index: Size, earlier: [Parts]) -> Parts {
  upper = @read_beneath(index, upper => @date_cell(upper)?.text)
  upper.map(found => earlier[found]) else Parts {}
}

// The date that fills in what `own` leaves out.
fn Book.lent_date(self, index: Size, own: Parts, source: Source?, earlier: [Parts]) -> Parts {
  if source is none { return Parts {} }
  if source is some(:heading) { return @lent_by_heading(index, own, earlier) }
  found = @last_dated(index) else return Parts {}
  if @completes_backward { return earlier[found] }
  steps_back = if own.month == 0 {
    own.day < @last_day(found, earlier)
  } else {
    0 < own.month < @last_month(found, earlier)
  }

  if steps_back { Parts {} } else { earlier[found] }
}

fn Book.lent_by_heading(self, index: Size, own: Parts, earlier: [Parts]) -> Parts {
  heading = @dated_heading(index) else return Parts {}
  has_stepped_back = @is_behind(heading, index, own, earlier) or @visible(index).any(upper => {
    @dated_heading(upper) == heading
      and @is_behind(heading, upper, @yearless_parts(upper, earlier), earlier)
  })

  if has_stepped_back and not @completes_backward { Parts {} } else { earlier[heading] }
}

fn Book.dated_heading(self, index: Size) -> Size? {
  @visible(index).first_where(upper => {
    @items[upper] is :heading(heading)
      and heading.when is not none
      and not @items[upper..index].has(:page)
  })
}

// What this item's cell gave, if it left out its year.
fn Book.yearless_parts(self, index: Size, earlier: [Parts]) -> Parts {
  when = @date_cell(index) else return Parts {}
  match when {
    :day_month | :month_only | :early_day | :late_day => when.parts(index)
    :mark_june if earlier[index].day < 0 => earlier[index]
    else => Parts {}
  }
}

// Whether `own` would borrow from the heading, but comes before a date that's been given since.
fn Book.is_behind(self, heading: Size, index: Size, own: Parts, earlier: [Parts]) -> Bool {
  top = earlier[heading]
  since = @visible(index).filter(upper => upper >= heading).map(upper => earlier[upper])
  if own.month > 0 {
    last = since.first_where(date => date.month > 0 and date.year > 0 and date.year == top.year)
    return @year_source == :heading and own.month < (last?.month else 0)
  }

  of_month = since.filter(date => {
    date.month > 0
      and date.month == top.month
      and (date.year == top.year or min(date.year, top.year) < 0)
  })

  last_day = of_month.first_where(date => date.day > 0)?.day else 0
  has_moved_on =
    since.first_where(date => date.month > 0) is some(last) and last.is_after_month_of(top)
  @month_source == :heading and own.month == 0 and (own.day < last_day or has_moved_on)
}

fn Parts.is_after_month_of(self, other: Parts) -> Bool {
  years_on = if min(@year, other.year) > 0 { @year - other.year } else { 0 }
  other.month > 0 and 12 * years_on + @month > other.month
}

fn Book.last_dated(self, index: Size) -> Size? {
  @visible(index).first_where(upper => @date_cell(upper) is not none | some(:blank))
}

// This item's month. If that's unknown, it looks back up the page for as long as the year lasts.
fn Book.last_month(self, index: Size, earlier: [Parts]) -> Int {
  date = earlier[index]
  if date.month >= 0 { return date.month }
  upper = @last_dated(index) else return 0
  if date.year > 0 and earlier[upper].year == date.year { @last_month(upper, earlier) } else { 0 }
}

// The same for its day, for as long as the month lasts.
fn Book.last_day(self, index: Size, earlier: [Parts]) -> Int {
  date = earlier[index]
  if date.day >= 0 { return date.day }
  upper = @last_dated(index) else return 0
  if date.year > 0 and earlier[upper].year != date.year { return 0 }
  if date.month > 0 and earlier[upper].month == date.month { @last_day(upper, earlier) } else { 0 }
}

fn Parts.has_leading_year(self) -> Bool { @year_cell is some(:figures | :year_first) }

// The mark before June is the year beneath a leading year, and otherwise the day. Then a number
// after June is a year if a month is known above. It has no century, since these registers don't
// declare their years.
fn Book.marked_june(self, index: Size, when: When, earlier: [Parts]) -> Parts {
  above = @date_above(index, earlier)
  own = when.parts(index)
  if above.has_leading_year() {
    return Parts { ..own, month_cell: :year_first }.with_year_of(above)
  }

  june = Parts { ..own, year: -1, day: -1, month_cell: :day_month }
  if when is :mark_both {
    return if above.month > 0 { june } else { Parts {} }
  }

  june.with_year_of(@lent_date(index, june, @year_source, earlier))
}

// A date that has a mark beside a number.
fn Book.marked_date(self, index: Size, when: When, earlier: [Parts]) -> Parts {
  above = @date_above(index, earlier)
  has_month = above.month > 0
  line = index + first_line
  with_day = Parts { ..above, day: when.day, day_line: line }
  if when is :mark_year {
    return Parts {
      ..above,
      year: when.year,
      year_cell: when,
      year_line: line,
      month: if has_month { above.month } else { -1 },
      day: 0,
    }
  }

  is_under_name = above.month_cell is some(:name_first | :month_year | :month_only)
  if when is :mark_six | :mark_late {
    if above.has_leading_year() and not is_under_name {
      is_in_letters = has_month and above.month_cell is some(:full | :day_month | :year_first)
      return if is_in_letters { with_day } else { Parts {} }
    }

    // The 14 may be a year, as it may in `May 14`.
    if when is :mark_late { return Parts {} }
    if is_under_name { return with_day }
    if @order != :month_first { return Parts {} }
  } else if @order == :month_first and above.month_cell is not some(:full | :day_month) {
    return Parts {}
  }

  // With no day above, the number may be the month instead, unless that's written as a name.
  if has_month and (above.day != 0 or is_under_name) { return with_day }
  may_be_under_year = above.text().is_empty() or (above.day == 0 and not is_under_name)
  if when is :day_mark and may_be_under_year { return Parts {} }
  year_lender = @lent_date(index, Parts {}, @year_source, earlier)
  Parts { day: when.day, day_line: line }.with_year_of(year_lender)
}

fn Parts.text(self) -> Text {
  if @year < 0 and @month <= 0 and @day <= 0 { return "" }
  var text = if @year < 0 { "XXXX" } else { "{@year}" }
  for part in [@month, @day] {
    if part != 0 {
      text.add(if part < 0 { "-XX" } else { "-{part.zero_pad(2)}" })
    }
  }

  text
}

// The lines that are cited for the known parts.
fn Parts.lines(self) -> Text {
  parts = [("year", @year, @year_line), ("month", @month, @month_line), ("day", @day, @day_line)]
  if parts.all(((_, part, line)) => part == 0 or (part > 0 and line == @year_line)) {
    return "line {@year_line}"
  }

  parts.filter(((_, part, _)) => part > 0).map(((name, _, line)) => "{name} line {line}").join("; ")
}

fn Book.expected(self) -> List<Text> {
  var rows = List<Text>(), dates = List<Parts>()
  for index, item in @items {
    dates.push(@date(index, dates))
    row = item.as_row() else continue
    if row.mark is :crossed { continue }
    place = @place_source(index).map(source => {
      "{@place_cell(source)?.text else ""} line {source + first_line}"
    })

    name = @name(index).map(words => cited_name(words))
    date = "{dates[index].text()} {dates[index].lines()}"
    for offset in 0..row.count {
      number = row.first_number(index) + offset
      rows.push("{number} / {place else ""} / {date.trim()} / {name else ""}")
    }
  }

  rows
}

const column_names: [Str; 4] = ["No", "Place", "Date", "Name"]

const sheet_header: List<Str> = [
  "No", "Place", "Date", "Name", "(page)", "(line)", "(inserted)", "No (written)",
  "Place (written)", "Place (how)", "Place (source)", "Date (written)", "Date (how)",
  "Date (source)", "Name (written)", "Name (how)", "Name (source)", "(answered)",
]

// The position of this column in a row of a book's sheet.
fn sheet_column(name: Str) -> Size {
  sheet_header.find(name) else panic("the sheet has the column")
}

fn sheet_rows(text: Str) -> List<List<Text>> { rows_of(transcript.read(text)) }

fn rows_of(register: Register) -> List<List<Text>> {
  var out = List<u8>()
  sheet.write(records.expand(register), :program, bytes => out.extend(bytes))
  csv.rows(out.utf8() else panic("the sheet is text"), ',').split_off(1)
}

// The value in this column, with the sources of what's known of it.
fn cited(row: [Text], name: Str) -> Text {
  value = row[sheet_column(name)]
  if value.is_empty() { return "" }
  sources = row[sheet_column("{name} (source)")].split_text("; ")
  "{value} {sources.filter(source => not source.contains(":")).join("; ")}"
}

fn Book.found(self) -> List<Text> {
  sheet_rows(@text()).map(row => {
    "{row[0]} / {cited(row, "Place")} / {cited(row, "Date")} / {cited(row, "Name")}"
  })
}

test "the sheet matches the model" (book: Book) { expect book.found() == book.expected() }

test "the sheet matches the model where most dates borrow from a heading" (
  book: Book,
  heading: Heading,
) {
  when = each(When.full, When.year_first, When.year_only, When.month_only)
  var headed = Book { ..book, completes_backward: false }
  if each(true, false) { headed.year_source = :heading } else { headed.month_source = :heading }
  headed.items.retain(item => item is not :page | :gap)
  headed.items.insert(0, :heading(Heading { ..heading, mark: :plain, when }))
  expect headed.found() == headed.expected()
}

// The book with a row of blanks above each item.
fn Book.spaced(self, mark: Mark) -> Book {
  blanks = Row { mark, numbering: :own, count: 1, place: :blank, when: :blank, name: :blank }
  Book { ..self, items: @items.flat_map(item => [Item.row(blanks), item]) }
}

test "the sheet matches the model where every ditto is beneath a blank" (book: Book, mark: Mark) {
  spaced = Book { ..book.spaced(mark), under_blank: :repeat }
  expect spaced.found() == spaced.expected()
}

data Cells { mark: Mark, place: Place, when: When, name: Name }

// Unlike the model, this also compares `(how)` and the reason that a value is unknown.
test "a ditto beneath blanks is read just as if they weren't there" (rows: List<Cells>) {
  kind = each("place", "date", "words")
  source = each("above", "heading")
  var spaced: List<Text> = ["@heading Cell: May 1887"], closed_up = copy spaced
  for index, row in rows {
    cell = match kind {
      "place" => row.place.text
      "date" => row.when.text
      else => row.name.text
    }

    line = if cell.is_empty() { "@note" } else { "{row.mark.text}{index} | {cell}" }
    spaced.append(["B{index} |", line])
    closed_up.append(["@note", line])
  }

  declared: List<Str> = ["@missing-year {source}", "@missing-month {source}"]
  repeated = traced(kind, spaced.map(line => line[..]), declared + ["@ditto-under-blank repeat"])
  expect repeated.filter(value => not value.starts_with("<blank"))
    == traced(kind, closed_up.map(line => line[..]), declared)
}

test "a note that finds no line says why" (book: Book) {
  rows = sheet_rows(book.text())
  for index, item in book.items {
    number = item.as_row()?.place.named else continue
    if item.mark() is :crossed or book.holder(index, number) is not none { continue }
    above = book.rows_with(index, number)
    is_only_inserted = item.mark() is not :inserted
      and not above.is_empty()
      and above.all(upper => book.items[upper].mark() is :inserted)
    why = if is_only_inserted {
      "is only on a later insertion"
    } else {
      "isn't on exactly one line above"
    }

    line = "{index + first_line}"
    row = rows.first_where(cells => cells[sheet_column("(line)")] == line)
      else panic("the row has a record")
    expect row.has("line {line}: the number in the note {why}")
  }
}

// The rows that aren't insertions. An insertion may change the wording of just one of their
// queries.
fn older_rows(text: Str) -> List<List<Text>> {
  sheet_rows(text).filter(cells => cells[sheet_column("(inserted)")] == "no").map(cells => {
    cells.map(
      cell => cell.replace("is only on a later insertion", "isn't on exactly one line above")
    )
  })
}

test "an insertion or a skipped line changes no older record" (
  book: Book,
  at: u8,
  row: Row,
  heading: Heading,
) {
  var with_row = Book { ..book, follows_crossed: false }
  index = Int(at) % (book.items.size + 1)
  mark = each(Mark.inserted, Mark.crossed)
  added = each(Item.row(Row { ..row, mark }), Item.heading(Heading { ..heading, mark }))
  with_row.items.insert(index, added)
  var lines = with_row.text().lines().map(line => copy line)
  lines[index + first_line - 1] = "@note"

  expect older_rows(with_row.text()) == older_rows(lines.join("\n"))
}

// The records whose rows come, go or change if this line of the transcript is retyped.
fn differing_records(text: Str, at: Size, retyped: Str) -> List<Text> {
  var lines = text.lines()
  lines[at - 1] = retyped
  records_between(sheet_rows(text), sheet_rows(lines.join("\n")))
}

fn records_between(before: [List<Text>], after: [List<Text>]) -> List<Text> {
  differing = (before + after).filter(row => not before.has(row) or not after.has(row))
  names = differing.map(row => {
    "{if row[0].is_empty() { "no number" } else { row[0][..] }} (line {row[sheet_column("(line)")]})"
  })

  Set.of(names).keys().sorted()
}

fn listed_records(text: Str, proposed: Correction) -> List<Text> {
  register = transcript.read(text)
  listed_between(register, correction.apply(proposed, text, register))
}

fn listed_between(register: Register, corrected: Register) -> List<Text> {
  var listed = List<Text>()
  correction.each_affected(records.expand(register), records.expand(corrected), line => {
    listed.push(line.cut(':').0)
  })

  listed.sorted()
}

test "the affected records are those whose rows differ" (book: Book, at: u8, item: Item) {
  if book.items.is_empty() { return }
  index = Int(at) % book.items.size
  proposed = Correction { at: index + first_line, column: none, text: item.text(index) }
  expect listed_records(book.text(), proposed)
    == differing_records(book.text(), proposed.at, proposed.text)
}

// The first two of these make some numbers unreadable.
table Declaration | text: Str {
  illegible       | "@illegible 1"
  ditto           | "@ditto 0-0 | 10-11 | skye"
  same_place      | "@same-place mull"
  years           | "@years 1900-1920"
  withdrawn       | "@note"
}

test "a corrected declaration affects just the records whose rows differ" (
  book: Book,
  was: Declaration,
  now: Declaration,
) {
  text = book.text().replace("@crossed-out skip", was.text)
  expect listed_records(text, Correction { at: 2, column: none, text: now.text })
    == differing_records(text, 2, now.text)
}

test "a corrected cell affects what retyping its row would" (book: Book, at: u8, row: Row) {
  if book.items.is_empty() { return }
  index = Int(at) % book.items.size
  mark = book.items[index].as_row()?.mark else return
  (position, column, text) = each(
    (0, "No", "11-12, 21"),
    (0, "No", "[?]"),
    (1, "Place", row.place.text),
    (2, "Date", row.when.text),
    (3, "Name", row.name.text),
  )

  var cells = book.items[index].text(index).trim_prefix(mark.text).split('|').map(cell => copy cell)
  cells[position] = text
  proposed = Correction { at: index + first_line, column: copy column, text }
  expect listed_records(book.text(), proposed)
    == differing_records(book.text(), proposed.at, mark.text + cells.join("|"))
}

test "the worksheet counts the rows of the sheet that cite a query on each cell" (book: Book) {
  rows = sheet_rows(book.text())
  var expected = List<(Int, Text)>()
  for index in 0..book.items.size {
    line = "line {index + first_line}"
    page = if book.items[..index].has(:page) { "page p, " } else { "" }
    for column in 1..4 {
      source = sheet_column("{column_names[column]} (source)")
      count = rows.count(row => row[source].contains("{line}:"))
      note = "@note {page}{line}, {column_names[column]}, {count.with_noun("record", "records")}"
      if count > 0 { expected.push((count, note)) }
    }
  }

  notes = worksheet_of([book.text()]).filter(line => line.has('@') and not line.contains(", No,"))
  expect notes.map(note => copy note.cut(':').0)
    == expected.sorted_by(((count, _)) => -count).map(((_, note)) => note)
}

type ColumnIndex = Int where 0 <= it <= 3

fn Book.cell(self, index: Size, column: ColumnIndex) -> Text? {
  match column {
    0 => @items[index].as_row().map(row => row.numbers(index))
    1 => @place_cell(index)?.text
    2 => @date_cell(index)?.text
    else => @name_cell(index)?.text
  }
}

// A curator finds that a cell says what `row` has in that column.
data Finding { at: u8, column: ColumnIndex, row: Row }

fn Item.retyped(self, finding: Finding) -> Item {
  found = finding.row
  match (self, @as_row(), finding.column) {
    (_, some(row), 0) => :row(Row { ..row, numbering: found.numbering, count: found.count })
    (_, some(row), 1) => :row(Row { ..row, place: found.place })
    (_, some(row), 2) => :row(Row { ..row, when: found.when })
    (_, some(row), 3) => :row(Row { ..row, name: found.name })
    (:heading(heading), _, 1) => :heading(Heading { ..heading, place: found.place })
    (:heading(heading), _, 2) => :heading(Heading { ..heading, when: found.when })
    (:heading(heading), _, 3) => :heading(Heading { ..heading, name: found.name })
    else => panic("the item has the cell")
  }
}

// The same findings in two forms: typed into the book, and as answers, by their line and column.
data Review { retyped: Book, answers: Map<(Int, Int), Text> = Map() }

fn Book.review(self, findings: [Finding]) -> Review {
  var review = Review { retyped: self }
  if @items.is_empty() { return review }
  for finding in findings {
    index = Int(finding.at) % @items.size
    line = index + first_line
    written = @cell(index, finding.column) else continue
    var retyped = copy review.retyped
    retyped.items[index] = retyped.items[index].retyped(finding)
    reading = retyped.cell(index, finding.column) else panic("it still has the cell")
    if written.is_empty() or reading.is_empty() { continue }

    review.retyped = retyped
    review.answers[(line, finding.column)] =
      "{line}|{@cell(index, 0) else ""}|{column_names[finding.column]}|{written}|{reading}"
  }

  review
}

// A source from the retyped book's sheet, as it should be with answers. A query ends in its reason.
fn Review.recited(self, source: Str, column: Int) -> Text {
  parts = source.split_text("; ").map(part => {
    is_answered = part.cut_last(' ').1?.to_int() is some(line) and @answers.has((line, column))
    if is_answered { part.replace("line", "answer to line") } else { copy part }
  })

  parts.join("; ")
}

// The same for a whole row.
fn Review.expected_row(self, book: Book, take row: List<Text>) -> List<Text> {
  line = row[sheet_column("(line)")].to_int() else panic("a record has a line")
  var names = List<Str>()
  for column in 0..4 {
    name = column_names[column]
    is_answered = @answers.has((line, column))
    row[sheet_column("{name} (written)")] =
      book.cell(line - first_line, column) else panic("a row has every cell")
    var cites_answer = false
    if name != "No" {
      how = sheet_column("{name} (how)")
      source = sheet_column("{name} (source)")
      if is_answered and not row[how].contains("unknown") { row[how] = "answered" }
      row[source] = @recited(row[source], column)
      cites_answer = row[source].contains("answer")
    }

    if is_answered or cites_answer { names.push(name) }
  }

  row + [names.join("; ")]
}

// The register, and how many of the answers were left out.
fn with_answers(text: Str, given: [Text]) -> (Register, Int) {
  var register = transcript.read(text)
  mistakes = answers.apply(given.join("\n"), edit register)
  (register, mistakes.size)
}

test "answers give the sheet that retyping would, but for how it's traced" (
  book: Book,
  findings: List<Finding>,
) {
  review = book.review(findings)
  (register, left_out) = with_answers(book.text(), review.answers.values())
  expect left_out == 0
  expect rows_of(register)
    == sheet_rows(review.retyped.text()).map(row => review.expected_row(book, row))
  expect records.expand(register).queries
    == records.expand(transcript.read(review.retyped.text())).queries
}

test "every cell on a worksheet can be answered where it stands" (book: Book) {
  filled = worksheet_of([book.text()]).map(line => "{line} 7")
  (register, left_out) = with_answers(book.text(), filled)
  expect left_out == 0
  expect register.readings?.size == filled.count(line => line.has('|'))
}

test "a correction loses just the answers whose cell or number it changes" (
  book: Book,
  findings: List<Finding>,
  change: Finding,
  item: Item,
) {
  if book.items.is_empty() { return }
  index = Int(findings.first()?.at else change.at) % book.items.size
  var edited = copy book
  is_one_cell = each(true, false) and book.cell(index, change.column) is not none
  edited.items[index] = if is_one_cell { book.items[index].retyped(change) } else { item }

  given = book.review(findings).answers
  var kept = copy given
  kept.retain(((line, column), _) => {
    [0, column].all(
      part => edited.cell(line - first_line, part) == book.cell(line - first_line, part)
    )
  })

  before = with_answers(book.text(), given.values()).0
  (after, left_out) = with_answers(edited.text(), given.values())
  expect left_out == given.size - kept.size
  expect listed_between(before, after)
    == records_between(rows_of(before), rows_of(with_answers(edited.text(), kept.values()).0))
}
