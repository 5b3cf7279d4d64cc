// Compares the program with a slow model of README.md, on generated registers. The model never
// parses anything. It works out each cell by looking back up the page, as a curator would.
import ./books {
  Book, Flag, Heading, Item, Row, Source, When, first_line, sheet_column, sheet_rows,
}

// The items that the writer of this one could have meant, nearest first, as far as any gap.
fn Book.visible(self, index: Size) -> List<Size> {
  is_inserted = @items[index].flag() is :inserted
  var found = List<Size>()
  for upper in reverse 0..index {
    if @items[upper] is :gap { break }
    flag = @items[upper].flag()
    if flag is :crossed and not @follows_crossed { continue }
    if flag is :inserted and not is_inserted { continue }
    found.push(upper)
  }

  found
}

// The item that a ditto is read beneath. `cell` gives an item's text in the ditto's column.
fn Book.read_beneath(self, index: Size, cell: fn(Size) -> Str?) -> Size? {
  for upper in @visible(index) {
    text = cell(upper) else continue
    if text != "" or @under_blank != :repeat { return upper }
  }

  none
}

// The item that supplies this one's place, or none if it has no known place.
fn Book.place_source(self, index: Size) -> Size? {
  place = try @place_cell(index)
  match place {
    :skye | :mull | :quoted => index
    :blank | :smudged | :run_on => none
    :ditto | :also_ditto | :long_ditto | :note => {
      @place_source(try @read_beneath(index, upper => @place_cell(upper)?.text))
    }
    :as_first | :as_second | :in_range => @place_source(try @holder(index, try place.named))
  }
}

// The rows above this item that have a record with this number.
fn Book.rows_with(self, index: Size, number: Int) -> List<Size> {
  List.filled_by(index, upper => Size(upper)).filter(upper => {
    @items[upper].as_row() is some(row)
      and row.first_number(upper) <= number < row.first_number(upper) + row.count
      and row.flag is not :crossed
  })
}

// The only one of those that this item's writer could have meant.
fn Book.holder(self, index: Size, number: Int) -> Size? {
  holders = @rows_with(index, number).filter(upper => {
    @items[upper].flag() is not :inserted or @items[index].flag() is :inserted
  })

  if holders is [only] { only } else { none }
}

data Word { text: Text, line: Int }

// The words of this item's name, or none if it has no known name.
fn Book.name(self, index: Size) -> List<Word>? {
  upper = @read_beneath(index, upper => @name_cell(upper)?.text)
  above = if upper is some(found) { @name(found) } else { none }
  line = index + first_line
  match try @name_cell(index) {
    :oak | :willow | :variety => {
      (try @name_cell(index)).text.words().map(word => Word { text: word, line })
    }
    :new_species => [try (try above).get(0), Word { text: "ilex", line }]
    :new_genus => [Word { text: "Pinus", line }, try (try above).get(1)]
    :third_word => [try (try above).get(0), try (try above).get(1), Word { text: "alba", line }]
    :two_dittos => copy (try above).first_items(2)
    :ditto => above
    :blank | :smudged | :run_on | :late_run_on | :dashed => none
  }
}

fn cited_name(words: [Word]) -> Text {
  name = words.map(word => word.text).join(" ")
  if words.all(word => word.line == words[0].line) { return "{name} line {words[0].line}" }
  "{name} {words.map(word => "{word.text} line {word.line}").join("; ")}"
}

// A part is -1 if it's unknown, and 0 if the date doesn't have it. Only a known part has a line.
data Parts {
  year: Int = -1,
  month: Int = -1,
  day: Int = -1,
  year_cell: When? = none,
  month_cell: When? = none,
  year_line: Int = 0,
  month_line: Int = 0,
  day_line: Int = 0,
}

fn Parts.with_year_of(self, lender: Parts) -> Parts {
  Parts { ..self, year: lender.year, year_cell: lender.year_cell, year_line: lender.year_line }
}

// What the cell itself gives.
fn When.parts(self, index: Size) -> Parts {
  line = index + first_line
  Parts {
    year: @year,
    month: @month,
    day: @day,
    year_cell: if @year == 0 { none } else { some(self) },
    month_cell: if @month == 0 { none } else { some(self) },
    year_line: line,
    month_line: line,
    day_line: line,
  }
}

// `earlier` has the date of each item above this one.
fn Book.date(self, index: Size, earlier: [Parts]) -> Parts {
  when = @date_cell(index) else return Parts {}
  if when is :blank | :smudged | :lost_month | :no_month { return Parts {} }
  if when is :ditto { return @date_above(index, earlier) }
  if when is :mark_six | :mark_late | :mark_year | :day_mark {
    return @marked_date(index, when, earlier)
  }

  if when is :mark_june | :mark_both { return @marked_june(index, when, earlier) }

  own = when.parts(index)
  if own.year != 0 { return own }

  year_lender = @lent_date(index, own, @year_source, earlier)
  if own.month != 0 { return own.with_year_of(year_lender) }
  month_lender = @lent_date(index, own, @month_source, earlier)
  if month_lender.month > 0 {
    return Parts { ..month_lender, day: own.day, day_line: own.day_line }
  }

  Parts { ..own, month: -1 }.with_year_of(year_lender)
}

fn Book.date_above(self, index: Size, earlier: [Parts]) -> Parts {
  upper = @read_beneath(index, upper => @date_cell(upper)?.text)
  upper.map(found => earlier[found]) else Parts {}
}

// The date that fills in what `own` leaves out.
fn Book.lent_date(self, index: Size, own: Parts, source: Source?, earlier: [Parts]) -> Parts {
  if source is none { return Parts {} }
  if source is some(:heading) { return @lent_by_heading(index, own, earlier) }
  found = @last_dated(index) else return Parts {}
  if @completes_backward { return earlier[found] }
  steps_back = if own.month == 0 {
    own.day < @last_day(found, earlier)
  } else {
    0 < own.month < @last_month(found, earlier)
  }

  if steps_back { Parts {} } else { earlier[found] }
}

fn Book.lent_by_heading(self, index: Size, own: Parts, earlier: [Parts]) -> Parts {
  heading = @dated_heading(index) else return Parts {}
  has_stepped_back = @is_behind(heading, index, own, earlier) or @visible(index).any(upper => {
    @dated_heading(upper) == heading
      and @is_behind(heading, upper, @yearless_parts(upper, earlier), earlier)
  })

  if has_stepped_back and not @completes_backward { Parts {} } else { earlier[heading] }
}

fn Book.dated_heading(self, index: Size) -> Size? {
  @visible(index).first_where(upper => {
    @items[upper] is :heading(heading)
      and heading.when is not none
      and not @items[upper..index].has(:page)
  })
}

// What this item's cell gave, if it left out its year.
fn Book.yearless_parts(self, index: Size, earlier: [Parts]) -> Parts {
  when = @date_cell(index) else return Parts {}
  match when {
    :day_month | :month_only | :early_day | :late_day => when.parts(index)
    :mark_june if earlier[index].day < 0 => earlier[index]
    else => Parts {}
  }
}

// Whether `own` would borrow from the heading, but comes before a date that's been given since.
fn Book.is_behind(self, heading: Size, index: Size, own: Parts, earlier: [Parts]) -> Bool {
  top = earlier[heading]
  since = @visible(index).filter(upper => upper >= heading).map(upper => earlier[upper])
  if own.month > 0 {
    last = since.first_where(date => date.month > 0 and date.year > 0 and date.year == top.year)
    return @year_source == :heading and own.month < (last?.month else 0)
  }

  of_month = since.filter(date => {
    date.month > 0
      and date.month == top.month
      and (date.year == top.year or min(date.year, top.year) < 0)
  })

  last_day = of_month.first_where(date => date.day > 0)?.day else 0
  has_moved_on =
    since.first_where(date => date.month > 0) is some(last) and last.is_after_month_of(top)
  @month_source == :heading and own.month == 0 and (own.day < last_day or has_moved_on)
}

fn Parts.is_after_month_of(self, other: Parts) -> Bool {
  years_on = if min(@year, other.year) > 0 { @year - other.year } else { 0 }
  other.month > 0 and 12 * years_on + @month > other.month
}

fn Book.last_dated(self, index: Size) -> Size? {
  @visible(index).first_where(upper => @date_cell(upper) is not none | some(:blank))
}

// This item's month. If that's unknown, it looks back up the page for as long as the year lasts.
fn Book.last_month(self, index: Size, earlier: [Parts]) -> Int {
  date = earlier[index]
  if date.month >= 0 { return date.month }
  upper = @last_dated(index) else return 0
  if date.year > 0 and earlier[upper].year == date.year { @last_month(upper, earlier) } else { 0 }
}

// The same for its day, for as long as the month lasts.
fn Book.last_day(self, index: Size, earlier: [Parts]) -> Int {
  date = earlier[index]
  if date.day >= 0 { return date.day }
  upper = @last_dated(index) else return 0
  if date.year > 0 and earlier[upper].year != date.year { return 0 }
  if date.month > 0 and earlier[upper].month == date.month { @last_day(upper, earlier) } else { 0 }
}

fn Parts.has_leading_year(self) -> Bool { @year_cell is some(:figures | :year_first) }

// The mark before June is the year beneath a leading year, and otherwise the day. Then a number
// after June is a year if a month is known above. It has no century, since these registers don't
// declare their years.
fn Book.marked_june(self, index: Size, when: When, earlier: [Parts]) -> Parts {
  above = @date_above(index, earlier)
  own = when.parts(index)
  if above.has_leading_year() {
    return Parts { ..own, month_cell: :year_first }.with_year_of(above)
  }

  june = Parts { ..own, year: -1, day: -1, month_cell: :day_month }
  if when is :mark_both {
    return if above.month > 0 { june } else { Parts {} }
  }

  june.with_year_of(@lent_date(index, june, @year_source, earlier))
}

// A date that has a mark beside a number.
fn Book.marked_date(self, index: Size, when: When, earlier: [Parts]) -> Parts {
  above = @date_above(index, earlier)
  has_month = above.month > 0
  line = index + first_line
  with_day = Parts { ..above, day: when.day, day_line: line }
  if when is :mark_year {
    return Parts {
      ..above,
      year: when.year,
      year_cell: when,
      year_line: line,
      month: if has_month { above.month } else { -1 },
      day: 0,
    }
  }

  is_under_name = above.month_cell is some(:name_first | :month_year | :month_only)
  if when is :mark_six | :mark_late {
    if above.has_leading_year() and not is_under_name {
      is_in_letters = has_month and above.month_cell is some(:full | :day_month | :year_first)
      return if is_in_letters { with_day } else { Parts {} }
    }

    // The 14 may be a year, as it may in `May 14`.
    if when is :mark_late { return Parts {} }
    if is_under_name { return with_day }
    if @order != :month_first { return Parts {} }
  } else if @order == :month_first and above.month_cell is not some(:full | :day_month) {
    return Parts {}
  }

  // With no day above, the number may be the month instead, unless that's written as a name.
  if has_month and (above.day != 0 or is_under_name) { return with_day }
  may_be_under_year = above.text().is_empty() or (above.day == 0 and not is_under_name)
  if when is :day_mark and may_be_under_year { return Parts {} }
  year_lender = @lent_date(index, Parts {}, @year_source, earlier)
  Parts { day: when.day, day_line: line }.with_year_of(year_lender)
}

fn Parts.text(self) -> Text {
  if @year < 0 and @month <= 0 and @day <= 0 { return "" }
  var text = if @year < 0 { "XXXX" } else { "{@year}" }
  for part in [@month, @day] {
    if part != 0 {
      text.add(if part < 0 { "-XX" } else { "-{part.zero_pad(2)}" })
    }
  }

  text
}

// The lines that are cited for the known parts.
fn Parts.lines(self) -> Text {
  parts = [("year", @year, @year_line), ("month", @month, @month_line), ("day", @day, @day_line)]
  if parts.all(((_, part, line)) => part == 0 or (part > 0 and line == @year_line)) {
    return "line {@year_line}"
  }

  parts.filter(((_, part, _)) => part > 0).map(((name, _, line)) => "{name} line {line}").join("; ")
}

fn Book.expected(self) -> List<Text> {
  var rows = List<Text>(), dates = List<Parts>()
  for index, item in @items {
    dates.push(@date(index, dates))
    row = item.as_row() else continue
    if row.flag is :crossed { continue }
    place = @place_source(index).map(source => {
      "{@place_cell(source)?.text else ""} line {source + first_line}"
    })

    name = @name(index).map(words => cited_name(words))
    date = "{dates[index].text()} {dates[index].lines()}"
    for offset in 0..row.count {
      number = row.first_number(index) + offset
      rows.push("{number} / {place else ""} / {date.trim()} / {name else ""}")
    }
  }

  rows
}

// The value in this column, with the sources of what's known of it.
fn cited(row: [Text], name: Str) -> Text {
  value = row[sheet_column(name)]
  if value.is_empty() { return "" }
  sources = row[sheet_column("{name} (source)")].split_text("; ")
  "{value} {sources.filter(source => not source.contains(":")).join("; ")}"
}

fn Book.found(self) -> List<Text> {
  sheet_rows(@text()).map(row => {
    "{row[0]} / {cited(row, "Place")} / {cited(row, "Date")} / {cited(row, "Name")}"
  })
}

test "the sheet matches the model" (book: Book) { expect book.found() == book.expected() }

test "the sheet matches the model where most dates borrow from a heading" (
  book: Book,
  heading: Heading,
) {
  when = each(When.full, When.year_first, When.year_only, When.month_only)
  var headed = Book { ..book, completes_backward: false }
  if each(true, false) { headed.year_source = :heading } else { headed.month_source = :heading }
  headed.items.retain(item => item is not :page | :gap)
  headed.items.insert(0, :heading(Heading { ..heading, flag: :plain, when }))
  expect headed.found() == headed.expected()
}

// The book with a row of blanks above each item.
fn Book.spaced(self, flag: Flag) -> Book {
  blanks = Row { flag, numbering: :own, count: 1, place: :blank, when: :blank, name: :blank }
  Book { ..self, items: @items.flat_map(item => [Item.row(blanks), item]) }
}

test "the sheet matches the model where every ditto is beneath a blank" (book: Book, flag: Flag) {
  spaced = Book { ..book.spaced(flag), under_blank: :repeat }
  expect spaced.found() == spaced.expected()
}

test "a note that finds no line says why" (book: Book) {
  rows = sheet_rows(book.text())
  for index, item in book.items {
    number = item.as_row()?.place.named else continue
    if item.flag() is :crossed or book.holder(index, number) is not none { continue }
    above = book.rows_with(index, number)
    is_only_inserted = item.flag() is not :inserted
      and not above.is_empty()
      and above.all(upper => book.items[upper].flag() is :inserted)
    why = if is_only_inserted {
      "is only on a later insertion"
    } else {
      "isn't on exactly one line above"
    }

    line = "{index + first_line}"
    row = rows.first_where(cells => cells[sheet_column("(line)")] == line)
      else panic("the row has a record")
    expect row.has("line {line}: the number in the note {why}")
  }
}
