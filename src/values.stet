// Works out a cell's value from the values that it refers to.
import ./cells { Cell }
import ./conventions { Conventions, DateSource }
import ./date_tokens { DateCell }
import ./dates { Date, Part }
import ./doubts { Doubt, Reason }
import ./written_dates { Above, WrittenDate }

pub data Piece { text: Text, at: Int }

// Each case records the lines that supplied it.
pub type Value = blank(at: Int) | unknown(Doubt) | text(List<Piece>) | date(Date)

// The values that a cell may refer to.
pub data Context {
  above: Value?,  // the line that a ditto mark or a same-place note means
  latest: Value?,  // the nearest above that isn't blank
  heading: Value?,  // the nearest heading above on this page, unknown after a step back
  names_insertion: Bool = false,  // whether a note's number is only on insertions that it can't see
}

// The date that a cell gives beneath this value, or none if it has no date that can be read.
pub spec fn written_date(cell: Cell, above: Value?, conventions: Conventions) -> WrittenDate? {
  opaque

  :date(date_cell) = cell else return none
  over = if above is some(:date(date)) { date.as_above() } else { Above {} }
  written_dates.read(date_cell, over, conventions) catch _ { return none }
}

spec fn refusal_of(cell: DateCell, above: Value?, conventions: Conventions) -> Reason? {
  _ = read_date(cell, above, conventions) catch reason { return reason }
  none
}

spec fn Context.has_date(self, is_wanted: fn(Date) -> Bool) -> Bool {
  (@above is some(:date(above)) and is_wanted(above))
    or (@latest is some(:date(latest)) and is_wanted(latest))
    or (@heading is some(:date(heading)) and is_wanted(heading))
}

// Each known part is the cell's own, or is lent as it stands. `written` is the cell's own date.
pub spec fn Value.is_drawn_from(
  self,
  cell: Cell,
  written: WrittenDate?,
  at: Int,
  context: Context,
) -> Bool {
  context.above == self or match self {
    :blank(_) | :unknown(_) => true
    :text(pieces) => every piece in pieces {
      (piece.at == at and cell is :text(words) and words.has(some(piece.text)))
        or (context.above is some(:text(upper)) and upper.has(piece))
    }
    :date(date) => written is some(own) and is_date_drawn_from(date, own, at, context)
  }
}

spec fn is_date_drawn_from(date: Date, own: WrittenDate, at: Int, context: Context) -> Bool {
  (if date.day is :known(day, line) { line == at and own.day == :number(day) })
    and (if date.month is :known(month, line) {
      (line == at and own.month == :number(month) and date.style == own.style)
        or context.has_date(lent => lent.month == date.month and lent.style == date.style)
    })
    and (if date.year is :known(year, line) {
      (line == at and own.year == :number(year) and date.is_year_first == own.is_year_first())
        or context.has_date(
          lent => lent.year == date.year and lent.is_year_first == date.is_year_first
        )
    })
}

// The value from which the register lets this date take a part that it leaves out.
spec fn Context.lender(
  self,
  source: DateSource?,
  written: WrittenDate,
  conventions: Conventions,
) -> Value? {
  match source {
    none => none
    some(:heading) => @heading
    some(:above) => if conventions.backward_dates is :query and is_earlier(written, @latest) {
      none
    } else {
      @latest
    }
  }
}

spec fn is_earlier(written: WrittenDate, latest: Value?) -> Bool {
  some(:date(date)) = latest else return false
  match written.month {
    :number(month) => date.month_reached() is :known(last, _) and month < last
    :absent => written.day is :number(day) and date.day_reached() is :known(last, _) and day < last
    else => false
  }
}

// These are none unless the value is a date and that part of it is known.
pub spec fn year_of(value: Value?) -> Part? {
  if value is some(:date(date)) and date.year is :known(_, _) { date.year } else { none }
}

pub spec fn month_of(value: Value?) -> Part? {
  if value is some(:date(date)) and date.month is :known(_, _) { date.month } else { none }
}

pub spec fn day_of(value: Value?) -> Part? {
  if value is some(:date(date)) and date.day is :known(_, _) { date.day } else { none }
}

// Where each part of a date comes from.
pub spec fn is_completed(
  value: Value,
  written: WrittenDate,
  at: Int,
  context: Context,
  conventions: Conventions,
) -> Bool {
  month_lender = if written.month is :ditto {
    context.above
  } else {
    context.lender(conventions.missing_month, written, conventions)
  }

  year_lender = if written.month is :ditto | :absent and month_of(value) is not none {
    month_lender
  } else {
    context.lender(conventions.missing_year, written, conventions)
  }

  has_day = match written.day {
    :number(day) => day_of(value) == some(:known(day, at))
    else => day_of(value) is none
  }

  has_month = match written.month {
    :number(month) => month_of(value) == some(:known(month, at))
    :absent if written.day is not :absent => month_of(value) == month_of(month_lender)
    :ditto => month_of(value) == month_of(month_lender)
      or (month_of(value) is none and not rules_out_month(context.above))
    else => month_of(value) is none
  }

  has_year = match written.year {
    :number(year) => year_of(value) == some(:known(year, at))
    :absent => year_of(value) == year_of(year_lender)
    :ditto => year_of(value) == year_of(context.above)
    :doubtful(_) => year_of(value) is none
  }

  has_day and has_month and has_year
}

// Whether a number beside a mark beneath this value can't be a month, as `5 "` can beneath
// `4 1887`.
spec fn rules_out_month(value: Value?) -> Bool {
  value is some(:date(date)) and (date.day is not :absent or date.style is :letters_first)
}

// Each mark has the word in the same position above, and every other word is the cell's own. If a
// mark has no word above it, the value is unknown.
pub spec fn Value.has_words(self, words: [Text?], at: Int, above: Value?) -> Bool {
  upper: [Piece] = if above is some(:text(pieces)) { pieces } else { [] }
  if any i in upper.size..words.size { words[i] is none } {
    return self is :unknown(_) or (above is some(:date(_)) and above == self)
  }

  self is :text(own) and own.size == words.size and every i in 0..words.size {
    own[i] == if words[i] is some(text) { Piece { text, at } } else { upper[i] }
  }
}

// It has the words above, up to this many. Where there are none, it's as a ditto would be.
pub spec fn Value.has_first_words(self, count: Int, above: Value?) -> Bool {
  match above {
    none | some(:blank(_)) => self is :unknown(_)
    some(:text(upper)) => self is :text(own)
      and own.size == min(count, upper.size)
      and every i in 0..own.size { own[i] == upper[i] }
    some(other) => self == other
  }
}

// What a column may rely on of each of its values.
pub spec fn Value.fits(
  self,
  cell: Cell,
  at: Int,
  context: Context,
  conventions: Conventions,
) -> Bool {
  has_nothing_above = context.above is none | some(:blank(_))
  is_right = match cell {
    :blank => self is :blank(_)
    :doubtful(_) => self is :unknown(_)
    :ditto | :same_place | :same_place_as(_, _) => if has_nothing_above {
      self is :unknown(_)
    } else {
      context.above == self
    }
    :ditto_words(count) => @has_first_words(count, context.above)
    :text(words) => @has_words(words, at, context.above)
      and (if words.has(none) and has_nothing_above { self is :unknown(_) })
      and (if words.has(none) and context.above is some(:unknown(_)) { context.above == self })
    :date(date_cell) => @fits_date(date_cell, at, context, conventions)
  }

  is_right and @is_drawn_from(cell, written_date(cell, context.above, conventions), at, context)
}

spec fn Value.fits_date(
  self,
  cell: DateCell,
  at: Int,
  context: Context,
  conventions: Conventions,
) -> Bool {
  written = written_date(:date(cell), context.above, conventions) else return self is :unknown(_)
  if self == :unknown(Doubt { reason: :no_such_date, at }) { return true }
  if not is_completed(self, written, at, context, conventions) { return false }
  :date(date) = self else return self is :unknown(_)
  written.is_read_from(cell.tokens, conventions.years)
    and gains_no_day(date, cell, written, context.above)
    and keeps_illegible_part(date, cell, at)
    and keeps_day_after_mark(date, cell, at)
    and takes_no_day_for_year(written, cell, context.above)
    and keeps_leading_month(date, cell, context.above)
    and keeps_leading_year(date, cell, at, context.above)
}

// `May 1887` gets no day, and `5 "` gives a date only where it can't mean May.
spec fn gains_no_day(date: Date, cell: DateCell, written: WrittenDate, above: Value?) -> Bool {
  (if written.day is :absent or cell.is_month_and_year() { date.day is :absent })
    and (if cell.is_day_or_month_then_mark() { rules_out_month(above) })
}

// The month of `3 M[?] 1887` isn't filled in from elsewhere.
spec fn keeps_illegible_part(date: Date, cell: DateCell, at: Int) -> Bool {
  if cell.has_illegible() { date.is_partly_illegible(at) }
}

// `" 6` is the sixth, whatever is above it.
spec fn keeps_day_after_mark(date: Date, cell: DateCell, at: Int) -> Bool {
  if cell.tokens.size == 2 and cell.last_day_after_mark() is some(day) {
    date.day == :known(day, at)
  }
}

// `" 14` and `Ma[?] 14` give no year of their own.
spec fn takes_no_day_for_year(written: WrittenDate, cell: DateCell, above: Value?) -> Bool {
  if cell.may_end_in_day(month_of(above) is not none) { written.year is :absent | :ditto }
}

// Beneath `May 3`, `" 6 1888` is in May.
spec fn keeps_leading_month(date: Date, cell: DateCell, above: Value?) -> Bool {
  if cell.is_mark_then_day()
      and above is some(:date(over))
      and over.known_month_style() is some(:letters_first) {
    date.month == over.month
  }
}

// Beneath `1905 May 3`, `" June 14` is a fourteenth in 1905.
spec fn keeps_leading_year(date: Date, cell: DateCell, at: Int, above: Value?) -> Bool {
  if above is some(:date(over))
      and is_under_year(cell, over)
      and cell.last_day_after_mark() is some(day) {
    date.year == over.year and date.day == :known(day, at)
  }
}

// Whether a mark that begins this cell stands under a leading year, and not under a leading month.
pub spec fn is_under_year(cell: DateCell, over: Date) -> Bool {
  is_under_month = over.known_month_style() is some(:letters_first) and cell.is_mark_then_day()
  over.year is :known(_, _) and over.is_year_first and not is_under_month
}

pub fn resolve(cell: Cell, at: Int, context: Context, conventions: Conventions) -> Value {
  claim result.fits(cell, at, context, conventions)

  above = context.above
  match cell {
    :blank => :blank(at)
    :doubtful(reason) => :unknown(Doubt { reason, at })
    :ditto_words(count) if above is some(:text(pieces)) => :text(pieces.first_items(count))
    :ditto | :ditto_words(_) | :same_place => repeat(above, at)
    :same_place_as(_, _) => {
      if above is none {
        reason: Reason = if context.names_insertion { :only_inserted } else { :no_such_specimen }
        :unknown(Doubt { reason, at })
      } else {
        repeat(above, at)
      }
    }
    :text(pieces) => fill_words(pieces, at, above)
    :date(date) => fill_date(date, at, context, conventions)
  }
}

fn fill_date(cell: DateCell, at: Int, context: Context, conventions: Conventions) -> Value {
  claim result is :unknown(_) | :date(_)
  claim result.fits_date(cell, at, context, conventions)
  claim if result is :date(date) {
    written_date(:date(cell), context.above, conventions) is some(written)
      and is_date_drawn_from(date, written, at, context)
  }

  // A date that can't be read is queried on its own line, with the reason.
  claim if refusal_of(cell, context.above, conventions) is some(reason) {
    result == :unknown(Doubt { reason, at })
  }

  lenders = dates.Lenders {
    above: as_date(repeat(context.above, at), at),
    latest: as_date(context.latest, at),
    heading: as_date(context.heading, at),
  }

  written = read_date(cell, context.above, conventions) catch reason {
    return :unknown(Doubt { reason, at })
  }

  date = dates.complete(written, at, lenders, conventions)
  if not date.is_in_calendar() { return :unknown(Doubt { reason: :no_such_date, at }) }
  if date.is_wholly_unknown() { return :unknown(date.doubts()[0]) }
  :date(date)
}

// Fails with the reason that the date is unknown.
pub fn read_date(cell: DateCell, above: Value?, conventions: Conventions) -> WrittenDate {
  written_dates.read(
    cell,
    if above is some(:date(date)) { date.as_above() } else { Above {} },
    conventions,
  )
}

fn as_date(value: Value?, at: Int) -> Date {
  match value {
    some(:date(date)) => date
    some(:unknown(doubt)) => dates.unknown_date(doubt)
    else => dates.unknown_date(Doubt { reason: :nothing_to_borrow, at })
  }
}

// Replaces each ditto mark with the word in the same position above.
fn fill_words(written: [Text?], at: Int, above: Value?) -> Value {
  claim result is not :blank(_)
  claim if result is :date(_) { above == result }
  claim if result is :text(pieces) {
    every piece in pieces {
      (piece.at == at and written.has(some(piece.text)))
        or (above is some(:text(upper)) and upper.has(piece))
    }
  }

  claim if written.has(none) and above is some(:unknown(_)) { above == result }
  claim if written.has(none) and above is none | some(:blank(_)) { result is :unknown(_) }

  claim result.has_words(written, at, above)

  var pieces = List<Piece>()
  for position, word in written {
    if word is some(text) {
      pieces.push(Piece { text, at })
      continue
    }

    some(:text(upper)) = above else return repeat(above, at)
    pieces.push(upper.get(position) else return :unknown(Doubt { reason: :no_word_above, at }))
  }

  :text(pieces)
}

fn repeat(above: Value?, at: Int) -> Value {
  match above {
    none => :unknown(Doubt { reason: :nothing_above, at })
    some(:blank(_)) => :unknown(Doubt { reason: :blank_above, at })
    some(value) => value
  }
}

// What's known of the value, which is empty if nothing is.
pub fn Value.known_text(self) -> Text {
  match self {
    :blank(_) | :unknown(_) => ""
    :text(pieces) => pieces.map(piece => piece.text).join(" ")
    :date(date) => date.iso_text()
  }
}

// `cite` names the source of what's known from this line.
pub fn Value.source(self, cite: fn(Int) -> Text) -> Text {
  match self {
    :blank(at) => "line {at}"
    :text(pieces) => {
      if pieces.all(piece => piece.at == pieces[0].at) { return cite(pieces[0].at) }
      pieces.map(piece => "{piece.text} {cite(piece.at)}").join("; ")
    }
    :unknown(doubt) => "{doubt}"
    :date(date) => date.source(cite)
  }
}

// Whether a known word, year, month or day was read from this line.
pub spec fn Value.draws_on(self, at: Int) -> Bool {
  match self {
    :blank(_) | :unknown(_) => false
    :text(pieces) => any piece in pieces { piece.at == at }
    :date(date) => any part in [date.year, date.month, date.day] {
      part is :known(_, line) and line == at
    }
  }
}

pub fn Value.known_lines(self) -> List<Int> {
  claim every at: Int { result.has(at) == @draws_on(at) }

  match self {
    :blank(_) | :unknown(_) => []
    :text(pieces) => pieces.map(piece => piece.at)
    :date(date) => date.known_lines()
  }
}

pub fn Value.doubts(self) -> List<Doubt> {
  match self {
    :blank(_) | :text(_) => []
    :unknown(doubt) => [doubt]
    :date(date) => date.doubts()
  }
}
