// Completes a partial date from the dates around it. Each part remembers the line that supplied it.
import time
import ./conventions { Conventions, DateSource }
import ./doubts { Doubt, Reason }
import ./written_dates { Above, MonthStyle, Written, WrittenDate }

// An absent part is one that the date was never meant to have, such as the day of May 1887.
pub type Part = absent | unknown(Doubt) | known(number: Int, at: Int)

pub fn Part.number(self) -> Int? {
  if self is :known(number, _) { number } else { none }
}

pub data Date {
  year: Part,
  month: Part,
  day: Part,
  style: MonthStyle = :other,     // that of the cell that supplied the month
  is_year_first: Bool = false,    // whether the cell that supplied the year begins with it
  earlier_month: Part = :absent,  // the last that was known above, in the same year
  earlier_day: Part = :absent,    // the last that was known above, in the same month
}

// How far the register has got, even where this date's own month or day is unknown.
pub fn Date.month_reached(self) -> Part {
  claim if @month is :known(_, _) { result == @month }

  if @month is :unknown(_) { @earlier_month } else { @month }
}

pub fn Date.day_reached(self) -> Part {
  claim if @day is :known(_, _) { result == @day }

  if @day is :unknown(_) { @earlier_day } else { @day }
}

pub fn unknown_date(doubt: Doubt) -> Date {
  Date { year: :unknown(doubt), month: :unknown(doubt), day: :unknown(doubt) }
}

// The dates that a cell may borrow from. Where there's no such date, its parts are unknown.
pub data Lenders {
  above: Date,    // what a ditto mark would repeat
  latest: Date,   // the nearest above that isn't blank
  heading: Date,  // the nearest heading above on this page
}

pub fn complete(written: WrittenDate, at: Int, lenders: Lenders, conventions: Conventions) -> Date {
  // A date has a day only if its own cell gives one.
  claim if written.day is :absent { result.day is :absent }
  claim if result.day is :known(day, line) { written.day == :number(day) and line == at }

  day = own_part(written.day, at)
  var month = own_part(written.month, at), year = own_part(written.year, at)
  var style = written.style, is_year_first = written.is_year_first()
  var year_lender = lender(conventions.missing_year, written, at, lenders, conventions)
  if written.month is :ditto or (written.month is :absent and written.day is not :absent) {
    month_lender = lender_of_month(written, at, lenders, conventions)
    month = borrowed(month_lender.month, at)
    style = month_lender.style

    // A borrowed month brings its own year.
    if month is :known(_, _) { year_lender = month_lender }
  }

  if written.year is :ditto { year_lender = lenders.above }
  if written.year is :ditto | :absent {
    year = borrowed(year_lender.year, at)
    is_year_first = year_lender.is_year_first
  }

  latest = lenders.latest
  is_same_year = is_same(year, latest.year)
  is_same_month = is_same(month, latest.month) and (is_same_year or year is :unknown(_))
  Date {
    year,
    month,
    day,
    style,
    is_year_first,
    earlier_month: if is_same_year { latest.month_reached() } else { :absent },
    earlier_day: if is_same_month { latest.day_reached() } else { :absent },
  }
}

fn is_same(a: Part, b: Part) -> Bool {
  a is :known(one, _) and b is :known(other, _) and one == other
}

fn own_part(written: Written, at: Int) -> Part {
  match written {
    :absent => :absent
    :ditto => :unknown(Doubt { reason: :ditto_day, at })
    :doubtful(reason) => :unknown(Doubt { reason, at })
    :number(number) => :known(number, at)
  }
}

fn borrowed(part: Part, at: Int) -> Part {
  if part is :absent { :unknown(Doubt { reason: :nothing_to_borrow, at }) } else { part }
}

fn lender_of_month(
  written: WrittenDate,
  at: Int,
  lenders: Lenders,
  conventions: Conventions,
) -> Date {
  if written.month is not :ditto {
    return lender(conventions.missing_month, written, at, lenders, conventions)
  }

  if written.is_month_mark_doubted { doubted(:ambiguous_date, at) } else { lenders.above }
}

// The date from which the conventions fill in a part that's left out.
fn lender(
  source: DateSource?,
  written: WrittenDate,
  at: Int,
  lenders: Lenders,
  conventions: Conventions,
) -> Date {
  match source {
    none => doubted(:no_convention, at)
    some(:heading) => lenders.heading
    some(:above) => {
      is_doubted = conventions.backward_dates is :query and steps_back(written, lenders.latest)
      if is_doubted { doubted(:backward_date, at) } else { lenders.latest }
    }
  }
}

// Whether a new month or year may have begun unannounced, as with `2 Jan` beneath 30 Dec 1887.
fn steps_back(written: WrittenDate, latest: Date) -> Bool {
  if written.month is :absent { return is_less(written.day, latest.day_reached()) }
  is_less(written.month, latest.month_reached())
}

fn is_less(written: Written, part: Part) -> Bool {
  written is :number(number) and part is :known(earlier, _) and number < earlier
}

fn doubted(reason: Reason, at: Int) -> Date { unknown_date(Doubt { reason, at }) }

pub spec fn Date.known_month_style(self) -> MonthStyle? {
  if @month is :known(_, _) { @style } else { none }
}

pub fn Date.as_above(self) -> Above {
  above = Above {
    is_date: true,
    has_day: @day is not :absent,
    month: if @month is :known(_, _) { :known(@style) } else { :unknown },
  }

  :known(year, _) = @year else return above
  Above { ..above, known_year: year, is_year_first: @is_year_first }
}

pub fn Date.is_in_calendar(self) -> Bool {
  (:known(month, _), :known(day, _)) = (@month, @day) else return true
  leap_year = 2000  // An unknown year may have had a 29 February.
  time.Date.of(if @year is :known(year, _) { year } else { leap_year }, month, day) is not none
}

pub fn Date.is_wholly_unknown(self) -> Bool {
  @year is not :known(_, _) and @month is not :known(_, _) and @day is not :known(_, _)
}

pub spec fn Date.is_partly_illegible(self, at: Int) -> Bool {
  [@year, @month, @day].has(:unknown(Doubt { reason: :illegible, at }))
}

pub fn Date.doubts(self) -> List<Doubt> {
  [@year, @month, @day].filter_map(part => if part is :unknown(doubt) { doubt } else { none })
}

pub fn Date.known_lines(self) -> List<Int> {
  [@year, @month, @day].filter_map(part => if part is :known(_, at) { at } else { none })
}

// ISO 8601, with an X for each unknown digit, as in 1887-05, 1887-05-03 or XXXX-05-03.
pub fn Date.iso_text(self) -> Text {
  var text = digits(@year, 4)
  if @month is not :absent { text.add("-{digits(@month, 2)}") }
  if @day is not :absent { text.add("-{digits(@day, 2)}") }
  text
}

fn digits(part: Part, width: Size) -> Text {
  if part is :known(number, _) { number.zero_pad(width) } else { "X".repeat(width) }
}

// `cite` names the source of a part that's known from this line.
pub fn Date.source(self, cite: fn(Int) -> Text) -> Text {
  var names = List<Text>(), sources = List<Text>()
  for (name, part) in [("year", @year), ("month", @month), ("day", @day)] {
    match part {
      :absent => continue
      :unknown(doubt) => sources.push("{doubt}")
      :known(_, at) => sources.push(cite(at))
    }

    names.push(name)
  }

  if sources.all(source => source == sources[0]) { return sources[0] }
  List.filled_by(names.size, index => "{names[index]} {sources[index]}").join("; ")
}
