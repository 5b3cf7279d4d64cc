// Decides which part of a date each token gives. A date that can be read in two ways isn't read.
import ./conventions { Conventions, Years }
import ./date_tokens { DateCell, Token, TwoDigits }
import ./doubts { Reason }

pub type Written = absent | ditto | doubtful(Reason) | number(Int)

// How a cell that gives a month begins.
pub type MonthStyle =
  | letters_first       // May 3
  | letters_after_day   // 3 May
  | letters_after_year  // 1887 May
  | other_after_year    // 1887-05, or with a mark or a smudge for the month
  | other

// The month of the date above, with the style of the cell that supplied it. It's also unknown if
// that date has no month, or there's no date above.
pub type MonthAbove = unknown | known(MonthStyle)

// What the date above shows of how to read a cell.
pub data Above {
  is_date: Bool = false,  // false for a blank, a wholly unknown date or the top of the register
  has_day: Bool = false,  // even an unknown one
  month: MonthAbove = :unknown,
  known_year: Int? = none,
  is_year_first: Bool = false,  // whether the cell that supplied that year begins with it
}

pub data WrittenDate {
  year: Written = :absent,
  month: Written = :absent,
  day: Written = :absent,
  style: MonthStyle = :other,
  is_month_mark_doubted: Bool = false,  // if so, that mark repeats nothing
}

// Whether the cell begins with the full year and then a month.
pub fn WrittenDate.is_year_first(self) -> Bool {
  @year is :number(_) and @style is :letters_after_year | :other_after_year
}

// Each token gives one part of the date, and the date has no other parts.
pub spec fn WrittenDate.is_read_from(self, tokens: [Token], years: Years?) -> Bool {
  match tokens {
    [a] => @has_parts(a, none, none, years)
      or @has_parts(none, a, none, years)
      or @has_parts(none, none, a, years)
    [a, b] => @has_parts(a, b, none, years)
      or @has_parts(b, a, none, years)
      or @has_parts(none, a, b, years)
      or @has_parts(none, b, a, years)
    [a, b, c] =>
      @has_parts(a, b, c, years) or @has_parts(c, b, a, years) or @has_parts(c, a, b, years)
    else => false
  }
}

spec fn WrittenDate.has_parts(
  self,
  year: Token?,
  month: Token?,
  day: Token?,
  years: Years?,
) -> Bool {
  gives_year(year, @year, years) and gives_month(month, @month) and gives_day(day, @day)
}

spec fn gives_year(token: Token?, year: Written, years: Years?) -> Bool {
  match token {
    some(:full_year(number)) => year == :number(number)
    some(:short_year(digits) | :two_digits(digits)) => year is :doubtful(:no_century)
      or (year is :number(number) and years is some(span) and span.has_only(number, digits))
    else => gives_no_number(token, year)
  }
}

spec fn gives_month(token: Token?, month: Written) -> Bool {
  match token {
    some(:month_name(number) | :roman(number) | :one_digit(number) | :two_digits(number)) =>
      month == :number(number)
    else => gives_no_number(token, month)
  }
}

spec fn gives_day(token: Token?, day: Written) -> Bool {
  match token {
    some(:one_digit(number) | :two_digits(number) | :ordinal(number)) => day == :number(number)
    else => gives_no_number(token, day)
  }
}

spec fn gives_no_number(token: Token?, part: Written) -> Bool {
  (token, part) is (none, :absent)
    | (some(:ditto | :month_ditto), :ditto)
    | (some(:illegible(_)), :doubtful(:illegible))
}

// Finds the cell's one meaning, and then asks whether to trust it. Fails with the reason that the
// date is unknown.
pub fn read(cell: DateCell, above: Above, conventions: Conventions) -> WrittenDate {
  claim if succeeds and cell.tokens is [:month_name(_) | :roman(_), ..] {
    result.style is :letters_first
  }

  claim if succeeds {
    result.is_year_first() == (cell.tokens is [:full_year(_), _, ..])
  }

  // Beneath `May 3`, a leading mark is the month, whatever order the register declares.
  claim if succeeds and above.month is :known(:letters_first) and cell.is_mark_then_day() {
    result.month is :ditto and result.style is :letters_first
  }

  // A number that may be the day is never taken for a year, even one without a century.
  claim if succeeds and cell.may_end_in_day(above.month is :known(_)) {
    result.year is :absent | :ditto
  }

  // A mark and a possible day give that day, whatever is above them.
  claim if succeeds and cell.tokens.size == 2 and cell.last_day_after_mark() is some(day) {
    result.day == :number(day)
  }

  claim if succeeds { result.is_read_from(cell.tokens, conventions.years) }

  // A date known only to the month gets no day, and nor does `May 12` if it may mean May 1912.
  claim if succeeds and cell.is_month_and_year() { result.day is :absent }
  claim if succeeds
      and cell.tokens is [:month_name(_), :two_digits(digits)]
      and result.day is not :absent {
    conventions.years is some(span)
      and every year in span.first..=span.last { year % 100 != digits }
  }

  // Nor does `5 "` if it may mean May. Where it would be read at all, that's the reason given.
  claim if cell.is_day_or_month_then_mark()
      and not above.has_day
      and above.month is not :known(:letters_first) {
    if cell.has_comma
        or (conventions.date_order is some(:month_first)
          and above.month is not :known(:letters_after_day)) {
      fails :not_a_date
    } else {
      fails :day_or_month
    }
  }

  tokens = with_month_ditto(cell.tokens, above.month)
  date = only_meaning(cell, tokens, above, conventions)
  if refusal(tokens, date, above) is some(reason) { fail reason }
  WrittenDate { ..date, is_month_mark_doubted: is_month_mark_doubted(date, above) }
}

// Picks out the mark that's in the place of the month in letters above, if there is one. No later
// rule takes that mark for another part.
fn with_month_ditto(take tokens: List<Token>, above: MonthAbove) -> List<Token> {
  if above is :known(:letters_first) and is_mark_then_number(tokens) {
    tokens[0] = :month_ditto
  } else if above is :known(:letters_after_day)
      and tokens is [day, :ditto, ..]
      and is_small_number(day) {
    tokens[1] = :month_ditto
  }

  tokens
}

// A leading year above outranks the conventions. Fails if the tokens have no meaning, or several.
fn only_meaning(
  cell: DateCell,
  tokens: [Token],
  above: Above,
  conventions: Conventions,
) -> WrittenDate {
  is_list = cell.has_comma and not allows_comma(tokens)
  if above.is_year_first and not is_list and read_under_year(tokens) is some(date) { return date }

  found = if is_list { [] } else { meanings(tokens, conventions) }
  if found.is_empty() or found.any(date => date != found[0]) {
    if cell.has_illegible() { fail Reason.illegible }
    fail if found.is_empty() { Reason.not_a_date } else { Reason.ambiguous_date }
  }

  WrittenDate { ..found[0], style: style_of(tokens) }
}

// Reads `" June`, `" June 14` or `" 14` beneath a leading year, or returns none for any other cell.
fn read_under_year(tokens: [Token]) -> WrittenDate? {
  match tokens {
    [:ditto, :month_name(month) | :roman(month)] => WrittenDate {
      year: :ditto,
      month: :number(month),
      style: :letters_after_year,
    }
    [:ditto, middle, last] if as_day(last) is some(:number(day)) => {
      month = as_month(middle) else fail Reason.not_a_date
      style: MonthStyle = if is_in_letters(middle) {
        :letters_after_year
      } else {
        :other_after_year
      }

      WrittenDate { year: :ditto, month, day: :number(day), style }
    }
    // This mark is the month, and not the year. The cell is refused unless that month is in
    // letters, so it begins with a month in letters, just as `May 14` does.
    [:ditto, last] if as_day(last) is some(:number(day)) => WrittenDate {
      month: :ditto,
      day: :number(day),
      style: :letters_first,
    }
    else => none
  }
}

// Why the clerk may have meant something other than this date, if there's a reason. Every date has
// to get past these rules, however it was read, and the first that applies gives its query.
fn refusal(tokens: [Token], date: WrittenDate, above: Above) -> Reason? {
  if may_take_day_for_month(tokens, date, above) { return :ambiguous_date }
  if may_take_year_mark_for_month(tokens, date, above) { return :ambiguous_date }
  if may_hide_another_part(tokens, date, above.month) { return :illegible }
  if may_take_day_for_year(tokens, date, above) {
    return if tokens is [:illegible(_), ..] { :illegible } else { :ambiguous_date }
  }

  if may_take_month_for_day(tokens, above) { return :day_or_month }
  none
}

// The 6 of `" 6` may always be the day. So may that of `" 6 1887` or `" 6 14`, if the mark may
// stand under a month that can't be read.
fn may_take_day_for_month(tokens: [Token], date: WrittenDate, above: Above) -> Bool {
  date.month is :number(_)
    and is_mark_then_number(tokens)
    and (tokens.size == 2 or above.month is :unknown)
}

// Beneath `1905-05-03`, the mark of `" 6` may be the year. Only a month in letters above, as in
// `1905 May 3`, shows that the clerk wouldn't have written a new month in figures.
fn may_take_year_mark_for_month(tokens: [Token], date: WrittenDate, above: Above) -> Bool {
  above.is_year_first
    and tokens is [:ditto, _]
    and date.day is :number(_)
    and above.month is not :known(:letters_after_day | :letters_after_year)
}

// Whether an illegible word that was read by its position may be a month in letters or a leading
// year, which would give the numbers beside it another meaning.
fn may_hide_another_part(tokens: [Token], date: WrittenDate, above: MonthAbove) -> Bool {
  may_hide_month = match tokens {
    [:illegible(:letters), ..] | [_, :illegible(:letters), ..] => true
    [:illegible(:anything), day, ..] if is_small_number(day) =>
      above is :unknown | :known(:letters_first)
    [day, :illegible(:anything), ..] if is_small_number(day) =>
      above is :unknown | :known(:letters_after_day)
    else => false
  }

  may_hide_year = match tokens {
    [:illegible(:year), ..] => true
    [:illegible(_), _] if above is :unknown and date.day is :number(1..=12) => true
    [:illegible(smudge), _] | [:illegible(smudge), _, :two_digits(1..=31)] => above
        is :known(:letters_after_year | :other_after_year)
      or (smudge is :day_or_year and above is not :known(:letters_after_day))
    else => false
  }

  may_hide_year or (may_hide_month and date.month is not :doubtful(_))
}

// Whether the last number of `" 14`, `Ma[?] 14` or `" June 14` has been read as a year, where it
// may be the day.
fn may_take_day_for_year(tokens: [Token], date: WrittenDate, above: Above) -> Bool {
  date.year is :number(_) | :doubtful(_) and match tokens {
    [:ditto | :illegible(_), :two_digits(1..=31)] => true
    [:ditto, _, :two_digits(1..=31)] => above.month is :unknown
      or (date.day is not :number(_) and date.year is :number(year) and above.known_year != year)
    else => false
  }
}

// Beneath `4 1887`, the cell `5 "` may be May 1887, and not the fifth of April. So it may where
// there's no date to go by.
fn may_take_month_for_day(tokens: [Token], above: Above) -> Bool {
  tokens is [:one_digit(1..=12) | :two_digits(1..=12), :ditto | :month_ditto]
    and not above.shows_mark_is_month()
}

// The milder form of that doubt, for `5th "` beneath `4 1887`, or `" 5` in a month-first register.
// These aren't refused, since the number is plainly a day, but their month is queried. With no date
// above, the mark has nothing to repeat, and is queried for that instead.
fn is_month_mark_doubted(date: WrittenDate, above: Above) -> Bool {
  (date.year, date.month, date.day) is (:absent, :ditto, :number(1..=12))
    and date.style is not :letters_first  // This spares `" 5` beneath `1905 May`.
    and above.is_date
    and not above.shows_mark_is_month()
}

// A mark beside a small number is the month beneath a date with a day, or one like `April 1887`.
fn Above.shows_mark_is_month(self) -> Bool { @has_day or @month is :known(:letters_first) }

fn is_mark_then_number(tokens: [Token]) -> Bool {
  tokens is [:ditto, next, ..] and (is_small_number(next) or next is :short_year(_) | :full_year(_))
}

fn style_of(tokens: [Token]) -> MonthStyle {
  match tokens {
    [month, ..] if is_in_letters(month) => :letters_first
    [day, month, ..] if as_day(day) is not none and is_in_letters(month) => :letters_after_day
    [:full_year(_), month, ..] if is_in_letters(month) => :letters_after_year
    [:full_year(_), _, ..] => :other_after_year
    else => :other
  }
}

// Among bare numbers, a comma lists days, as in `4, 5`.
fn allows_comma(tokens: [Token]) -> Bool {
  tokens is [:month_ditto, ..] or tokens.any(token => token is :month_name(_))
}

// Every meaning of the tokens that the conventions allow.
fn meanings(tokens: [Token], conventions: Conventions) -> List<WrittenDate> {
  claim every date in result { date.is_read_from(tokens, conventions.years) }

  candidates: List<WrittenDate?> = match tokens {
    [:month_name(month)] => [WrittenDate { month: :number(month) }]
    [:full_year(year)] => [WrittenDate { year: :number(year) }]
    [:short_year(year)] => [WrittenDate { year: in_full(year, conventions) }]
    [:one_digit(_) | :two_digits(_) | :ordinal(_)] => [
      as_day(tokens[0]).map(day => WrittenDate { day }),
    ]
    // 1901-02 and 1901/2 may be a season that runs into 1902.
    [:full_year(year), :two_digits(next)] if next == (year + 1) % 100 => []
    [:full_year(year), :one_digit(next)] if next == (year + 1) % 10 => []
    [:full_year(year), month] => [year_first(year, month, none)]
    [:full_year(year), month, day] => [year_first(year, month, day)]
    [a, b] => [
      day_first(a, b, conventions),
      month_first(a, b, conventions),
      month_and_year(a, b, conventions),
    ]
    [a, b, c] => [
      with_year(day_first(a, b, conventions), c, conventions),
      with_year(month_first(a, b, conventions, has_year: true), c, conventions),
    ]
    else => []
  }

  candidates.filter_map(candidate => candidate)
}

fn year_first(year: Int, month: Token, day: Token?) -> WrittenDate? {
  var date = WrittenDate { year: :number(year), month: try as_month(month) }
  if day is some(token) { date.day = try as_day(token) }
  date
}

// A month in letters is plain in any order. One in figures has to be where the register puts it.
fn day_first(day: Token, month: Token, conventions: Conventions) -> WrittenDate? {
  if conventions.date_order is some(:month_first) and not is_in_letters(month) { return none }
  WrittenDate { day: try as_day(day), month: try as_month(month) }
}

fn month_first(
  month: Token,
  day: Token,
  conventions: Conventions,
  has_year: Bool = false,
) -> WrittenDate? {
  if conventions.date_order is some(:day_first) and not is_in_letters(month) { return none }

  // In `May "` the mark is the year, and in `4 " "` the number is the day.
  if day is :ditto and not (has_year and is_in_letters(month)) { return none }
  if day is :illegible(_) and not has_year { return none }
  WrittenDate { day: try as_day(day), month: try as_month(month) }
}

// `May 12` may mean May 1912, unless the register's years rule that out.
fn month_and_year(month: Token, year: Token, conventions: Conventions) -> WrittenDate? {
  if year is :two_digits(digits)
      and 1 <= digits <= 31
      and conventions.years is some(span)
      and span.ending_in(digits).is_empty() {
    return none
  }

  // In `4 "` the number is the day.
  if year is :ditto and not is_in_letters(month) { return none }
  with_year(WrittenDate { month: try as_month(month) }, year, conventions)
}

fn with_year(date: WrittenDate?, token: Token, conventions: Conventions) -> WrittenDate? {
  year: Written = match token {
    :full_year(number) => :number(number)
    :short_year(digits) | :two_digits(digits) => in_full(digits, conventions)
    :ditto => :ditto
    :illegible(_) => :doubtful(:illegible)
    else => return none
  }

  WrittenDate { ..try date, year }
}

fn in_full(digits: TwoDigits, conventions: Conventions) -> Written {
  claim gives_year(:two_digits(digits), result, conventions.years)

  if conventions.years is some(span) and span.ending_in(digits) is [year] {
    prove (year - 100) % 100 == digits and (year + 100) % 100 == digits
    return :number(year)
  }

  :doubtful(:no_century)
}

fn is_in_letters(token: Token) -> Bool { token is :month_name(_) | :roman(_) | :month_ditto }

fn is_small_number(token: Token) -> Bool { token is :one_digit(_) | :two_digits(_) | :ordinal(_) }

fn as_month(token: Token) -> Written? {
  match token {
    :month_name(month) | :roman(month) => :number(month)
    :one_digit(month) | :two_digits(month) if 1 <= month <= 12 => :number(month)
    :ditto | :month_ditto => :ditto
    :illegible(_) => :doubtful(:illegible)
    else => none
  }
}

fn as_day(token: Token) -> Written? {
  match token {
    :one_digit(day) | :two_digits(day) | :ordinal(day) if 1 <= day <= 31 => :number(day)
    :ditto => :ditto
    :illegible(_) => :doubtful(:illegible)
    else => none
  }
}
