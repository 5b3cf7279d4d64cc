// The habits of a register's clerks, as its transcript declares them.
import unicode

// Whether the lines beneath a crossed-out one pass over it, or were written while it still stood.
pub type CrossedOut = skip | follow

// Whether a ditto beneath a blank cell is queried, or repeats the nearest cell that isn't blank.
pub type DittoUnderBlank = query | repeat

pub type DateOrder = day_first | month_first

// Where to find a part of a date that a clerk left out.
pub type DateSource = above | heading

// What to do with a partial date that would come out earlier than the date above it.
pub type BackwardDates = query | complete

pub type Year = Int where 1000 <= it <= 9999
pub data Years { first: Year, last: Year }

// The years of the span whose last two digits are these.
pub fn Years.ending_in(self, digits: Int) -> List<Int> {
  require 0 <= digits <= 99
  claim every year in result { @first <= year <= @last and year % 100 == digits }
  claim every year in @first..@last + 1 {
    if year % 100 == digits { result.has(year) }
  }

  candidates = List.filled_by(90, index => (index + 10) * 100 + digits)
  prove every year in @first..@last + 1 {
    if year % 100 == digits { candidates[year / 100 - 10] == year and candidates.has(year) }
  }

  candidates.filter(year => @first <= year <= @last)
}

// Whether this is the one year of the span that ends in these digits.
pub spec fn Years.has_only(self, year: Int, digits: Int) -> Bool {
  @first <= year <= @last and year % 100 == digits and year - 100 < @first and @last < year + 100
}

// Marks are kept in lower case.
pub data Conventions {
  ditto_marks: List<Text> = [
    "\"",
    "\"\"",
    "”",
    "“",
    "„",
    "\u{3003}",
    "\u{2033}",
    "''",
    "’’",
    ",,",
    "do",
    "do.",
    "ditto",
    "ditto.",
  ],
  same_place_notes: List<Text> = [
    "same place", "same locality", "same loc.", "ibid", "ibid.", "ib.",
  ],
  illegible_marks: List<Text> = ["[?]", "[illegible]"],
  crossed_out: CrossedOut = :skip,
  ditto_under_blank: DittoUnderBlank = :query,
  date_order: DateOrder? = none,
  years: Years? = none,
  missing_month: DateSource? = none,
  missing_year: DateSource? = none,
  backward_dates: BackwardDates = :query,
}

pub data Refused { message: Text }

pub fn refused(message: Str) -> Refused { Refused { message } }

pub fn Conventions.declare(edit self, name: Str, argument: Str) {
  match name {
    "ditto" => {
      @ditto_marks = read_marks(name, argument)
      if @ditto_marks.any(mark => mark.contains(" ")) { fail refused("a ditto mark is one word") }
    }
    "same-place" => @same_place_notes = read_marks(name, argument)
    "illegible" => @illegible_marks = read_marks(name, argument)
    "crossed-out" => {
      @crossed_out = CrossedOut.from_name(argument) else fail refused("@{name} is skip or follow")
    }
    "ditto-under-blank" => {
      @ditto_under_blank =
        DittoUnderBlank.from_name(argument) else fail refused("@{name} is query or repeat")
    }
    "date-order" => {
      @date_order = DateOrder.from_name(argument.replace("-", "_"))
        else fail refused("@{name} is day-first or month-first")
    }
    "years" =>
      @years = read_years(argument) else fail refused("@{name} is a span such as 1880-1905")
    "missing-month" => @missing_month = read_source(name, argument)
    "missing-year" => @missing_year = read_source(name, argument)
    "backward-dates" => {
      @backward_dates =
        BackwardDates.from_name(argument) else fail refused("@{name} is query or complete")
    }
    else => fail refused("there's no directive called @{name}")
  }
}

fn read_source(name: Str, argument: Str) -> DateSource {
  DateSource.from_name(argument) else fail refused("@{name} is above or heading")
}

fn read_years(span: Str) -> Years? {
  (start, end) = span.cut('-')
  first = try Year.of(try start.trim().to_int())
  last = try Year.of(try (try end).trim().to_int())
  if first <= last { Years { first, last } } else { none }
}

fn read_marks(name: Str, argument: Str) -> List<Text> {
  marks = argument.split('|').map(mark => normalized(mark))

  // An empty mark would turn every blank cell into a ditto.
  if marks.any(mark => mark.is_empty()) { fail refused("@{name} has an empty mark") }
  marks
}

pub fn Conventions.is_ditto(self, word: Str) -> Bool {
  key = unicode.lower(word)
  @ditto_marks.any(mark => mark == key)
}

// The ditto marks that have no letters.
pub fn Conventions.ditto_signs(self) -> List<Text> {
  @ditto_marks.filter(mark => not mark.chars.any(c => unicode.is_letter(c)))
}

pub spec fn Conventions.marks_illegible(self, key: [u8]) -> Bool {
  any mark in @illegible_marks { mark.size > 0 and key.contains(mark) }
}

// `key` is in the normalized form.
pub fn Conventions.has_illegible(self, key: Str) -> Bool {
  @illegible_marks.any(mark => key.contains(mark))
}

// The form in which text is compared with marks: lower case, with single spaces.
pub fn normalized(text: Str) -> Text { unicode.lower(unicode.words(text).join(" ")) }
