// Writes cells in the many ways that clerks did, and expects the program to give what they meant.
import time
import ./helpers { expand_column, labels_of, traced, unclear, values_of }
import ./numbers { Run }

table Order   | declaration: Str {
  day_first   | "@date-order day-first"
  month_first | "@date-order month-first"
  undeclared  | "@note no order"
}

table Mark | text: Str {
  quote    | "\""
  commas   | ",,"
  word     | "Do."
}

type Year = Int where 1880 <= it <= 1899
type Month = Int where 1 <= it <= 12
type Day = Int where 1 <= it <= 28

// How a later line of a trip is shortened. A mark stands for the month in all but the last.
type Shortening = no_year | mark_for_year | new_year(Year) | day_alone

data Outing { day: Day, mark: Mark, shortening: Shortening }

// One clerk's dates in one month, which is written in letters on the first line alone.
data Trip {
  year: Year,
  month: Month,
  day: Day,
  is_month_first: Bool,
  is_roman: Bool,
  has_heading: Bool,
  later: List<Outing>,
}

const numerals: [Str; 12] = [
  "I", "II", "III", "IV", "V", "VI", "VII", "VIII", "IX", "X", "XI", "XII",
]

fn Trip.in_order(self, month: Str, day: Day) -> Text {
  if @is_month_first { "{month} {day}" } else { "{day} {month}" }
}

fn Trip.first_line(self) -> Text {
  month = if @is_roman { numerals[@month - 1] } else { time.month_names[@month - 1] }
  if not @has_heading { return "{@in_order(month, @day)} {@year}" }
  "@heading Cell: {if @is_month_first { month } else { @in_order(month, @day) }} {@year}"
}

fn Trip.later_line(self, outing: Outing) -> Text {
  marked = @in_order(outing.mark.text, outing.day)
  match outing.shortening {
    :no_year => marked
    :mark_for_year => "{marked} {outing.mark.text}"
    :new_year(year) => "{marked} {year}"
    :day_alone => "{outing.day}"
  }
}

fn iso(year: Year, month: Month, day: Day) -> Text {
  "{year}-{month.zero_pad(2)}-{day.zero_pad(2)}"
}

test "dates with their months in letters come out as the clerks meant them" (
  trips: List<Trip>,
  order: Order,
) {
  var lines = List<Text>(), meant = List<Text>()
  for trip in trips {
    lines.push(trip.first_line())
    if not trip.has_heading { meant.push(iso(trip.year, trip.month, trip.day)) }
    var year = trip.year
    for outing in trip.later {
      if outing.shortening is :new_year(new_year) { year = new_year }
      lines.push(trip.later_line(outing))
      meant.push(iso(year, trip.month, outing.day))
    }
  }

  declarations: List<Str> = [
    order.declaration,
    "@years 1880-1899",
    "@missing-month above",
    "@backward-dates complete",
  ]
  expect values_of("date", lines.map(line => line[..]), declarations) == meant
}

// How a clerk who puts the year first writes a later date. A part that isn't written is unchanged.
table Sequel  | form: Str {
  in_full     | "Y M D"
  no_day      | "Y M"
  new_month   | "_ M D"
  month_alone | "_ M"
  two_marks   | "_ _ D"
  one_mark    | "_ D"
}

type EarlyYear = Int where 1912 <= it <= 1920
type Spelling = name | numeral | figures

data Visit {
  sequel: Sequel,
  year: EarlyYear,
  month: Month,
  day: Day,
  spelling: Spelling,
  mark: Mark,
}

fn Visit.cell(self) -> Text {
  words = @sequel.form.words().map(part => match (part, @spelling) {
    ("Y", _) => "{@year}"
    ("M", :name) => "{time.month_names[@month - 1]}"
    ("M", :numeral) => "{numerals[@month - 1]}"
    // Without the zero, `1917 8` may be a season.
    ("M", :figures) if @month == (@year + 1) % 10 => "0{@month}"
    ("M", :figures) => "{@month}"
    ("D", _) => "{@day}"
    else => "{@mark.text}"
  })

  words.join(" ")
}

test "dates that begin with their year come out as the clerk meant them" (
  visits: List<Visit>,
  order: Order,
) {
  var lines: List<Text> = [each("1905 May 3", "@heading Cell: 1905 May")], meant = List<Text>()
  var year = 1905, month = 5, is_in_figures = false
  for visit in visits {
    form = visit.sequel.form

    // Where the month is in figures, a mark and one number don't show what the clerk meant.
    if visit.sequel is :month_alone and visit.spelling is :figures { continue }
    if visit.sequel is :one_mark and is_in_figures { continue }
    if form.has('Y') { year = visit.year }
    if form.has('M') {
      month = visit.month
      is_in_figures = visit.spelling is :figures
    }

    lines.push(visit.cell())
    day = if form.has('D') { "-{visit.day.zero_pad(2)}" } else { "" }
    meant.push("{year}-{month.zero_pad(2)}{day}")
  }

  declarations: List<Str> = [order.declaration, each("@years 1900-1920", "@note")]
  expect values_of("date", lines.map(line => line[..]), declarations).last_items(meant.size)
    == meant
}

test "whatever is above it, no cell loses its day to a new year" {
  above = each("@gap", "", "[?]", "1905", "1905 May 3", "19[?] May 3", "3 May 1905", "May 3 1905")
  cell = "\" {each("June", "vi", "Ju[?]", `"`)} {each("04", "14", "20")}"
  found = values_of("date", [above, cell], [each(Order.all).declaration, "@years 1900-1920"])
  expect found[found.size - 1].first_bytes(4) is "" | "1905"
}

// How a clerk who puts the month first writes a later date of the same year.
table Shorthand | form: Str {
  month_and_day | "M Dth"
  mark_and_day  | "_ D"
  smudged_month | "Ma[?] D"
  lost_month    | "[?] D"
  lost          | "[?]"
  blank         | ""
  ditto         | "_"
}

test "a clerk who writes the year only once never gets another" (
  later: List<(Shorthand, Month, Day, Mark)>,
  order: Order,
) {
  var lines: List<Text> = [each("May 3 1905", "1905 May 3", "1905-05-03", "3 May 1905")]
  for (shorthand, month, day, mark) in later {
    lines.push(
      shorthand.form
        .replace("D", day.zero_pad(2))
        .replace("M ", "{time.month_names[month - 1]} ")
        .replace("_", mark.text)
    )
  }

  declarations: List<Str> = [order.declaration, "@years 1900-1920", "@missing-year above"]
  for date in values_of("date", lines.map(line => line[..]), declarations) {
    expect date.first_bytes(4) is "" | "XXXX" | "1905"
  }
}

test "a number and what follows it read the same after a mark as after the month's name" {
  above = each("May 3 1887", "v.1887")
  rest = each(" 6", " 06", " 12", " 31st", " 32", " 88", " '88", " 1888", "/6", ", 6")
    + each("", ` "`, " 1888", ", 1888", " 88", " [?]", " 7", " June", "-7")
  declarations: List<Str> = [
    each(Order.all).declaration,
    each("@years 1880-1899", "@years 1880-1920"),
    "@missing-year above",
  ]
  expect values_of("date", [above, "\"{rest}"], declarations)
    == values_of("date", [above, "May{rest}"], declarations)
}

test "beneath a month in letters that has no day, every day before a mark reads as the 14th does" {
  above = each("May 1887", "May", "v.1887", `May "`, "May 18[?]", "@heading Cell: May 1887")
  form = each(`_ "`, `_th "`, "_ do.", `_ " "`)
  declarations: List<Str> = [each(Order.all).declaration, each("@missing-year above", "@note")]
  fourteenth = traced("date", ["1886", above, form.replace("_", "14")], declarations)
  for day in 1..=12 {
    expect traced("date", ["1886", above, form.replace("_", "{day}")], declarations)
      == fourteenth.map(date => date.replace("-14", "-{day.zero_pad(2)}"))
  }
}

test "where no month is known above, no number after a leading mark becomes one" {
  above = each("@note the first row", "@gap", "", "[?]", "May 3-5", "1887", "4", "[?] 1887")
  cell = "\" {each("6", "06", "12", "25")}{each("", ` "`, " 1888", " [?]")}"
  declarations: List<Str> = [each(Order.all).declaration, each("@years 1880-1899", "@note")]
  found = values_of("date", [above, cell], declarations).last() else panic("the cell has a record")
  expect found.split('-').get(1) is none | some("XX")
}

test "ditto means what a quote does, however it's shortened, stopped or capitalized" {
  mark = each("do", "Do", "DO", "ditto", "Ditto", "DITTO", "dItTo") + each("", ".")
  kind = each("text", "words", "place", "date")
  above = each("May 3 1887", "[?]", "")
  line = each("2 | _", "2 | _ _", "2 | _ 6", "2 | 6 _", "2 | _, 6", "@heading Cell: _")
  expect traced(kind, [above, line.replace("_", mark), `"`])
    == traced(kind, [above, line.replace("_", `"`), `"`])
  expect expand_column(kind, ["{mark} 5 | {above}"]).entries[0].runs.is_empty()
}

// The usual marks that have no letters.
const signs: [Str; 10] = [`"`, `""`, "“", "”", "„", "\u{3003}", "\u{2033}", "''", "’’", ",,"]
const kinds_of_text: [Str; 3] = ["text", "words", "place"]
const unclear_on_line_2 = "<unknown, line 2: {unclear}>"

test "a sign that runs into a word is queried, and nothing beneath repeats it" {
  word = each("petraea", "N. slope", "Ørsted's", "山", "ilex do.", "same place")
  kind = each(kinds_of_text)
  expect traced(kind, ["Quercus robur", each(signs) + word, `"`]).last_items(2)
    == [unclear_on_line_2, unclear_on_line_2]
}

test "a sign that runs into an illegible word is called illegible" {
  expect traced(each(kinds_of_text), ["Skye", each(signs) + "pet[?]"])[1]
    == "<unknown, line 2: illegible>"
}

test "a quotation, or a sign that doesn't begin a word, stays as written" {
  sign = each(signs)
  cell = each(
    "{sign}The Firs{each(signs)}",
    "{sign}Challenger{sign} Stn 6",
    "shell 6{sign} long",
    "Dover",
    "do.ver",
  )
  expect values_of(each(kinds_of_text), ["Skye", cell])[1] == cell
}

test "a sign that's joined to a number or a later word is queried only in a column of words" {
  cell = each("_6 fathoms", "Quercus _petraea").replace("_", each(signs))
  expect values_of(each("text", "place"), ["Skye", cell])[1] == cell
  expect traced("words", ["Skye", cell])[1] == unclear_on_line_2
}

test "only a register's own signs can run into a word" {
  lines: List<Str> = ["Skye", "-ilex", "-ilex-", `"ilex`, "id.ilex"]
  expect values_of(each(kinds_of_text), lines, ["@ditto - | id."])
    == ["Skye", "", "-ilex-", `"ilex`, "id.ilex"]
}

const trimmings: [Str; 11] = ["-", "–", "—", "(", ")", "[", "]", ".", "?", " ", "\u{a0}"]
type Trimming = Int where 0 <= it < 11

test "no mark reaches a value, whatever punctuation is around it" (
  before: List<Trimming>,
  after: List<Trimming>,
) {
  form = "{before.map(index => trimmings[index]).join("")}_{after.map(index => trimmings[index]).join("")}"
  kind = each(kinds_of_text)
  for mark in signs[..] + ["do", "Do.", "DITTO"] {
    expect not values_of(kind, ["Salix alba", form.replace("_", mark)])[1].contains(mark)
  }

  // Only the register's own marks count, and only where the cell has nothing else.
  declarations: List<Str> = ["@ditto (id.)", "@illegible xxx"]
  expect not values_of(kind, ["Skye", form.replace("_", "(Id.)")], declarations)[1].contains("Id")
  for word in ["do", "Id", "Skye(id.)", "(id.)5"] {
    cell = form.replace("_", word)
    spells_mark = word == "Id" and cell.contains("(Id.)")
    expect values_of(kind, ["Skye", cell], declarations)[1].contains(word) != spells_mark
  }
}

// What a name may have next. A _ is a sign, and a ~ is punctuation.
table NamePart       | form: Str {
  word               | "alba"
  sign               | "_"
  shortened          | "Do."
  punctuation        | "~"
  quotation          | "_Queen Anne_,"
  measure            | "6_"
  joined_word        | "_alba"
  joined_punctuation | "_~"
}

type SignIndex = Int where 0 <= it < 10
type Punctuation = Int where 0 <= it < 9  // the trimmings that aren't spaces

test "a name has just the words that its clerk meant, or is queried if a mark is unclear" (
  parts: List<(NamePart, SignIndex, Punctuation)>,
) {
  above = List.filled_by(2 * parts.size, position => "w{position}")
  var cell = List<Text>(), meant = List<Text>(), previous = NamePart.word
  var has_joined = false, has_stray = false
  for (part, sign, punctuation) in parts {
    // `"alba 6"` can't be told from a quotation.
    if part is :measure and has_joined { continue }
    text =
      part.form.replace("_", signs[sign]).replace("~", trimmings[punctuation].repeat(1 + sign % 2))
    is_mark = part is :sign | :shortened
    for word in text.words() {
      meant.push(if is_mark { above[cell.size][..] } else { word })
      cell.push(word)
    }

    if part is :joined_word | :joined_punctuation { has_joined = true }
    if is_mark and previous is :punctuation { has_stray = true }
    previous = part
    found = traced("words", [above.join(" "), "{cell.join(" ")} minor"])[1]
    if has_joined or has_stray {
      expect found == unclear_on_line_2
    } else {
      expect found.starts_with("{meant.join(" ")} minor <")
    }
  }
}

// Hides all but the first or the last few characters of a word.
fn smudged(word: Str, kept: Size, keeps_start: Bool) -> Text {
  size = min(kept, word.size - 1)
  if keeps_start { "{word.first_bytes(size)}[?]" } else { "[?]{word.last_bytes(size)}" }
}

// Whether each part that's known is the one that was meant.
fn agrees_with(found: Str, meant: Str) -> Bool {
  for index, part in found.split('-').list() {
    if part is not "" | "XX" | "XXXX" and meant.split('-').get(index) != part { return false }
  }

  true
}

test "a smudge can lose parts of a date, but never changes one" {
  order = each(Order.all)
  in_figures = if order is :month_first { "5 _ 1905" } else { "_ 5 1905" }
  form = each(
    "May _ 1905",
    "_ May 1905",
    "v _ 05",
    "_ v 05",
    "1905 May _",
    "1905 5 _",
    "May 1905",
    "1905 May",
    "1905 5",
    "5 1905",
    in_figures,
  )
  declarations: List<Str> = [order.declaration, "@years 1900-1920", "@missing-year above"]

  // The same clerk wrote the line above, a year earlier.
  above = form.replace("_", "21").replace("05", "04")
  for day in [3, 12, 19, 28] {
    meant = if form.contains("_") { "1905-05-{day.zero_pad(2)}" } else { "1905-05" }
    words = form.replace("_", "{day}").words().map(word => copy word)
    for position, word in words {
      for kept in 0..4 {
        for keeps_start in [true, false] {
          var cell = copy words
          cell[position] = smudged(word, kept, keeps_start)
          expect agrees_with(values_of("date", [above, cell.join(" ")], declarations)[1], meant)
        }
      }
    }
  }
}

test "a part that's left empty never moves another into its place" (
  year: Year,
  month: Month,
  day: Day,
  order: Order,
) {
  parts = match (each(false, true), order) {
    (true, _) => [Int(year), month, day]
    (false, :month_first) => [Int(month), day, year]
    (false, _) => [Int(day), month, year]
  }

  is_given = [each(true, false), each(true, false), each(true, false)]
  empty = each("", " ", " \u{a0}")
  cell =
    [0, 1, 2].map(i => if is_given[i] { "{parts[i]}" } else { copy empty }).join(each("/", "."))
  declarations: List<Str> = [order.declaration, "@missing-year above", "@missing-month above"]
  if is_given[0] and is_given[1] {
    found = values_of("date", ["1 Jan {year}", cell], declarations)[1]
    expect agrees_with(found, iso(year, month, day))
  } else {
    expect traced("date", ["1 Jan {year}", cell], declarations)[1]
      == "<unknown, line 2: not a single date>"
  }
}

test "a clerk who writes only months in figures and years never gets a day" (
  months: List<(Month, Mark)>,
  order: Order,
) {
  first = each("4 1887", "04/87", "[?] 1887", "@heading Cell: 1887")
  separator = each(" ", "/")
  lines = [copy first] + months.map(((month, mark)) => "{month}{separator}{mark.text}")
  declarations: List<Str> = [order.declaration, "@missing-year above", "@missing-month above"]
  for date in values_of("date", lines.map(line => line[..]), declarations) {
    expect date.split('-').get(2) is none
  }
}

table Jotting | form: Str {
  day_month   | "D M"
  day_alone   | "D"
  no_day      | "[?] M"
  no_month    | "D [?]"
  marked_day  | "\" M"
  ditto       | "\""
  blank       | ""
}

fn Jotting.cell(self, month: Month, day: Day) -> Text {
  @form.replace("D", "{day}th").replace("M", time.month_names[month - 1])
}

test "no date is completed so as to go back to an earlier month, or day of its month" (
  later: List<(Jotting, Month, Day)>,
) {
  var lines: List<Text> = ["15 June 1887"]
  for (jotting, month, day) in later { lines.push(jotting.cell(month, day)) }
  declarations: List<Str> = ["@missing-year above", each("@missing-month above", "@note")]
  var last_month = 0, last_day = 0
  for index, date in values_of("date", lines.map(line => line[..]), declarations) {
    ["1887", month_text, day_text] = date.split('-').list() else continue
    month = month_text.to_int() else {
      last_day = 0
      continue
    }

    expect month >= last_month
    if month > last_month { last_day = 0 }
    last_month = month
    day = day_text.to_int() else continue
    if lines[index] == "{day}th" { expect day >= last_day }
    last_day = day
  }
}

test "a clerk who runs on past a heading's month or year gets no date that goes back" (
  later: List<(Jotting, Month, Day)>,
) {
  var lines: List<Text> = ["@heading Cell: 15 June 1887"]
  for (jotting, month, day) in later { lines.push(jotting.cell(month, day)) }
  declarations: List<Str> = ["@missing-year heading", "@missing-month heading"]
  found = values_of("date", lines.map(line => line[..]), declarations)

  var last_month = 6, last_day_of_june = 15, has_gone_back = false
  for index, (jotting, month, day) in later {
    if jotting is :day_alone and (day < last_day_of_june or last_month > 6) { has_gone_back = true }
    if jotting.form.has('M') and month < last_month { has_gone_back = true }
    if has_gone_back { expect not found[index].starts_with("1887") }
    if jotting is :day_alone {
      expect found[index] == "{if has_gone_back { "XXXX-XX" } else { "1887-06" }}-{day.zero_pad(2)}"
    }

    ["1887", month_text, day_text] = found[index].split('-').list() else continue
    last_month = month_text.to_int() else continue
    if last_month == 6 { last_day_of_june = day_text.to_int() else continue }
  }
}

fn runs_in(cell: Str) -> List<Run> { expand_column("text", ["{cell} | Skye"]).entries[0].runs }

table Joint | text: Str   | is_plain: Bool = true {
  comma     | ", "
  semicolon | "; "
  ampersand | " & "
  word      | " and "
  comma_and | ", and "
  pause_and | "; and "
  but_not   | ", except " | false
  either    | ", or "     | false
  reference | "; cf. "    | false
  ditto     | ", Do. "    | false
}

type Digit = Int where 1 <= it <= 9

// The next number of a list, which may leave off its leading digits.
data Listing { joint: Joint, step: Digit, has_suffix: Bool, is_shortened: Bool }

test "a list gives the specimens that its clerk meant, or none if it isn't plain" (
  later: List<Listing>,
) {
  prefix = each("", "ZM ", "herb. ", "1887.5.")
  var number = 1001, cell = "{prefix}1001"
  var meant: List<Text> = [copy cell], is_plain = true
  for item in later {
    number += item.step
    suffix = if item.has_suffix { "a" } else { "" }
    cell.add("{item.joint.text}{if item.is_shortened { number % 10 } else { number }}{suffix}")
    meant.push("{prefix}{number}{suffix}")
    if item.is_shortened or not item.joint.is_plain { is_plain = false }
    if prefix == "1887.5." and number >= 1887 { is_plain = false }
    if is_plain { expect labels_of(runs_in(cell)) == meant } else { expect runs_in(cell) == [] }
  }
}

// How a list gives the specimens that a register has under its next number, N. A + is N + 1.
table Lot      | form: Str | meant: Str {
  single       | "N"       | "N"
  range        | "N-+"     | "N,+"
  parts        | "N/1-2"   | "N/1,N/2"
  listed_parts | "N.1, 2"  | "N.1,N.2"
  on_loan      | "ZM N"    | "ZM N"
}

test "a list that mixes numbers and sub-numbers gives just its specimens, or none" (
  lots: List<Lot>,
) {
  var begins_plain = false
  var items = List<Text>(), meant = List<Text>(), has_prefix = false, is_clear = true
  for index, lot in lots {
    if items.is_empty() { begins_plain = lot is :single | :range }

    // In any other list, a plain number after `ZM 101` is that collection's.
    if lot is :on_loan and not begins_plain { continue }
    number = 100 + 2 * index
    items.push(lot.form.replace("N", "{number}").replace("+", "{number + 1}"))
    meant.push(lot.meant.replace("N", "{number}").replace("+", "{number + 1}"))
    if lot is not :single | :range { has_prefix = true } else if has_prefix { is_clear = false }
    if lot is :listed_parts and begins_plain { is_clear = false }
    found = labels_of(runs_in(items.join(", ")))
    expect found.join(",") == if is_clear { meant.join(",") } else { "" }
  }
}

test "a span is never a single date, however its dash is typed" {
  dash = each("-", "--", "---", "–", "—", " - ", " -- ", " to ")
  span =
    each("6_8", "06_08", "6th_8th", "6_8 May", "May 6_8", "v_vi", "May_June", "1901_03", "1901_3")
  declarations: List<Str> = [each(Order.all).declaration, "@years 1880-1899"]
  cell = span.replace("_", dash)
  is_iso_month = cell is "1901-03" | "1901-3"
  expect traced("date", [cell], declarations)[0]
    == if is_iso_month {
      "1901-03 <written, line 1>"
    } else {
      "<unknown, line 1: not a single date>"
    }
}

test "signs that run together never reach a value" {
  run = each(signs) + each(signs)
  cell = each("_", "_ alba", "Salix _", "Salix _ alba").replace("_", run)
  value = values_of(each(kinds_of_text), ["Ulmus glabra minor", cell])[1]
  expect not signs.any(sign => value.contains(sign))
}

test "any words of a name can be marks, and a word that looks like one is never replaced" {
  mark = each(`"`, ",,", "do.", "ditto", "Ditto.")
  above: List<Str> = ["Brazil", "Rio", "de", "Janeiro", "coast"]
  var cell: List<Str> = ["Bahia", "Serra", each("da", "do"), "Mar", "hills"]
  var meant = copy cell
  for position in 0..cell.size {
    if each(false, true) {
      cell[position] = mark
      meant[position] = above[position]
    }
  }

  lines = [above.join(" "), cell.join(" ")]
  is_mixed = cell.has(mark) and cell.any(word => word != mark and word != "do")
  is_unclear = is_mixed and cell.has("do")
  if cell.has(mark) and not is_mixed { meant = above }
  expect values_of("words", [lines[0], lines[1]])[1]
    == if is_unclear { "" } else { meant.join(" ") }
  expect values_of("text", [lines[0], lines[1]])[1] == if is_mixed { "" } else { meant.join(" ") }
}

test "several marks alone never bring more words than there are marks" (
  first: Mark,
  second: Mark,
  others: List<Mark>,
) {
  marks = [first, second][..] + others
  cell = marks.map(mark => mark.text).join(each(" ", "   "))
  name: List<Str> = ["Ulmus", "glabra", "var.", "minor", "f.", "pendula"]
  above = name.first_items(each(1..=6))
  expect traced("words", [above.join(" "), cell])[1]
    == "{above.first_items(marks.size).join(" ")} <ditto, line 1>"
  no_name = each("", "[?]", "@gap", "@note the first row")
  expect traced("words", [no_name, cell]) == traced("words", [no_name, `"`])
}

test "whatever is a same-place note by itself can also name a specimen" {
  (stem, declaration) = each(
    ("same place", "@note"),
    ("Same Locality", "@note"),
    ("same loc", "@note"),
    ("Ibid", "@note"),
    ("ib", "@note"),
    ("ebd", "@same-place ebd."),
  )
  note = stem + each("", ".")
  expect values_of("place", ["Skye", "Mull", note, "{note} as 1", "{note} as 9"], [declaration])
    == ["Skye", "Mull", "Mull", "Skye", ""]
  expect values_of("place", ["Ib Valley"], [declaration]) == ["Ib Valley"]
}
