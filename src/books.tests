// Generated registers, and ways to read what the program makes of them.
import csv
import ./correction
import ./records
import ./sheet
import ./transcript { Register }

pub table Place | text: Str          | named: Int? = none {
  skye          | "Skye"
  mull          | "Mull"
  blank         | ""
  smudged       | "M[?]"
  ditto         | "\""
  also_ditto    | "do."
  long_ditto    | "Ditto."
  run_on        | "\"Skye"
  quoted        | "\"Rum\""
  note          | "same place"
  as_first      | "same place as 0"  | 0
  as_second     | "ibid. as no. 10"  | 10
  in_range      | "same place as 21" | 21
}

pub table Name | text: Str {
  oak          | "Quercus robur"
  willow       | "Salix"
  variety      | "Ulmus glabra var. minor"
  new_species  | "\" ilex"
  new_genus    | "Pinus do."
  third_word   | "\" \" alba"
  two_dittos   | "\" \""
  ditto        | "\""
  blank        | ""
  smudged      | "Quercus [?]"
  run_on       | "\"ilex"
  late_run_on  | "Quercus \"ilex"
  dashed       | "— \" —"
}

// A part that's 0 is left out.
pub table When | text: Str    | year: Int = 0 | month: Int = 0 | day: Int = 0 {
  full         | "9 May 1887" | 1887          | 5              | 9
  month_year   | "July 1888"  | 1888          | 7
  year_only    | "1889"       | 1889
  day_month    | "20 March"   | 0             | 3              | 20
  month_only   | "Aug"        | 0             | 8
  early_day    | "2"          | 0             | 0              | 2
  late_day     | "25"         | 0             | 0              | 25
  name_first   | "May 3 1887" | 1887          | 5              | 3
  figures      | "1887-04-08" | 1887          | 4              | 8
  year_first   | "1888 Feb"   | 1888          | 2
  mark_june    | "\" June"    | 0             | 6
  mark_both    | "\" June 14" | 0             | 6              | 14
  mark_six     | "\" 6"       | 0             | 0              | 6
  mark_late    | "\" 14"      | 0             | 0              | 14
  lost_month   | "Ma[?] 14"
  no_month     | "4/ /1887"
  mark_year    | "\" 1890"    | 1890
  day_mark     | "12 \""      | 0             | 0              | 12
  blank        | ""
  smudged      | "[?]"
  ditto        | "\""
}

pub table Flag | text: Str {
  plain        | ""
  also_plain   | ""
  crossed      | "[x] "
  inserted     | "[+] "
}

pub type Count = Int where 1 <= it <= 3

// Now and then a row reuses the numbers of the second item.
pub type Numbering = own | also_own | third_own | reused

pub data Row {
  flag: Flag,
  numbering: Numbering,
  count: Count,
  place: Place,
  when: When,
  name: Name,
}

pub data Heading { flag: Flag, place: Place?, when: When?, name: Name? }
  where place is not none or when is not none or name is not none

pub type Item = row(Row) | another_row(Row) | third_row(Row) | heading(Heading) | page | gap
pub type Source = above | heading
pub type Order = day_first | month_first
pub type UnderBlank = query | repeat

pub data Book {
  follows_crossed: Bool,
  year_source: Source?,
  month_source: Source?,
  completes_backward: Bool,
  order: Order?,
  under_blank: UnderBlank?,
  items: List<Item>,
}

pub const first_line = 8

pub fn Row.first_number(self, index: Int) -> Int {
  if @numbering is :reused { 10 } else { index * 10 }
}

pub fn Row.numbers(self, index: Int) -> Text {
  "{@first_number(index)}-{@first_number(index) + @count - 1}"
}

pub fn Item.as_row(self) -> Row? {
  if self is :row(row) | :another_row(row) | :third_row(row) { row } else { none }
}

pub fn Item.flag(self) -> Flag {
  if self is :heading(heading) { heading.flag } else { @as_row()?.flag else :plain }
}

pub fn Item.text(self, index: Int) -> Text {
  match self {
    :row(row) | :another_row(row) | :third_row(row) => {
      numbers = row.numbers(index)
      "{row.flag.text}{numbers} | {row.place.text} | {row.when.text} | {row.name.text}"
    }
    :heading(heading) => {
      var parts = List<Text>()
      if heading.place is some(place) { parts.push("Place: {place.text}") }
      if heading.when is some(when) { parts.push("Date: {when.text}") }
      if heading.name is some(name) { parts.push("Name: {name.text}") }
      "{heading.flag.text}@heading {parts.join(" | ")}"
    }
    :page => "@page p"
    :gap => "@gap"
  }
}

pub fn Book.text(self) -> Text {
  var text = "@columns No: number | Place: place | Date: date | Name: words\n"
  text.add("@crossed-out {if @follows_crossed { "follow" } else { "skip" }}\n")
  text.add(@year_source.map(source => "@missing-year {source.name}\n") else "@note\n")
  text.add(@month_source.map(source => "@missing-month {source.name}\n") else "@note\n")
  text.add("@backward-dates {if @completes_backward { "complete" } else { "query" }}\n")
  text.add(match @order {
    some(:day_first) => "@date-order day-first\n"
    some(:month_first) => "@date-order month-first\n"
    none => "@note no order\n"
  })

  text.add(@under_blank.map(choice => "@ditto-under-blank {choice.name}\n") else "@note\n")
  for index, item in @items { text.add("{item.text(index)}\n") }
  text
}

pub fn Book.place_cell(self, index: Size) -> Place? {
  if @items[index] is :heading(heading) { heading.place } else { @items[index].as_row()?.place }
}

pub fn Book.date_cell(self, index: Size) -> When? {
  if @items[index] is :heading(heading) { heading.when } else { @items[index].as_row()?.when }
}

pub fn Book.name_cell(self, index: Size) -> Name? {
  if @items[index] is :heading(heading) { heading.name } else { @items[index].as_row()?.name }
}

pub const column_names: [Str; 4] = ["No", "Place", "Date", "Name"]

const sheet_header: List<Str> = [
  "No", "Place", "Date", "Name", "(page)", "(line)", "(inserted)", "No (written)",
  "Place (written)", "Place (how)", "Place (source)", "Date (written)", "Date (how)",
  "Date (source)", "Name (written)", "Name (how)", "Name (source)", "(answered)",
]

// The position of this column in a row of a book's sheet.
pub fn sheet_column(name: Str) -> Size {
  sheet_header.find(name) else panic("the sheet has the column")
}

pub fn sheet_rows(text: Str) -> List<List<Text>> { rows_of(transcript.read(text)) }

pub fn rows_of(register: Register) -> List<List<Text>> {
  var out = List<u8>()
  sheet.write(records.expand(register), :program, bytes => out.extend(bytes))
  csv.rows(out.utf8() else panic("the sheet is text"), ',').split_off(1)
}

pub fn records_between(before: [List<Text>], after: [List<Text>]) -> List<Text> {
  differing = (before + after).filter(row => not before.has(row) or not after.has(row))
  names = differing.map(row => {
    "{if row[0].is_empty() { "no number" } else { row[0][..] }} (line {row[sheet_column("(line)")]})"
  })

  Set.of(names).keys().sorted()
}

pub fn listed_between(register: Register, corrected: Register) -> List<Text> {
  var listed = List<Text>()
  correction.each_affected(records.expand(register), records.expand(corrected), line => {
    listed.push(line.cut(':').0)
  })

  listed.sorted()
}
