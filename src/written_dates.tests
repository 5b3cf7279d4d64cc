import time
import ./conventions { normalized }
import ./date_tokens { scan }

// Shows year, month and day beneath a date in figures, with `_` for a part that's absent.
fn parts(text: Str, declarations: [Str] = []) -> Text {
  var declared = Conventions {}
  for declaration in declarations {
    (name, argument) = declaration.cut(' ')
    declared.declare(name, argument else "")
  }

  above = Above { is_date: true, has_day: true, month: :known(:other) }
  date = read(scan(normalized(text), declared), above, declared) catch reason {
    return copy reason.name
  }

  [date.year, date.month, date.day]
    .map(part => match part {
      :absent => "_"
      :ditto => "do"
      :doubtful(reason) => "{reason.name}"
      :number(number) => "{number}"
    })
    .join(" ")
}

test "a whole date can be written in many ways" {
  expect parts(
    each(
      "3 Sept. 1887",
      "3rd of September, 1887",
      "Sep 3, 1887",
      "3.IX.1887",
      "1887-09-03",
      "3-ix-1887",
    )
  ) == "1887 9 3"
}

test "a month or a year has no day" {
  expect parts(each("May 1887", "5/1887", "v.1887", "1887-05", "1887 May")) == "1887 5 _"
  expect parts("1887") == "1887 _ _"
  expect parts("May") == "_ 5 _"
}

test "figures follow the declared order, and are ambiguous without one" {
  expect parts("3/5/1887") == "ambiguous_date"
  expect parts("3/5/1887", ["date-order day-first"]) == "1887 5 3"
  expect parts("3/5/1887", ["date-order month-first"]) == "1887 3 5"
  expect parts("5/5/1887") == "1887 5 5"
  expect parts("5/25/1887") == "1887 5 25"
  expect parts("5/25/1887", ["date-order day-first"]) == "not_a_date"
  expect parts("3 May", ["date-order month-first"]) == "_ 5 3"
}

test "two digits give a year only if one of the register's years fits" {
  expect parts(each("3 May 87", "3 May '87"), ["years 1880-1920"]) == "1887 5 3"
  expect parts("May ’02", ["years 1880-1920"]) == "1902 5 _"
  expect parts("May 87") == "no_century 5 _"
  expect parts("May 87", [each("years 1900-1920", "years 1780-1920")]) == "no_century 5 _"
}

test "a number that may be a year isn't taken for a day" {
  expect parts("May 12") == "ambiguous_date"
  expect parts(each("May 12", "5/12"), ["years 1900-1920", "date-order month-first"])
    == "ambiguous_date"
  expect parts("May 12", ["years 1880-1899"]) == "_ 5 12"
  expect parts(each("May 12th", "12 May")) == "_ 5 12"
}

test "a mark can stand for a part of a date" {
  expect parts(each(`4 " "`, "4 do. do.", "4 ,, ,,")) == "do do 4"
  expect parts("4 do.") == "_ do 4"
  expect parts(`" 4 "`, ["date-order month-first"]) == "do do 4"
  expect parts(`4 June "`) == "do 6 4"
  expect parts(`June "`) == "do 6 _"
  expect parts(each(`" June 1887`, `June " 1887`)) == "1887 6 do"
}

test "the legible parts of a date are kept" {
  expect parts("1[?] May 1887") == "1887 5 illegible"
  expect parts("3 May 18[?]") == "illegible 5 3"
  expect parts("[...] 1887", ["illegible [...]"]) == "1887 illegible _"
  expect parts(each("[?]", "4 [?]")) == "illegible"
  expect parts("4 [?] 1887", ["ditto \u{fffd}"]) == "illegible"
}

test "spans, guesses and other words aren't dates" {
  expect parts(each("3-5 May 1887", "May 10-12", "10-12", "1901-02", "1881/2", "1887-88", "4, 5"), [
    "date-order day-first",
  ]) == "not_a_date"
  expect parts(each("May-June 1887", "c. 1887", "1887?", "spring 1887", "n.d.", "x", "32", "0 May"))
    == "not_a_date"
}

test "any text can be read without a panic" (text: Text) { _ = parts(text) }

test "no month of any year gets a day, however it's written" {
  order = each("date-order day-first", "date-order month-first", "missing-month above")
  for index, name in time.month_names {
    month = index + 1
    for year in 1700..2030 {
      for text in ["{name} {year}", "{name[..3]}. {year}", "{year} {name}", "{month}/{year}"] {
        expect parts(text, [order]) == "{year} {month} _"
      }
    }
  }
}

test "a year can stand alone after an apostrophe" {
  expect parts("'12", ["years 1880-1920"]) == "1912 _ _"
  expect parts("'12") == "no_century _ _"
}

test "a date with an empty part isn't one, even if another part is illegible" {
  cell = each("4/ /1887", "4. .1887", "4//", "/7/", ".5.1887", "-7-", "-1887", "4 do...1887")
  expect parts(cell, ["date-order day-first"]) == "not_a_date"
  expect parts(each("4//18[?]", "/[?]/1887", "–[?]/5/1887", "—[?] May")) == "not_a_date"
}

test "the signs of a mark don't leave a part empty" {
  expect parts(each("4.do..1887", "4/Ditto./1887", "4 do. . 1887", "4. do. .1887"), [
    "date-order day-first",
  ]) == "1887 do 4"
  mark = each("-", "—", "//", "..", "./.")
  expect parts("{mark} June 1887", ["ditto {mark}"]) == "1887 6 do"
  expect parts("4 {mark} {mark}", ["ditto {mark}"]) == "do do 4"
  smudge = each("[...]", "...", "--", "//")
  expect parts("{smudge}.5.1887", ["illegible {smudge}", "date-order day-first"])
    == "1887 5 illegible"
}

test "signs that aren't read as a mark leave a part empty" {
  expect parts("4.do..1887", ["ditto do"]) == "not_a_date"
  expect parts("4//1887", ["ditto //"]) == "not_a_date"
  expect parts("4..1887", ["ditto ."]) == "not_a_date"
  expect parts("-7-", ["ditto -"]) == "not_a_date"
}
