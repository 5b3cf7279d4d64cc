// What's proved of the dates in a resolved column.
part of column

pub proof fn parts_come_as_declared(slots: [Slot], specimens: Catalog, conventions: Conventions) {
  require resolve(slots, specimens, conventions) returns _

  spec resolved = resolve(slots, specimens, conventions)

  // A written date has just the parts that its cell's tokens give.
  claim every i in 0..slots.size {
    if slots[i].cell is :date(cell) and resolved[i] is :date(_) {
      written_date(slots, resolved, i, conventions) is some(written)
        and written.is_read_from(cell.tokens, conventions.years)
    }
  }

  // Each part of a date comes from its cell, or from the line that its mark or the conventions
  // point to, unless that makes a date that isn't in the calendar.
  claim every i in 0..slots.size {
    if written_date(slots, resolved, i, conventions) is some(written) {
      values.is_completed(
        resolved[i],
        written,
        slots[i].at,
        context_of(slots, resolved, i, conventions),
        conventions,
      ) or resolved[i] == :unknown(Doubt { reason: :no_such_date, at: slots[i].at })
    }
  }
}

pub proof fn doubts_are_not_filled(slots: [Slot], specimens: Catalog, conventions: Conventions) {
  require resolve(slots, specimens, conventions) returns _

  spec resolved = resolve(slots, specimens, conventions)

  // The illegible part of a date isn't filled in from elsewhere.
  claim every i in 0..slots.size {
    if slots[i].cell is :date(cell) and cell.has_illegible() and resolved[i] is :date(date) {
      date.is_partly_illegible(slots[i].at)
    }
  }

  // A mark in a date gives no year or month that the value above lacks, and never gives a day.
  claim every i in 0..slots.size {
    every upper in 0..i {
      if written_date(slots, resolved, i, conventions) is some(written)
          and is_beneath(slots, i, upper, conventions) {
        (if written.year is :ditto and year_of(resolved[upper]) is none {
          year_of(resolved[i]) is none
        })
          and (if written.month is :ditto and month_of(resolved[upper]) is none {
            month_of(resolved[i]) is none
          })
          and (if written.day is :ditto { day_of(resolved[i]) is none })
      }
    }
  }

  beneath_is_line_above(slots, resolved, conventions)
}

// A date known only to the month never acquires a day.
pub proof fn months_gain_no_day(slots: [Slot], specimens: Catalog, conventions: Conventions) {
  require resolve(slots, specimens, conventions) returns _

  spec resolved = resolve(slots, specimens, conventions)

  claim every i in 0..slots.size {
    if slots[i].cell is :date(cell) and cell.is_month_and_year() and resolved[i] is :date(date) {
      date.day is :absent
    }
  }

  claim every i in 0..slots.size {
    if written_date(slots, resolved, i, conventions) is some(written)
        and written.day is :absent
        and resolved[i] is :date(date) {
      date.day is :absent
    }
  }

  // That includes `5 "` beneath a date such as `4 1887`, where the mark may stand under the year.
  claim every i in 0..slots.size {
    every upper in 0..i {
      if slots[i].cell is :date(cell)
          and cell.is_day_or_month_then_mark()
          and is_beneath(slots, i, upper, conventions)
          and resolved[upper] is :date(over)
          and over.day is :absent
          and over.style is not :letters_first {
        day_of(resolved[i]) is none
      }
    }
  }
}

pub proof fn days_stay_days(slots: [Slot], specimens: Catalog, conventions: Conventions) {
  require resolve(slots, specimens, conventions) returns _

  spec resolved = resolve(slots, specimens, conventions)

  // A mark followed only by a possible day gives that day, or an unknown date.
  claim every i in 0..slots.size {
    if slots[i].cell is :date(cell)
        and cell.tokens.size == 2
        and cell.last_day_after_mark() is some(day) {
      resolved[i] is :unknown(_) or day_of(resolved[i]) == some(:known(day, slots[i].at))
    }
  }

  // A mark that stands under a month in letters never turns the day after it into another month.
  claim every i in 0..slots.size {
    every upper in 0..i {
      if slots[i].cell is :date(cell)
          and cell.is_mark_then_day()
          and is_beneath(slots, i, upper, conventions)
          and resolved[upper] is :date(over)
          and over.month is :known(_, _)
          and over.style is :letters_first
          and resolved[i] is :date(date) {
        date.month == over.month
      }
    }
  }

  // A mark that stands under a leading year never turns the day after it into another year.
  claim every i in 0..slots.size {
    every upper in 0..i {
      if slots[i].cell is :date(cell)
          and cell.last_day_after_mark() is some(day)
          and is_beneath(slots, i, upper, conventions)
          and resolved[upper] is :date(over)
          and values.is_under_year(cell, over)
          and resolved[i] is :date(date) {
        date.year == over.year and date.day == :known(day, slots[i].at)
      }
    }
  }

  // A cell that may end in a day, such as `" 14` or `Ma[?] 14`, gives no year of its own.
  claim every i in 0..slots.size {
    if slots[i].cell is :date(cell)
        and cell.may_end_in_day(
          month_of(value_at(resolved, line_above(slots, i, conventions))) is not none
        )
        and resolved[i] is :date(_) {
      written_date(slots, resolved, i, conventions) is some(written)
        and written.year is :absent | :ditto
    }
  }
}

// Unless the register allows it, `2 Jan` beneath `30 Dec` never stays in the old year, nor `2`
// beneath `30` in the old month, wherever it borrows from. Nor is `10` beneath `2 June` put in May.
pub proof fn nothing_is_backdated(slots: [Slot], specimens: Catalog, conventions: Conventions) {
  require resolve(slots, specimens, conventions) returns _

  spec resolved = resolve(slots, specimens, conventions)

  claim every i in 0..slots.size {
    every upper in 0..i {
      if is_beneath(slots, i, upper, conventions) {
        not is_backdated(slots, resolved, i, upper, conventions)
      }
    }
  } by {
    completion_goes_forward(slots, resolved, i, upper, conventions)
  }
}

// Whether what was filled in puts a date in an earlier month of the upper one's year, or a lone
// day anywhere before it, in a register that doesn't allow that.
spec fn is_backdated(
  slots: [Slot],
  resolved: [Value],
  lower: Int,
  upper: Int,
  conventions: Conventions,
) -> Bool {
  if conventions.backward_dates is :complete { return false }
  written = written_date(slots, resolved, lower, conventions) else return false
  (:date(date), :date(over)) = (resolved[lower], resolved[upper]) else return false
  (:known(year, _), :known(over_year, _)) = (date.year, over.year) else return false
  (:known(month, _), :known(over_month, _)) = (date.month, over.month) else return false
  is_earlier_day = date.day is :known(day, _) and over.day is :known(over_day, _) and day < over_day
  is_earlier_month = year == over_year and month < over_month
  written.year is :absent and match written.month {
    :number(_) => is_earlier_month
    :absent if date.day is :known(_, _) => year < over_year
      or is_earlier_month
      or (year == over_year and month == over_month and is_earlier_day)
    else => false
  }
}

// The date that it's read beneath is the latest one, and the last that counts toward a heading's
// progress.
proof fn completion_goes_forward(
  slots: [Slot],
  resolved: [Value],
  lower: Int,
  upper: Int,
  conventions: Conventions,
) {
  require resolved.size == slots.size, is_beneath(slots, lower, upper, conventions)
  require if written_date(slots, resolved, lower, conventions) is some(written)
      and resolved[lower] is :date(_) {
    values.is_completed(
      resolved[lower],
      written,
      slots[lower].at,
      context_of(slots, resolved, lower, conventions),
      conventions,
    )
  }

  require every i in 0..slots.size { (slots[i].cell is :blank) == (resolved[i] is :blank(_)) }
  claim not is_backdated(slots, resolved, lower, upper, conventions)

  // A heading between the two is blank, and lends nothing.
  if heading_line(slots, lower) is some(heading) and heading <= upper {
    spec viewer = viewer_of(slots[lower])
    prove every end in upper + 1..lower + 1 {
      last_month(slots, resolved, viewer, heading, end)
        == last_month(slots, resolved, viewer, heading, upper + 1)
    }

    prove every end in upper + 1..lower + 1 {
      last_day(slots, resolved, viewer, heading, end)
        == last_day(slots, resolved, viewer, heading, upper + 1)
    }

    prove every end in upper + 1..lower + 1 {
      is_in_later_month(slots, resolved, viewer, heading, end)
        == is_in_later_month(slots, resolved, viewer, heading, upper + 1)
    }
  }
}

// This spares the rule about a mark beneath a doubt a long search.
proof fn beneath_is_line_above(slots: [Slot], resolved: [Value], conventions: Conventions) {
  require resolved.size == slots.size
  claim every i in 0..slots.size {
    every upper in 0..i {
      if is_beneath(slots, i, upper, conventions) {
        line_above(slots, i, conventions) == upper
          and value_at(resolved, line_above(slots, i, conventions)) == resolved[upper]
      }
    }
  }
}
