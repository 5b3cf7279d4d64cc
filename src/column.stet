// Resolves one column of a register from top to bottom. Columns never depend on one another.
import ./catalog { Catalog }
import ./cells { Cell }
import ./conventions { Conventions }
import ./layers { Layer, nearest_above, sees }
import ./values { Context, Piece, Value }
import ./written_dates { MonthStyle, WrittenDate }

// One line's part of the column.
pub data Slot { at: Int, cell: Cell, layer: Layer, page_at: Int, is_heading: Bool }

spec fn is_beneath(slots: [Slot], lower: Int, upper: Int) -> Bool {
  0 <= upper < lower < slots.size
    and sees(slots[lower].layer, slots[upper].layer)
    and every i in upper + 1..lower { not sees(slots[lower].layer, slots[i].layer) }
}

spec fn is_named(slots: [Slot], specimens: Catalog, lower: Int, upper: Int) -> Bool {
  0 <= upper < lower < slots.size
    and sees(slots[lower].layer, slots[upper].layer)
    and slots[lower].cell is :same_place_as(series, number)
    and specimens.holds(series, number, upper)
}

spec fn layers_of(slots: [Slot]) -> List<Layer> { slots.map(slot => slot.layer) }

spec fn has_piece(slot: Slot, piece: Piece) -> Bool {
  slot.at == piece.at and slot.cell is :text(pieces) and pieces.has(some(piece.text))
}

// How the date in a slot reads, beneath the nearest value that the slot sees.
spec fn reading(
  slots: [Slot],
  resolved: [Value],
  index: Int,
  conventions: Conventions,
) -> WrittenDate? {
  upper = range_list(0, index).find_last_where(i => sees(slots[index].layer, slots[i].layer))
  values.reading(slots[index].cell, upper.map(i => resolved[i]), conventions)
}

spec fn is_traceable(
  value: Value,
  slots: [Slot],
  resolved: [Value],
  conventions: Conventions,
) -> Bool {
  match value {
    :blank(_) | :unknown(_) => true
    :text(pieces) => every piece in pieces {
      any slot in slots { has_piece(slot, piece) }
    }
    :date(date) => (if date.year is :known(n, at) {
      any i in 0..resolved.size {
        slots[i].at == at and has_year(reading(slots, resolved, i, conventions), n)
      }
    })
      and (if date.month is :known(n, at) {
        any i in 0..resolved.size {
          slots[i].at == at and has_month(reading(slots, resolved, i, conventions), n, date.style)
        }
      })
      and (if date.day is :known(n, at) {
        any i in 0..resolved.size {
          slots[i].at == at and has_day(reading(slots, resolved, i, conventions), n)
        }
      })
  }
}

spec fn has_year(date: WrittenDate?, year: Int) -> Bool {
  date is some(written) and written.year is :number(n) and n == year
}

spec fn has_month(date: WrittenDate?, month: Int, style: MonthStyle) -> Bool {
  date is some(written) and written.month is :number(n) and n == month and written.style == style
}

spec fn has_day(date: WrittenDate?, day: Int) -> Bool {
  date is some(written) and written.day is :number(n) and n == day
}

pub fn resolve(slots: [Slot], specimens: Catalog, conventions: Conventions) -> List<Value> {
  claim result.size == slots.size

  // A blank cell is never treated as a ditto.
  claim every i in 0..slots.size { (slots[i].cell is :blank) == (result[i] is :blank(_)) }

  // A ditto has exactly the value above it, so one beneath an illegible value stays unknown,
  // however many dittos come between. One beneath a blank is unknown too.
  claim every i in 0..slots.size {
    if slots[i].cell is :doubtful(_) { result[i] is :unknown(_) }
  }

  claim every i in 0..slots.size {
    if slots[i].cell is :date(_) and reading(slots, result, i, conventions) is none {
      result[i] is :unknown(_)
    }
  }

  claim every i in 0..slots.size {
    every upper in 0..i {
      if slots[i].cell is :ditto | :same_place and is_beneath(slots, i, upper) {
        if result[upper] is :blank(_) {
          result[i] is :unknown(_)
        } else {
          result[i] == result[upper]
        }
      }
    }
  }

  // So is a cell that has a ditto for one of its words.
  claim every i in 0..slots.size {
    every upper in 0..i {
      if slots[i].cell is :text(words) and words.has(none) and is_beneath(slots, i, upper) {
        (if result[upper] is :unknown(_) { result[i] == result[upper] })
          and (if result[upper] is :blank(_) { result[i] is :unknown(_) })
      }
    }
  }

  // A numbered note is unknown, or has the value of the one line in sight that has its number.
  claim every i in 0..slots.size {
    if slots[i].cell is :same_place_as(_, _) {
      result[i] is :unknown(_) or any upper in 0..i { is_named(slots, specimens, i, upper) }
    }
  }

  claim every i in 0..slots.size {
    every upper in 0..i {
      if slots[i].cell is :same_place_as(series, number) and is_named(slots, specimens, i, upper) {
        if result[upper] is :blank(_) or specimens.is_shared(series, number, layers_of(slots), i) {
          result[i] is :unknown(_)
        } else {
          result[i] == result[upper]
        }
      }
    }
  }

  // A date known only to the month never acquires a day.
  claim every i in 0..slots.size {
    if reading(slots, result, i, conventions) is some(written)
        and written.day is :absent
        and result[i] is :date(date) {
      date.day is :absent
    }
  }

  // A mark that stands under a month in letters never turns the day after it into another month.
  claim every i in 0..slots.size {
    every upper in 0..i {
      if slots[i].cell is :date(cell)
          and cell.is_mark_then_day()
          and is_beneath(slots, i, upper)
          and result[upper] is :date(over)
          and over.month is :known(_, _)
          and over.style is :letters_first
          and result[i] is :date(date) {
        date.month == over.month
      }
    }
  }

  // Every word, year, month and day is written on the line that's cited for it.
  claim every value in result { is_traceable(value, slots, result, conventions) }

  stack = slots.map(slot => slot.layer)
  above = nearest_above(stack, slots.map(_ => true))
  latest = nearest_above(stack, slots.map(slot => slot.cell is not :blank))
  headings = nearest_above(stack, slots.map(slot => slot.is_heading))
  var resolved = List<Value>()
  for index, slot in slots {
    invariant resolved.size == index

    source = if slot.cell is :same_place_as(series, number) {
      specimens.find_above(series, number, stack, index)
    } else {
      above[index]
    }

    is_on_page = headings[index] is some(position) and slots[position].page_at == slot.page_at
    context = Context {
      above: source.map(position => resolved[position]),
      latest: latest[index].map(position => resolved[position]),
      heading: if is_on_page { headings[index].map(position => resolved[position]) } else { none },
    }

    spec before = resolved
    resolved.push(values.resolve(slot.cell, slot.at, context, conventions))

    // A cell's reading depends only on the value above it, so later values don't change it.
    prove every i in 0..index {
      reading(slots, resolved, i, conventions) == reading(slots, before, i, conventions)
    }

    prove range_list(0, index).find_last_where(i => sees(slots[index].layer, slots[i].layer))
      == above[index]
    prove if slot.cell is :date(_) {
      reading(slots, resolved, index, conventions)
        == values.reading(slot.cell, context.above, conventions)
    }

    // This isn't needed, but it spares the claim about days a long search.
    prove if reading(slots, resolved, index, conventions) is some(written)
        and written.day is :absent
        and resolved[index] is :date(date) {
      date.day is :absent
    }
  }

  resolved
}
