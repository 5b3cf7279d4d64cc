// Resolves one column of a register from top to bottom. Columns never depend on one another.
import ./catalog { Catalog }
import ./cells { Cell }
import ./conventions { Conventions }
import ./layers { Layer, nearest_above, sees }
import ./values { Context, Piece, Value }

// One line's part of the column.
pub data Slot { at: Int, cell: Cell, layer: Layer, page_at: Int, is_heading: Bool }

spec fn is_beneath(slots: [Slot], lower: Int, upper: Int) -> Bool {
  0 <= upper < lower < slots.size
    and sees(slots[lower].layer, slots[upper].layer)
    and every i in upper + 1..lower { not sees(slots[lower].layer, slots[i].layer) }
}

spec fn has_piece(slot: Slot, piece: Piece) -> Bool {
  slot.at == piece.at and slot.cell is :text(pieces) and pieces.has(some(piece.text))
}

spec fn has_year(slot: Slot, year: Int, at: Int) -> Bool {
  slot.at == at and slot.cell is :date(written) and written.year is :number(n) and n == year
}

spec fn has_month(slot: Slot, month: Int, at: Int) -> Bool {
  slot.at == at and slot.cell is :date(written) and written.month is :number(n) and n == month
}

spec fn has_day(slot: Slot, day: Int, at: Int) -> Bool {
  slot.at == at and slot.cell is :date(written) and written.day is :number(n) and n == day
}

spec fn is_traceable(value: Value, slots: [Slot]) -> Bool {
  match value {
    :blank(_) | :unknown(_) => true
    :text(pieces) => every piece in pieces {
      any slot in slots { has_piece(slot, piece) }
    }
    :date(date) => (if date.year is :known(n, at) {
      any slot in slots { has_year(slot, n, at) }
    })
      and (if date.month is :known(n, at) {
        any slot in slots { has_month(slot, n, at) }
      })
      and (if date.day is :known(n, at) {
        any slot in slots { has_day(slot, n, at) }
      })
  }
}

pub fn resolve(slots: [Slot], specimens: Catalog, conventions: Conventions) -> List<Value> {
  claim result.size == slots.size

  // A blank cell is never treated as a ditto.
  claim every i in 0..slots.size { (slots[i].cell is :blank) == (result[i] is :blank(_)) }

  // A ditto has exactly the value above it, so one beneath an illegible value stays unknown,
  // however many dittos come between. One beneath a blank is unknown too.
  claim every i in 0..slots.size {
    if slots[i].cell is :doubtful(_) { result[i] is :unknown(_) }
  }

  claim every i in 0..slots.size {
    every upper in 0..i {
      if slots[i].cell is :ditto | :same_place and is_beneath(slots, i, upper) {
        if result[upper] is :blank(_) {
          result[i] is :unknown(_)
        } else {
          result[i] == result[upper]
        }
      }
    }
  }

  // A date known only to the month never acquires a day.
  claim every i in 0..slots.size {
    if slots[i].cell is :date(written) and written.day is :absent and result[i] is :date(date) {
      date.day is :absent
    }
  }

  // Every word, year, month and day is written on the line that's cited for it.
  claim every value in result { is_traceable(value, slots) }

  stack = slots.map(slot => slot.layer)
  above = nearest_above(stack, slots.map(_ => true))
  latest = nearest_above(stack, slots.map(slot => slot.cell is not :blank))
  headings = nearest_above(stack, slots.map(slot => slot.is_heading))
  var resolved = List<Value>()
  for index, slot in slots {
    source = if slot.cell is :same_place_as(series, number) {
      specimens.find_before(index, series, number)
    } else {
      above[index]
    }

    is_on_page = headings[index] is some(position) and slots[position].page_at == slot.page_at
    context = Context {
      above: source.map(position => resolved[position]),
      latest: latest[index].map(position => resolved[position]),
      heading: if is_on_page { headings[index].map(position => resolved[position]) } else { none },
    }

    resolved.push(values.resolve(slot.cell, slot.at, context, conventions))
  }

  resolved
}
