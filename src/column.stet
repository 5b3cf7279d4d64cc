// Resolves one column of a register from top to bottom. Columns never depend on one another.
import ./catalog { Catalog }
import ./cells { Cell }
import ./conventions { Conventions }
import ./layers { Layer, nearest_above, sees }
import ./values { Context, Value }

// One line's part of the column.
pub data Slot { at: Int, cell: Cell, layer: Layer, page_at: Int, is_heading: Bool }

spec fn is_beneath(slots: [Slot], lower: Int, upper: Int) -> Bool {
  0 <= upper < lower < slots.size
    and sees(slots[lower].layer, slots[upper].layer)
    and every i in upper + 1..lower { not sees(slots[lower].layer, slots[i].layer) }
}

pub fn resolve(slots: [Slot], specimens: Catalog, conventions: Conventions) -> List<Value> {
  claim result.size == slots.size

  // A blank cell is never treated as a ditto.
  claim every i in 0..slots.size { (slots[i].cell is :blank) == (result[i] is :blank(_)) }

  // A ditto has exactly the value above it, so one beneath an illegible value stays unknown,
  // however many dittos come between. One beneath a blank is unknown too.
  claim every i in 0..slots.size {
    if slots[i].cell is :doubtful(_) { result[i] is :unknown(_) }
  }

  claim every i in 0..slots.size {
    every upper in 0..i {
      if slots[i].cell is :ditto | :same_place and is_beneath(slots, i, upper) {
        if result[upper] is :blank(_) {
          result[i] is :unknown(_)
        } else {
          result[i] == result[upper]
        }
      }
    }
  }

  // A date known only to the month never acquires a day.
  claim every i in 0..slots.size {
    if slots[i].cell is :date(written) and written.day is :absent and result[i] is :date(date) {
      date.day is :absent
    }
  }

  stack = slots.map(slot => slot.layer)
  above = nearest_above(stack, slots.map(_ => true))
  latest = nearest_above(stack, slots.map(slot => slot.cell is not :blank))
  headings = nearest_above(stack, slots.map(slot => slot.is_heading))
  var resolved = List<Value>()
  for index, slot in slots {
    source = if slot.cell is :same_place_as(series, number) {
      specimens.find_before(index, series, number)
    } else {
      above[index]
    }

    is_on_page = headings[index] is some(position) and slots[position].page_at == slot.page_at
    context = Context {
      above: source.map(position => resolved[position]),
      latest: latest[index].map(position => resolved[position]),
      heading: if is_on_page { headings[index].map(position => resolved[position]) } else { none },
    }

    resolved.push(values.resolve(slot.cell, slot.at, context, conventions))
  }

  resolved
}
