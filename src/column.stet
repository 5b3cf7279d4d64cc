// Resolves one column of a register from top to bottom. Columns never depend on one another.
import ./cells { Cell }
import ./values { Value }

// One line's part of the column.
pub data Slot { at: Int, cell: Cell }

pub fn resolve(slots: [Slot]) -> List<Value> {
  claim result.size == slots.size

  // A blank cell is never treated as a ditto.
  claim every i in 0..slots.size { (slots[i].cell is :blank) == (result[i] is :blank(_)) }

  // A ditto beneath an illegible value stays unknown, however many dittos come between.
  claim every i in 0..slots.size {
    if slots[i].cell is :doubtful(_) { result[i] is :unknown(_) }
  }

  claim every i in 1..slots.size {
    if slots[i].cell is :ditto and result[i - 1] is :unknown(_) { result[i] == result[i - 1] }
  }

  var resolved = List<Value>()
  for slot in slots {
    resolved.push(values.resolve(slot.cell, slot.at, resolved.last()))
  }

  resolved
}
