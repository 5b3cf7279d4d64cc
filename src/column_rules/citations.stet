// What's proved of the lines that a resolved column cites.
part of column

// Every word, year, month and day is written on the line that's cited for it, which is the value's
// own line or one that it sees. So an original line never cites an insertion.
pub proof fn values_are_traceable(slots: [Slot], specimens: Catalog, conventions: Conventions) {
  require resolve(slots, specimens, conventions) returns _

  spec resolved = resolve(slots, specimens, conventions)

  claim every i in 0..slots.size { is_traceable(slots, resolved, i, conventions) }

  spec sources = find_sources(slots, specimens, conventions)
  prove every i in 0..slots.size {
    written_date(slots, resolved, i, conventions)
      == values.written_date(slots[i].cell, value_at(resolved, sources[i].above), conventions)
  }

  prove every i in 0..slots.size { is_traceable(slots, resolved, i, conventions) } by {
    citations_are_inherited(slots, sources, resolved, i, conventions)
  }
}

spec fn may_cite(slots: [Slot], lower: Int, upper: Int) -> Bool {
  upper == lower or is_in_sight(slots, lower, upper)
}

spec fn is_traceable(
  slots: [Slot],
  resolved: [Value],
  index: Int,
  conventions: Conventions,
) -> Bool {
  match resolved[index] {
    :blank(_) | :unknown(_) => true
    :text(pieces) => every piece in pieces {
      any i in 0..slots.size { may_cite(slots, index, i) and has_piece(slots[i], piece) }
    }
    :date(date) => (if date.year is :known(n, at) {
      any i in 0..slots.size {
        may_cite(slots, index, i)
          and slots[i].at == at
          and has_year(written_date(slots, resolved, i, conventions), n, date.is_year_first)
      }
    })
      and (if date.month is :known(n, at) {
        any i in 0..slots.size {
          may_cite(slots, index, i)
            and slots[i].at == at
            and has_month(written_date(slots, resolved, i, conventions), n, date.style)
        }
      })
      and (if date.day is :known(n, at) {
        any i in 0..slots.size {
          may_cite(slots, index, i)
            and slots[i].at == at
            and has_day(written_date(slots, resolved, i, conventions), n)
        }
      })
  }
}

spec fn has_year(date: WrittenDate?, year: Int, is_first: Bool) -> Bool {
  date is some(written)
    and written.year is :number(n)
    and n == year
    and written.is_year_first() == is_first
}

spec fn has_month(date: WrittenDate?, month: Int, style: MonthStyle) -> Bool {
  date is some(written) and written.month is :number(n) and n == month and written.style == style
}

spec fn has_day(date: WrittenDate?, day: Int) -> Bool {
  date is some(written) and written.day is :number(n) and n == day
}

spec fn has_piece(slot: Slot, piece: Piece) -> Bool {
  slot.at == piece.at and slot.cell is :text(pieces) and pieces.has(some(piece.text))
}

// A value's parts are its own or those of its sources, so by induction each is traceable.
proof fn citations_are_inherited(
  slots: [Slot],
  sources: [Sources],
  resolved: [Value],
  index: Int,
  conventions: Conventions,
) {
  require sources.size == slots.size, resolved.size == slots.size, 0 <= index < slots.size
  require every i in 0..slots.size { sources[i].are_in_sight(slots, i) }
  require every i in 0..slots.size {
    resolved[i].is_drawn_from(
      slots[i].cell,
      written_date(slots, resolved, i, conventions),
      slots[i].at,
      sources[i].values_in(resolved, heading_stop(slots, resolved, i, conventions)),
    )
  }

  decreases index
  claim is_traceable(slots, resolved, index, conventions)

  if sources[index].above is some(upper) {
    citations_are_inherited(slots, sources, resolved, upper, conventions)
  }

  if sources[index].latest is some(upper) {
    citations_are_inherited(slots, sources, resolved, upper, conventions)
  }

  if sources[index].heading is some(upper) {
    citations_are_inherited(slots, sources, resolved, upper, conventions)
  }
}
