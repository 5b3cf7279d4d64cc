// Resolves one column of a register from top to bottom. Columns never depend on one another.
part headings, column_rules/dittos

import ./catalog { Catalog, Specimen }
import ./cells { Cell }
import ./conventions { Conventions }
import ./doubts { Doubt }
import ./layers { Layer, can_see, nearest_above, sees }
import ./values { Context, Piece, Value, day_of, month_of, year_of }
import ./written_dates { MonthStyle, WrittenDate }

// One line's part of the column.
pub data Slot { at: Int, cell: Cell, layer: Layer, page_at: Int, is_heading: Bool }

spec fn is_in_sight(slots: [Slot], lower: Int, upper: Int) -> Bool {
  0 <= upper < lower < slots.size and sees(slots[lower].layer, slots[upper].layer)
}

spec fn is_just_beneath(slots: [Slot], lower: Int, upper: Int) -> Bool {
  is_in_sight(slots, lower, upper)
    and every i in upper + 1..lower { not sees(slots[lower].layer, slots[i].layer) }
}

spec fn has_only_blanks_between(slots: [Slot], lower: Int, upper: Int) -> Bool {
  is_in_sight(slots, lower, upper) and every i in upper + 1..lower {
    if sees(slots[lower].layer, slots[i].layer) { slots[i].cell is :blank }
  }
}

// A mark alone or among words, or a plain same-place note.
spec fn repeats_text(cell: Cell) -> Bool {
  cell is :ditto | :ditto_words(_) | :same_place or (cell is :text(words) and words.has(none))
}

spec fn looks_past_blanks(cell: Cell, conventions: Conventions) -> Bool {
  conventions.ditto_under_blank is :repeat
    and (repeats_text(cell) or (cell is :date(date) and date.tokens.has(:ditto)))
}

// Whether the lower cell is read as though it stood directly beneath the upper one.
spec fn is_beneath(slots: [Slot], lower: Int, upper: Int, conventions: Conventions) -> Bool {
  is_in_sight(slots, lower, upper)
    and if looks_past_blanks(slots[lower].cell, conventions) {
      slots[upper].cell is not :blank and has_only_blanks_between(slots, lower, upper)
    } else {
      is_just_beneath(slots, lower, upper)
    }
}

spec fn is_named(slots: [Slot], specimens: Catalog, lower: Int, upper: Int) -> Bool {
  is_in_sight(slots, lower, upper)
    and slots[lower].cell is :same_place_as(series, number)
    and specimens.holds(series, number, upper)
}

spec fn layers_of(slots: [Slot]) -> List<Layer> { slots.map(slot => slot.layer) }

spec fn has_piece(slot: Slot, piece: Piece) -> Bool {
  slot.at == piece.at and slot.cell is :text(pieces) and pieces.has(some(piece.text))
}

spec fn line_above(slots: [Slot], index: Int, conventions: Conventions) -> Int? {
  if looks_past_blanks(slots[index].cell, conventions) { return latest_line(slots, index) }
  slots[..index].find_last_where(upper => sees(slots[index].layer, upper.layer))
}

spec fn latest_line(slots: [Slot], index: Int) -> Int? {
  slots[..index].find_last_where(
    upper => sees(slots[index].layer, upper.layer) and upper.cell is not :blank
  )
}

spec fn heading_line(slots: [Slot], index: Int) -> Int? {
  nearest = try slots[..index].find_last_where(
    upper => sees(slots[index].layer, upper.layer) and upper.is_heading
  )
  if slots[nearest].page_at == slots[index].page_at { nearest } else { none }
}

spec fn value_at(resolved: [Value], position: Int?) -> Value? {
  if position is some(i) and 0 <= i < resolved.size { resolved[i] } else { none }
}

// The values that the date in a slot may draw on.
spec fn context_of(
  slots: [Slot],
  resolved: [Value],
  index: Int,
  conventions: Conventions,
) -> Context {
  Context {
    above: value_at(resolved, line_above(slots, index, conventions)),
    latest: value_at(resolved, latest_line(slots, index)),
    heading: unless_stopped(
      value_at(resolved, heading_line(slots, index)),
      heading_stop(slots, resolved, index, conventions),
    ),
  }
}

// The date that a slot's cell gives, beneath the nearest value that the slot sees.
spec fn written_date(
  slots: [Slot],
  resolved: [Value],
  index: Int,
  conventions: Conventions,
) -> WrittenDate? {
  values.written_date(
    slots[index].cell,
    value_at(resolved, line_above(slots, index, conventions)),
    conventions,
  )
}

spec fn may_cite(slots: [Slot], lower: Int, upper: Int) -> Bool {
  upper == lower or is_in_sight(slots, lower, upper)
}

spec fn is_traceable(
  slots: [Slot],
  resolved: [Value],
  index: Int,
  conventions: Conventions,
) -> Bool {
  match resolved[index] {
    :blank(_) | :unknown(_) => true
    :text(pieces) => every piece in pieces {
      any i in 0..slots.size { may_cite(slots, index, i) and has_piece(slots[i], piece) }
    }
    :date(date) => (if date.year is :known(n, at) {
      any i in 0..slots.size {
        may_cite(slots, index, i)
          and slots[i].at == at
          and has_year(written_date(slots, resolved, i, conventions), n, date.is_year_first)
      }
    })
      and (if date.month is :known(n, at) {
        any i in 0..slots.size {
          may_cite(slots, index, i)
            and slots[i].at == at
            and has_month(written_date(slots, resolved, i, conventions), n, date.style)
        }
      })
      and (if date.day is :known(n, at) {
        any i in 0..slots.size {
          may_cite(slots, index, i)
            and slots[i].at == at
            and has_day(written_date(slots, resolved, i, conventions), n)
        }
      })
  }
}

spec fn has_year(date: WrittenDate?, year: Int, is_first: Bool) -> Bool {
  date is some(written)
    and written.year is :number(n)
    and n == year
    and written.is_year_first() == is_first
}

spec fn has_month(date: WrittenDate?, month: Int, style: MonthStyle) -> Bool {
  date is some(written) and written.month is :number(n) and n == month and written.style == style
}

spec fn has_day(date: WrittenDate?, day: Int) -> Bool {
  date is some(written) and written.day is :number(n) and n == day
}

// Whether what was filled in puts a date in an earlier month of the upper one's year, or a lone
// day anywhere before it, in a register that doesn't allow that.
spec fn is_backdated(
  slots: [Slot],
  resolved: [Value],
  lower: Int,
  upper: Int,
  conventions: Conventions,
) -> Bool {
  if conventions.backward_dates is :complete { return false }
  written = written_date(slots, resolved, lower, conventions) else return false
  (:date(date), :date(over)) = (resolved[lower], resolved[upper]) else return false
  (:known(year, _), :known(over_year, _)) = (date.year, over.year) else return false
  (:known(month, _), :known(over_month, _)) = (date.month, over.month) else return false
  is_earlier_day = date.day is :known(day, _) and over.day is :known(over_day, _) and day < over_day
  is_earlier_month = year == over_year and month < over_month
  written.year is :absent and match written.month {
    :number(_) => is_earlier_month
    :absent if date.day is :known(_, _) => year < over_year
      or is_earlier_month
      or (year == over_year and month == over_month and is_earlier_day)
    else => false
  }
}

// The rules that this is proved to keep are in column_rules/, with a lemma for each.
pub fn resolve(slots: [Slot], specimens: Catalog, conventions: Conventions) -> List<Value> {
  claim result.size == slots.size

  // Each value follows from its cell and the lines above. Only a numbered note looks elsewhere.
  claim every i in 0..slots.size {
    if slots[i].cell is not :same_place_as(_, _) {
      result[i].fits(
        slots[i].cell,
        slots[i].at,
        context_of(slots, result, i, conventions),
        conventions,
      )
    }
  }

  // A mark in a date gives no year or month that the value above lacks, and never gives a day.
  claim every i in 0..slots.size {
    every upper in 0..i {
      if written_date(slots, result, i, conventions) is some(written)
          and is_beneath(slots, i, upper, conventions) {
        (if written.year is :ditto and year_of(result[upper]) is none {
          year_of(result[i]) is none
        })
          and (if written.month is :ditto and month_of(result[upper]) is none {
            month_of(result[i]) is none
          })
          and (if written.day is :ditto { day_of(result[i]) is none })
      }
    }
  }

  // The illegible part of a date isn't filled in from elsewhere.
  claim every i in 0..slots.size {
    if slots[i].cell is :date(cell) and cell.has_illegible() and result[i] is :date(date) {
      date.is_partly_illegible(slots[i].at)
    }
  }

  // Each part of a date comes from its cell, or from the line that its mark or the conventions
  // point to, unless that makes a date that isn't in the calendar.
  claim every i in 0..slots.size {
    if written_date(slots, result, i, conventions) is some(written) {
      values.is_completed(
        result[i],
        written,
        slots[i].at,
        context_of(slots, result, i, conventions),
        conventions,
      ) or result[i] == :unknown(Doubt { reason: :no_such_date, at: slots[i].at })
    }
  }

  // Unless the register allows it, `2 Jan` beneath `30 Dec` never stays in the old year, nor `2`
  // beneath `30` in the old month, wherever it borrows from. Nor is `10` beneath `2 June` put in
  // May.
  claim every i in 0..slots.size {
    every upper in 0..i {
      if is_beneath(slots, i, upper, conventions) {
        not is_backdated(slots, result, i, upper, conventions)
      }
    }
  }

  // A date known only to the month never acquires a day.
  claim every i in 0..slots.size {
    if slots[i].cell is :date(cell) and cell.is_month_and_year() and result[i] is :date(date) {
      date.day is :absent
    }
  }

  claim every i in 0..slots.size {
    if written_date(slots, result, i, conventions) is some(written)
        and written.day is :absent
        and result[i] is :date(date) {
      date.day is :absent
    }
  }

  // Nor does `5 "` beneath a date such as `4 1887`, where the mark stands under the year.
  claim every i in 0..slots.size {
    every upper in 0..i {
      if slots[i].cell is :date(cell)
          and cell.is_day_or_month_then_mark()
          and is_beneath(slots, i, upper, conventions)
          and result[upper] is :date(over)
          and over.day is :absent
          and over.style is not :letters_first {
        day_of(result[i]) is none
      }
    }
  }

  // A mark that stands under a month in letters never turns the day after it into another month.
  claim every i in 0..slots.size {
    every upper in 0..i {
      if slots[i].cell is :date(cell)
          and cell.is_mark_then_day()
          and is_beneath(slots, i, upper, conventions)
          and result[upper] is :date(over)
          and over.month is :known(_, _)
          and over.style is :letters_first
          and result[i] is :date(date) {
        date.month == over.month
      }
    }
  }

  // A mark that stands under a leading year never turns the day after it into another year.
  claim every i in 0..slots.size {
    every upper in 0..i {
      if slots[i].cell is :date(cell)
          and cell.last_day_after_mark() is some(day)
          and is_beneath(slots, i, upper, conventions)
          and result[upper] is :date(over)
          and values.is_under_year(cell, over)
          and result[i] is :date(date) {
        date.year == over.year and date.day == :known(day, slots[i].at)
      }
    }
  }

  // A cell that may end in a day, such as `" 14` or `Ma[?] 14`, gives no year of its own.
  claim every i in 0..slots.size {
    if slots[i].cell is :date(cell)
        and cell.may_end_in_day(
          month_of(value_at(result, line_above(slots, i, conventions))) is not none
        )
        and result[i] is :date(_) {
      written_date(slots, result, i, conventions) is some(written)
        and written.year is :absent | :ditto
    }
  }

  // A mark followed only by a possible day gives that day, or an unknown date.
  claim every i in 0..slots.size {
    if slots[i].cell is :date(cell)
        and cell.tokens.size == 2
        and cell.last_day_after_mark() is some(day) {
      result[i] is :unknown(_) or day_of(result[i]) == some(:known(day, slots[i].at))
    }
  }

  // A written date has just the parts that its cell's tokens give.
  claim every i in 0..slots.size {
    if slots[i].cell is :date(cell) and result[i] is :date(_) {
      written_date(slots, result, i, conventions) is some(written)
        and written.is_read_from(cell.tokens, conventions.years)
    }
  }

  // Every word, year, month and day is written on the line that's cited for it, which is the
  // value's own line or one that it sees. So an original line never cites an insertion.
  claim every i in 0..slots.size { is_traceable(slots, result, i, conventions) }

  sources = find_sources(slots, specimens, conventions)
  resolved = fill(slots, sources, conventions)

  proof beneath_is_line_above(slots, resolved, conventions)
  prove every i in 0..slots.size {
    if slots[i].cell is :date(_) {
      sources[i].values_in(resolved, heading_stop(slots, resolved, i, conventions))
        == context_of(slots, resolved, i, conventions)
    }
  }

  prove every i in 0..slots.size {
    written_date(slots, resolved, i, conventions)
      == values.written_date(slots[i].cell, value_at(resolved, sources[i].above), conventions)
  }

  prove every i in 0..slots.size {
    every upper in 0..i {
      if is_beneath(slots, i, upper, conventions) {
        not is_backdated(slots, resolved, i, upper, conventions)
      }
    }
  } by {
    completion_goes_forward(slots, resolved, i, upper, conventions)
  }

  prove every i in 0..slots.size { is_traceable(slots, resolved, i, conventions) } by {
    citations_are_inherited(slots, sources, resolved, i, conventions)
  }

  resolved
}

// The positions of the lines whose values make up a cell's context.
data Sources { above: Size?, latest: Size?, heading: Size?, names_insertion: Bool }

spec fn Sources.values_in(self, resolved: [Value], stop: Doubt?) -> Context {
  Context {
    above: value_at(resolved, @above),
    latest: value_at(resolved, @latest),
    heading: unless_stopped(value_at(resolved, @heading), stop),
    names_insertion: @names_insertion,
  }
}

spec fn Sources.are_in_sight(self, slots: [Slot], index: Int) -> Bool {
  (if @above is some(upper) { is_in_sight(slots, index, upper) })
    and (if @latest is some(upper) { is_in_sight(slots, index, upper) })
    and (if @heading is some(upper) { is_in_sight(slots, index, upper) })
}

fn find_sources(slots: [Slot], specimens: Catalog, conventions: Conventions) -> List<Sources> {
  claim result.size == slots.size
  claim every i in 0..slots.size { result[i].are_in_sight(slots, i) }
  claim every i in 0..slots.size { result[i].latest == latest_line(slots, i) }
  claim every i in 0..slots.size { result[i].heading == heading_line(slots, i) }
  claim every i in 0..slots.size {
    if slots[i].cell is :same_place_as(series, number) {
      if result[i].above is some(upper) {
        is_named(slots, specimens, i, upper)
          and not specimens.is_shared(series, number, layers_of(slots), i)
      }
    } else {
      result[i].above == line_above(slots, i, conventions) and not result[i].names_insertion
    }
  }

  claim every i in 0..slots.size {
    every upper in 0..i {
      if slots[i].cell is :same_place_as(series, number) and is_named(slots, specimens, i, upper) {
        result[i].above == upper or specimens.is_shared(series, number, layers_of(slots), i)
      }
    }
  }

  stack = slots.map(slot => slot.layer)
  above = nearest_above(stack, slots.map(_ => true))
  latest = nearest_above(stack, slots.map(slot => slot.cell is not :blank))
  headings = nearest_above(stack, slots.map(slot => slot.is_heading))
  lookups = specimens.find_above(slots.map(slot => named_specimen(slot.cell)), stack)
  var found = List<Sources>()
  for index, slot in slots {
    invariant found.size == index

    is_note = slot.cell is :same_place_as(_, _)
    names_insertion = is_note and lookups[index].is_only_inserted

    // Only blanks are passed, so a ditto never reaches beyond an illegible or a queried cell.
    passes_blanks = conventions.ditto_under_blank is :repeat and slot.cell.points_up()
    meant = if passes_blanks { latest[index] } else { above[index] }
    source = if is_note { lookups[index].position } else { meant }
    is_on_page = headings[index] is some(position) and slots[position].page_at == slot.page_at
    heading = if is_on_page { headings[index] } else { none }
    prove every i in 0..index { slots[..index][i] == slots[i] and stack[i] == slots[i].layer }
    prove latest[index] == latest_line(slots, index)
    prove meant == line_above(slots, index, conventions)
    found.push(Sources { above: source, latest: latest[index], heading, names_insertion })
  }

  found
}

fn named_specimen(cell: Cell) -> Specimen? {
  if cell is :same_place_as(series, number) { Specimen { series, number } } else { none }
}

fn fill(slots: [Slot], sources: [Sources], conventions: Conventions) -> List<Value> {
  proved require sources.size == slots.size
  proved require every i in 0..slots.size { sources[i].are_in_sight(slots, i) }
  proved require every i in 0..slots.size {
    sources[i].heading == heading_line(slots, i)
      and (if slots[i].cell is :date(_) { sources[i].above == line_above(slots, i, conventions) })
  }

  claim result.size == slots.size
  claim every i in 0..slots.size {
    result[i].fits(
      slots[i].cell,
      slots[i].at,
      sources[i].values_in(result, heading_stop(slots, result, i, conventions)),
      conventions,
    )
  }

  var resolved = List<Value>(), views = Views {}
  for index, slot in slots {
    invariant resolved.size == index
    invariant views.original.is_at(slots, resolved, :original, index, conventions)
    invariant views.insertion.is_at(slots, resolved, :insertion, index, conventions)
    invariant every i in 0..index {
      resolved[i].fits(
        slots[i].cell,
        slots[i].at,
        sources[i].values_in(resolved, heading_stop(slots, resolved, i, conventions)),
        conventions,
      )
    }

    source = sources[index]
    above = source.above.map(position => resolved[position])
    progress = views.of(slot.layer)
    behind = if progress.is_past(slot.cell, above, conventions) { source.heading } else { none }
    stop = progress.stop else behind.map(_ => step_back_at(slot.at))
    context = Context {
      above,
      latest: source.latest.map(position => resolved[position]),
      heading: unless_stopped(source.heading.map(position => resolved[position]), stop),
      names_insertion: source.names_insertion,
    }

    prove behind
      == if steps_back(slots, resolved, index, conventions) { source.heading } else { none }
    prove context == source.values_in(resolved, heading_stop(slots, resolved, index, conventions))
    spec before = resolved
    spec seen = views
    resolved.push(values.resolve(slot.cell, slot.at, context, conventions))
    step = Step { position: index, at: slot.at, is_heading: slot.is_heading, behind }
    views = views.after(slot.layer, step, resolved[index])

    // A cell draws only on the values above it, so later values don't change its context.
    prove every i in 0..index + 1 {
      sources[i].values_in(resolved, heading_stop(slots, resolved, i, conventions))
        == sources[i].values_in(before, heading_stop(slots, before, i, conventions))
    } by {
      stop_ignores_later(slots, before, resolved, i, conventions)
    }

    proof progress_advances(slots, before, resolved, seen.original, :original, step, conventions)
    proof progress_advances(slots, before, resolved, seen.insertion, :insertion, step, conventions)
  }

  resolved
}

// This spares the rules about the line above a long search.
proof fn beneath_is_line_above(slots: [Slot], resolved: [Value], conventions: Conventions) {
  require resolved.size == slots.size
  claim every i in 0..slots.size {
    every upper in 0..i {
      if is_beneath(slots, i, upper, conventions) {
        line_above(slots, i, conventions) == upper
          and value_at(resolved, line_above(slots, i, conventions)) == resolved[upper]
      }
    }
  }
}

// A value's parts are its own or those of its sources, so by induction each is traceable.
proof fn citations_are_inherited(
  slots: [Slot],
  sources: [Sources],
  resolved: [Value],
  index: Int,
  conventions: Conventions,
) {
  require sources.size == slots.size, resolved.size == slots.size, 0 <= index < slots.size
  require every i in 0..slots.size { sources[i].are_in_sight(slots, i) }
  require every i in 0..slots.size {
    resolved[i].is_drawn_from(
      slots[i].cell,
      written_date(slots, resolved, i, conventions),
      slots[i].at,
      sources[i].values_in(resolved, heading_stop(slots, resolved, i, conventions)),
    )
  }

  decreases index
  claim is_traceable(slots, resolved, index, conventions)

  if sources[index].above is some(upper) {
    citations_are_inherited(slots, sources, resolved, upper, conventions)
  }

  if sources[index].latest is some(upper) {
    citations_are_inherited(slots, sources, resolved, upper, conventions)
  }

  if sources[index].heading is some(upper) {
    citations_are_inherited(slots, sources, resolved, upper, conventions)
  }
}

// The date that it's read beneath is the latest one, and the last that counts toward a heading's
// progress.
proof fn completion_goes_forward(
  slots: [Slot],
  resolved: [Value],
  lower: Int,
  upper: Int,
  conventions: Conventions,
) {
  require resolved.size == slots.size, is_beneath(slots, lower, upper, conventions)
  require if written_date(slots, resolved, lower, conventions) is some(written)
      and resolved[lower] is :date(_) {
    values.is_completed(
      resolved[lower],
      written,
      slots[lower].at,
      context_of(slots, resolved, lower, conventions),
      conventions,
    )
  }

  require every i in 0..slots.size { (slots[i].cell is :blank) == (resolved[i] is :blank(_)) }
  claim not is_backdated(slots, resolved, lower, upper, conventions)

  // A heading between the two is blank, and lends nothing.
  if heading_line(slots, lower) is some(heading) and heading <= upper {
    spec viewer = viewer_of(slots[lower])
    prove every end in upper + 1..lower + 1 {
      last_month(slots, resolved, viewer, heading, end)
        == last_month(slots, resolved, viewer, heading, upper + 1)
    }

    prove every end in upper + 1..lower + 1 {
      last_day(slots, resolved, viewer, heading, end)
        == last_day(slots, resolved, viewer, heading, upper + 1)
    }

    prove every end in upper + 1..lower + 1 {
      is_in_later_month(slots, resolved, viewer, heading, end)
        == is_in_later_month(slots, resolved, viewer, heading, upper + 1)
    }
  }
}
