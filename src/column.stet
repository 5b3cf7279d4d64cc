// Resolves one column of a register from top to bottom. Columns never depend on one another.
part headings, column_rules/dittos, column_rules/dates, column_rules/citations

import ./catalog { Catalog, Specimen }
import ./cells { Cell }
import ./conventions { Conventions }
import ./doubts { Doubt }
import ./layers { Layer, can_see, nearest_above, sees }
import ./values { Context, Piece, Value, day_of, month_of, year_of }
import ./written_dates { MonthStyle, WrittenDate }

// One line's part of the column.
pub data Slot { at: Int, cell: Cell, layer: Layer, page_at: Int, is_heading: Bool }

spec fn is_in_sight(slots: [Slot], lower: Int, upper: Int) -> Bool {
  0 <= upper < lower < slots.size and sees(slots[lower].layer, slots[upper].layer)
}

spec fn is_just_beneath(slots: [Slot], lower: Int, upper: Int) -> Bool {
  is_in_sight(slots, lower, upper)
    and every i in upper + 1..lower { not sees(slots[lower].layer, slots[i].layer) }
}

spec fn has_only_blanks_between(slots: [Slot], lower: Int, upper: Int) -> Bool {
  is_in_sight(slots, lower, upper) and every i in upper + 1..lower {
    if sees(slots[lower].layer, slots[i].layer) { slots[i].cell is :blank }
  }
}

// A mark alone or among words, or a plain same-place note.
spec fn repeats_text(cell: Cell) -> Bool {
  cell is :ditto | :ditto_words(_) | :same_place or (cell is :text(words) and words.has(none))
}

spec fn looks_past_blanks(cell: Cell, conventions: Conventions) -> Bool {
  conventions.ditto_under_blank is :repeat
    and (repeats_text(cell) or (cell is :date(date) and date.tokens.has(:ditto)))
}

// Whether the lower cell is read as though it stood directly beneath the upper one.
spec fn is_beneath(slots: [Slot], lower: Int, upper: Int, conventions: Conventions) -> Bool {
  is_in_sight(slots, lower, upper)
    and if looks_past_blanks(slots[lower].cell, conventions) {
      slots[upper].cell is not :blank and has_only_blanks_between(slots, lower, upper)
    } else {
      is_just_beneath(slots, lower, upper)
    }
}

spec fn is_named(slots: [Slot], specimens: Catalog, lower: Int, upper: Int) -> Bool {
  is_in_sight(slots, lower, upper)
    and slots[lower].cell is :same_place_as(series, number)
    and specimens.holds(series, number, upper)
}

spec fn layers_of(slots: [Slot]) -> List<Layer> { slots.map(slot => slot.layer) }

spec fn line_above(slots: [Slot], index: Int, conventions: Conventions) -> Int? {
  if looks_past_blanks(slots[index].cell, conventions) { return latest_line(slots, index) }
  slots[..index].find_last_where(upper => sees(slots[index].layer, upper.layer))
}

spec fn latest_line(slots: [Slot], index: Int) -> Int? {
  slots[..index].find_last_where(
    upper => sees(slots[index].layer, upper.layer) and upper.cell is not :blank
  )
}

spec fn heading_line(slots: [Slot], index: Int) -> Int? {
  nearest = try slots[..index].find_last_where(
    upper => sees(slots[index].layer, upper.layer) and upper.is_heading
  )
  if slots[nearest].page_at == slots[index].page_at { nearest } else { none }
}

spec fn value_at(resolved: [Value], position: Int?) -> Value? {
  if position is some(i) and 0 <= i < resolved.size { resolved[i] } else { none }
}

// The values that the date in a slot may draw on.
spec fn context_of(
  slots: [Slot],
  resolved: [Value],
  index: Int,
  conventions: Conventions,
) -> Context {
  Context {
    above: value_at(resolved, line_above(slots, index, conventions)),
    latest: value_at(resolved, latest_line(slots, index)),
    heading: unless_stopped(
      value_at(resolved, heading_line(slots, index)),
      heading_stop(slots, resolved, index, conventions),
    ),
  }
}

// The date that a slot's cell gives, beneath the nearest value that the slot sees.
spec fn written_date(
  slots: [Slot],
  resolved: [Value],
  index: Int,
  conventions: Conventions,
) -> WrittenDate? {
  values.written_date(
    slots[index].cell,
    value_at(resolved, line_above(slots, index, conventions)),
    conventions,
  )
}

// The rules that this is proved to keep are in column_rules/, with a lemma for each.
pub fn resolve(slots: [Slot], specimens: Catalog, conventions: Conventions) -> List<Value> {
  claim result.size == slots.size

  // Each value follows from its cell and the lines above. Only a numbered note looks elsewhere.
  claim every i in 0..slots.size {
    if slots[i].cell is not :same_place_as(_, _) {
      result[i].fits(
        slots[i].cell,
        slots[i].at,
        context_of(slots, result, i, conventions),
        conventions,
      )
    }
  }

  fill(slots, find_sources(slots, specimens, conventions), conventions)
}

// The positions of the lines whose values make up a cell's context.
data Sources { above: Size?, latest: Size?, heading: Size?, names_insertion: Bool }

spec fn Sources.values_in(self, resolved: [Value], stop: Doubt?) -> Context {
  Context {
    above: value_at(resolved, @above),
    latest: value_at(resolved, @latest),
    heading: unless_stopped(value_at(resolved, @heading), stop),
    names_insertion: @names_insertion,
  }
}

spec fn Sources.are_in_sight(self, slots: [Slot], index: Int) -> Bool {
  (if @above is some(upper) { is_in_sight(slots, index, upper) })
    and (if @latest is some(upper) { is_in_sight(slots, index, upper) })
    and (if @heading is some(upper) { is_in_sight(slots, index, upper) })
}

fn find_sources(slots: [Slot], specimens: Catalog, conventions: Conventions) -> List<Sources> {
  claim result.size == slots.size
  claim every i in 0..slots.size { result[i].are_in_sight(slots, i) }
  claim every i in 0..slots.size { result[i].latest == latest_line(slots, i) }
  claim every i in 0..slots.size { result[i].heading == heading_line(slots, i) }
  claim every i in 0..slots.size {
    if slots[i].cell is :same_place_as(series, number) {
      if result[i].above is some(upper) {
        is_named(slots, specimens, i, upper)
          and not specimens.is_shared(series, number, layers_of(slots), i)
      }
    } else {
      result[i].above == line_above(slots, i, conventions) and not result[i].names_insertion
    }
  }

  claim every i in 0..slots.size {
    every upper in 0..i {
      if slots[i].cell is :same_place_as(series, number) and is_named(slots, specimens, i, upper) {
        result[i].above == upper or specimens.is_shared(series, number, layers_of(slots), i)
      }
    }
  }

  stack = slots.map(slot => slot.layer)
  above = nearest_above(stack, slots.map(_ => true))
  latest = nearest_above(stack, slots.map(slot => slot.cell is not :blank))
  headings = nearest_above(stack, slots.map(slot => slot.is_heading))
  lookups = specimens.find_above(slots.map(slot => named_specimen(slot.cell)), stack)
  var found = List<Sources>()
  for index, slot in slots {
    invariant found.size == index

    is_note = slot.cell is :same_place_as(_, _)
    names_insertion = is_note and lookups[index].is_only_inserted

    // Only blanks are passed, so a ditto never reaches beyond an illegible or a queried cell.
    passes_blanks = conventions.ditto_under_blank is :repeat and slot.cell.points_up()
    meant = if passes_blanks { latest[index] } else { above[index] }
    source = if is_note { lookups[index].position } else { meant }
    is_on_page = headings[index] is some(position) and slots[position].page_at == slot.page_at
    heading = if is_on_page { headings[index] } else { none }
    prove every i in 0..index { slots[..index][i] == slots[i] and stack[i] == slots[i].layer }
    prove latest[index] == latest_line(slots, index)
    prove meant == line_above(slots, index, conventions)
    found.push(Sources { above: source, latest: latest[index], heading, names_insertion })
  }

  found
}

fn named_specimen(cell: Cell) -> Specimen? {
  if cell is :same_place_as(series, number) { Specimen { series, number } } else { none }
}

fn fill(slots: [Slot], sources: [Sources], conventions: Conventions) -> List<Value> {
  proved require sources.size == slots.size
  proved require every i in 0..slots.size { sources[i].are_in_sight(slots, i) }
  proved require every i in 0..slots.size {
    sources[i].heading == heading_line(slots, i)
      and (if slots[i].cell is :date(_) { sources[i].above == line_above(slots, i, conventions) })
  }

  claim result.size == slots.size
  claim every i in 0..slots.size {
    result[i].fits(
      slots[i].cell,
      slots[i].at,
      sources[i].values_in(result, heading_stop(slots, result, i, conventions)),
      conventions,
    )
  }

  var resolved = List<Value>(), views = Views {}
  for index, slot in slots {
    invariant resolved.size == index
    invariant views.original.is_at(slots, resolved, :original, index, conventions)
    invariant views.insertion.is_at(slots, resolved, :insertion, index, conventions)
    invariant every i in 0..index {
      resolved[i].fits(
        slots[i].cell,
        slots[i].at,
        sources[i].values_in(resolved, heading_stop(slots, resolved, i, conventions)),
        conventions,
      )
    }

    source = sources[index]
    above = source.above.map(position => resolved[position])
    progress = views.of(slot.layer)
    behind = if progress.is_past(slot.cell, above, conventions) { source.heading } else { none }
    stop = progress.stop else behind.map(_ => step_back_at(slot.at))
    context = Context {
      above,
      latest: source.latest.map(position => resolved[position]),
      heading: unless_stopped(source.heading.map(position => resolved[position]), stop),
      names_insertion: source.names_insertion,
    }

    prove behind
      == if steps_back(slots, resolved, index, conventions) { source.heading } else { none }
    prove context == source.values_in(resolved, heading_stop(slots, resolved, index, conventions))
    spec before = resolved
    spec seen = views
    resolved.push(values.resolve(slot.cell, slot.at, context, conventions))
    step = Step { position: index, at: slot.at, is_heading: slot.is_heading, behind }
    views = views.after(slot.layer, step, resolved[index])

    // A cell draws only on the values above it, so later values don't change its context.
    prove every i in 0..index + 1 {
      sources[i].values_in(resolved, heading_stop(slots, resolved, i, conventions))
        == sources[i].values_in(before, heading_stop(slots, before, i, conventions))
    } by {
      stop_ignores_later(slots, before, resolved, i, conventions)
    }

    proof progress_advances(slots, before, resolved, seen.original, :original, step, conventions)
    proof progress_advances(slots, before, resolved, seen.insertion, :insertion, step, conventions)
  }

  resolved
}
