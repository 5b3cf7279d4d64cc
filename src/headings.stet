// Follows the dates beneath a heading, which stops lending once one of them steps back.
part of column

// A hidden line sees what an original one does.
spec fn viewer_of(slot: Slot) -> Layer {
  if slot.layer is :insertion { :insertion } else { :original }
}

// The last known month of the heading's year, on the lines that a viewer sees from it up to `end`.
spec fn last_month(
  slots: [Slot],
  resolved: [Value],
  viewer: Layer,
  heading: Int,
  end: Int,
) -> Int? {
  if not (0 <= heading < end <= min(slots.size, resolved.size)) { return none }
  if sees(viewer, slots[end - 1].layer)
      and year_of(resolved[heading]) is some(:known(year, _))
      and year_of(resolved[end - 1]) is some(:known(own_year, _))
      and own_year == year
      and month_of(resolved[end - 1]) is some(:known(month, _)) {
    return month
  }

  last_month(slots, resolved, viewer, heading, end - 1)
}

// The same for the last known day of its month. A date whose year is unknown may be of that month.
spec fn last_day(slots: [Slot], resolved: [Value], viewer: Layer, heading: Int, end: Int) -> Int? {
  if not (0 <= heading < end <= min(slots.size, resolved.size)) { return none }
  is_other_year = year_of(resolved[heading]) is some(:known(year, _))
    and year_of(resolved[end - 1]) is some(:known(own_year, _))
    and own_year != year
  if sees(viewer, slots[end - 1].layer)
      and not is_other_year
      and month_of(resolved[heading]) is some(:known(month, _))
      and month_of(resolved[end - 1]) is some(:known(own_month, _))
      and own_month == month
      and day_of(resolved[end - 1]) is some(:known(day, _)) {
    return day
  }

  last_day(slots, resolved, viewer, heading, end - 1)
}

// Whether the last date there with a known month is in a later month than the heading's.
spec fn is_in_later_month(
  slots: [Slot],
  resolved: [Value],
  viewer: Layer,
  heading: Int,
  end: Int,
) -> Bool {
  if not (0 <= heading < end <= min(slots.size, resolved.size)) { return false }
  if sees(viewer, slots[end - 1].layer)
      and month_of(resolved[heading]) is some(:known(month, _))
      and month_of(resolved[end - 1]) is some(:known(own_month, _)) {
    return match (year_of(resolved[heading]), year_of(resolved[end - 1])) {
      (some(:known(year, _)), some(:known(own_year, _))) =>
        own_year > year or (own_year == year and own_month > month)
      else => own_month > month
    }
  }

  is_in_later_month(slots, resolved, viewer, heading, end - 1)
}

// Whether this line would take its heading's year for an earlier month than the last, or its month
// for an earlier day or after a later month, in a register that doesn't allow that.
spec fn steps_back(slots: [Slot], resolved: [Value], index: Int, conventions: Conventions) -> Bool {
  heading = heading_line(slots, index) else return false
  written = written_date(slots, resolved, index, conventions) else return false
  viewer = viewer_of(slots[index])
  conventions.backward_dates is :query and match (written.year, written.month, written.day) {
    (:absent, :number(month), _) => conventions.missing_year is some(:heading)
      and last_month(slots, resolved, viewer, heading, index) is some(last)
      and month < last
    (:absent, :absent, :number(day)) => conventions.missing_month is some(:heading)
      and (is_in_later_month(slots, resolved, viewer, heading, index)
        or (last_day(slots, resolved, viewer, heading, index) is some(last) and day < last))
    else => false
  }
}

// The query of the first line before `end` that a viewer sees step back from this heading.
spec fn first_step_back(
  slots: [Slot],
  resolved: [Value],
  viewer: Layer,
  heading: Int,
  end: Int,
  conventions: Conventions,
) -> Doubt? {
  if not (0 <= heading < end <= slots.size) { return none }
  earlier = first_step_back(slots, resolved, viewer, heading, end - 1, conventions)
  is_first = earlier is none
    and sees(viewer, slots[end - 1].layer)
    and heading_line(slots, end - 1) == heading
    and steps_back(slots, resolved, end - 1, conventions)
  if is_first { step_back_at(slots[end - 1].at) } else { earlier }
}

// The query that stops this line's heading from lending to it, which may be the line's own.
spec fn heading_stop(
  slots: [Slot],
  resolved: [Value],
  index: Int,
  conventions: Conventions,
) -> Doubt? {
  opaque

  slot = try slots.get(index)
  heading = try heading_line(slots, index)
  first_step_back(slots, resolved, viewer_of(slot), heading, index, conventions)
    else if steps_back(slots, resolved, index, conventions) { step_back_at(slot.at) } else { none }
}

fn step_back_at(at: Int) -> Doubt { Doubt { reason: :backward_date, at } }

// What a heading has left to lend.
fn unless_stopped(take heading: Value?, stop: Doubt?) -> Value? {
  if heading is not none and stop is some(doubt) { :unknown(doubt) } else { heading }
}

// How far the dates have got since the nearest heading, counting its own, as one layer sees them.
data Progress {
  heading: Size? = none,
  heading_year: Int? = none,
  heading_month: Int? = none,
  last_month: Int? = none,
  last_day: Int? = none,
  is_in_later_month: Bool = false,
  stop: Doubt? = none,
}

fn Progress.is_past(self, cell: Cell, above: Value?, conventions: Conventions) -> Bool {
  lends_year = conventions.missing_year is some(:heading)
  lends_month = conventions.missing_month is some(:heading)
  if conventions.backward_dates is :complete or not (lends_year or lends_month) { return false }
  :date(date) = cell else return false
  written = values.read_date(date, above, conventions) catch _ { return false }
  match (written.year, written.month, written.day) {
    (:absent, :number(month), _) => lends_year and @last_month is some(last) and month < last
    (:absent, :absent, :number(day)) =>
      lends_month and (@is_in_later_month or (@last_day is some(last) and day < last))
    else => false
  }
}

// A line that has just been resolved. `behind` is the heading that it steps back from, if it does.
data Step { position: Size, at: Int, is_heading: Bool, behind: Size? }

fn Progress.after(self, step: Step, value: Value) -> Progress {
  (year, month, day) = known_parts(value)
  var next = if step.is_heading {
    Progress { heading: step.position, heading_year: year, heading_month: month }
  } else {
    self
  }

  if step.behind is some(heading) and next.heading == heading and next.stop is none {
    next.stop = step_back_at(step.at)
  }

  own_month = month else return next
  next.is_in_later_month = next.is_after_heading(year, own_month)
  has_both_years = year is not none and next.heading_year is not none
  if has_both_years and year != next.heading_year { return next }
  if has_both_years { next.last_month = month }
  if month == next.heading_month and day is not none { next.last_day = day }
  next
}

// Years count only where both are known.
fn Progress.is_after_heading(self, year: Int?, month: Int) -> Bool {
  heading_month = @heading_month else return false
  if year is some(own) and @heading_year is some(other) and own != other { return own > other }
  month > heading_month
}

fn known_parts(value: Value) -> (Int?, Int?, Int?) {
  :date(date) = value else return (none, none, none)
  (date.year.number(), date.month.number(), date.day.number())
}

// Insertions count only for other insertions, so each of the two layers has its own progress.
data Views { original: Progress = Progress {}, insertion: Progress = Progress {} }

fn Views.of(self, viewer: Layer) -> Progress {
  if viewer is :insertion { @insertion } else { @original }
}

fn Views.after(self, layer: Layer, step: Step, value: Value) -> Views {
  Views {
    original: if can_see(:original, layer) { @original.after(step, value) } else { @original },
    insertion: if can_see(:insertion, layer) { @insertion.after(step, value) } else { @insertion },
  }
}

// Whether this is the progress that a viewer sees on the lines before `end`.
spec fn Progress.is_at(
  self,
  slots: [Slot],
  resolved: [Value],
  viewer: Layer,
  end: Int,
  conventions: Conventions,
) -> Bool {
  if not (0 <= end <= min(slots.size, resolved.size)) { return false }
  heading = @heading
    else return every i in 0..end { not (slots[i].is_heading and sees(viewer, slots[i].layer)) }

  heading < end
    and slots[heading].is_heading
    and sees(viewer, slots[heading].layer)
    and (every i in heading + 1..end { not (slots[i].is_heading and sees(viewer, slots[i].layer)) })
    and @heading_year == known_parts(resolved[heading]).0
    and @heading_month == known_parts(resolved[heading]).1
    and @last_month == last_month(slots, resolved, viewer, heading, end)
    and @last_day == last_day(slots, resolved, viewer, heading, end)
    and @is_in_later_month == is_in_later_month(slots, resolved, viewer, heading, end)
    and @stop == first_step_back(slots, resolved, viewer, heading, end, conventions)
}

spec fn is_start_of(before: [Value], resolved: [Value]) -> Bool {
  before.size <= resolved.size and every i in 0..before.size { resolved[i] == before[i] }
}

// Nothing that's seen from one line depends on the values beneath it.
proof fn view_ignores_later(
  slots: [Slot],
  before: [Value],
  resolved: [Value],
  viewer: Layer,
  heading: Int,
  end: Int,
  conventions: Conventions,
) {
  require is_start_of(before, resolved), 0 <= end <= before.size <= slots.size
  decreases end
  claim last_month(slots, resolved, viewer, heading, end)
    == last_month(slots, before, viewer, heading, end)
  claim last_day(slots, resolved, viewer, heading, end)
    == last_day(slots, before, viewer, heading, end)
  claim is_in_later_month(slots, resolved, viewer, heading, end)
    == is_in_later_month(slots, before, viewer, heading, end)
  claim first_step_back(slots, resolved, viewer, heading, end, conventions)
    == first_step_back(slots, before, viewer, heading, end, conventions)

  if end > 0 {
    view_ignores_later(slots, before, resolved, viewer, heading, end - 1, conventions)
    view_ignores_later(
      slots,
      before,
      resolved,
      viewer_of(slots[end - 1]),
      heading,
      end - 1,
      conventions,
    )
  }
}

proof fn stop_ignores_later(
  slots: [Slot],
  before: [Value],
  resolved: [Value],
  index: Int,
  conventions: Conventions,
) {
  require is_start_of(before, resolved), 0 <= index <= before.size < slots.size
  claim steps_back(slots, resolved, index, conventions)
    == steps_back(slots, before, index, conventions)
  claim heading_stop(slots, resolved, index, conventions)
    == heading_stop(slots, before, index, conventions)

  if heading_line(slots, index) is some(heading) {
    view_ignores_later(
      slots,
      before,
      resolved,
      viewer_of(slots[index]),
      heading,
      index,
      conventions,
    )
  }
}

proof fn progress_advances(
  slots: [Slot],
  before: [Value],
  resolved: [Value],
  progress: Progress,
  viewer: Layer,
  step: Step,
  conventions: Conventions,
) {
  spec index = step.position

  require is_start_of(before, resolved), index == before.size, index < resolved.size <= slots.size
  require step.at == slots[index].at, step.is_heading == slots[index].is_heading
  require step.behind
    == if steps_back(slots, before, index, conventions) { heading_line(slots, index) } else { none }
  require progress.is_at(slots, before, viewer, index, conventions)

  spec next = if sees(viewer, slots[index].layer) {
    progress.after(step, resolved[index])
  } else {
    progress
  }

  claim next.is_at(slots, resolved, viewer, index + 1, conventions)

  stop_ignores_later(slots, before, resolved, index, conventions)
  if progress.heading is some(heading) {
    view_ignores_later(slots, before, resolved, viewer, heading, index, conventions)
  }
}
