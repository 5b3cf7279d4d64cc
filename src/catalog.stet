// Finds the lines that hold a specimen number, without spelling out any range.
import ./layers { Layer, can_see, sees_line }
import ./numbers { Run, Series }

// A run of numbers, and the position of its line in the register.
pub data Holding { run: Run, position: Size }

// `reach` is the highest number in this holding or in any that's listed before it.
type Listed { holding: Holding, reach: Size }

// Each series is sorted by its runs' first numbers.
pub type Catalog { by_series: Map<Series, List<Listed>> }
  claim every _, list in @by_series { is_in_order(list) }

spec fn is_in_order(list: [Listed]) -> Bool {
  every later in 0..list.size {
    every earlier in 0..later + 1 {
      list[earlier].holding.run.first <= list[later].holding.run.first
        and list[earlier].holding.run.last <= list[later].reach
    }
  }
}

spec fn Holding.covers(self, number: Int) -> Bool { @run.first <= number <= @run.last }

// Whether the line at this position has the number.
pub spec fn Catalog.holds(self, series: Series, number: Int, position: Int) -> Bool {
  @by_series.get(series) is some(list) and any listed in list {
    listed.holding.position == position and listed.holding.covers(number)
  }
}

// Whether the number is in more than one run on the lines that the one at `lower` sees.
pub spec fn Catalog.is_shared(
  self,
  series: Series,
  number: Int,
  stack: [Layer],
  lower: Int,
) -> Bool {
  @by_series.get(series) is some(list) and any i in 0..list.size {
    any j in 0..i {
      is_candidate(list[i].holding, number, stack, lower)
        and is_candidate(list[j].holding, number, stack, lower)
    }
  }
}

spec fn is_candidate(holding: Holding, number: Int, stack: [Layer], lower: Int) -> Bool {
  holding.covers(number) and sees_line(stack, lower, holding.position)
}

pub fn Catalog.new(holdings: [Holding]) -> Catalog {
  claim every series: Series {
    every number: Int {
      every position: Size {
        result.holds(series, number, position) == any holding in holdings {
          holding.position == position and holding.run.has(series, number)
        }
      }
    }
  }

  var by_series = Map<Series, List<Listed>>()
  sorted = holdings.sorted_by(holding => holding.run.first)
  for at, holding in sorted {
    invariant every _, done in by_series { is_in_order(done) }
    invariant every series, done in by_series {
      every listed in done {
        sorted[..at].has(listed.holding) and listed.holding.run.series == series
      }
    }

    invariant every earlier in sorted[..at] {
      by_series.get(earlier.run.series) is some(done)
        and any listed in done { listed.holding == earlier }
    }

    edit list = by_series.get_or_insert(holding.run.series, [])
    reach = max(holding.run.last, list.last()?.reach else 0)
    list.push(Listed { holding, reach })
  }

  Catalog { by_series }
}

// A number that two lines both use. `later` and `earlier` are positions in the register.
pub data Clash { label: Text, later: Size, earlier: Size }

// Every run that shares a number with another is in at least one clash.
pub fn Catalog.clashes(self) -> List<Clash> {
  var clashes = List<Clash>()
  for _, list in @by_series {
    var widest = 0
    for index in 1..list.size {
      holding = list[index].holding
      other = list[widest].holding
      if holding.run.first <= other.run.last {
        clashes.push(Clash {
          label: holding.run.label(holding.run.first),
          later: max(holding.position, other.position),
          earlier: min(holding.position, other.position),
        })
      }

      if holding.run.last > other.run.last { widest = index }
    }
  }

  clashes
}

// The position of the line that holds this number, if exactly one that `lower` sees does.
pub fn Catalog.find_above(self, series: Series, number: Int, stack: [Layer], lower: Size) -> Size? {
  claim if result is some(upper) {
    sees_line(stack, lower, upper) and @holds(series, number, upper)
  }

  claim if @is_shared(series, number, stack, lower) { result is none }
  claim every upper in 0..lower {
    if sees_line(stack, lower, upper) and @holds(series, number, upper) {
      result == upper or @is_shared(series, number, stack, lower)
    }
  }

  list = try @by_series.get(series)
  var found: Size? = none
  spec var found_at = 0
  end = list.partition_point(each => each.holding.run.first <= number)
  prove every i in end..list.size { list[i].holding.run.first > number }
  for at, listed in reverse list[..end] {
    invariant if found is some(position) {
      at <= found_at < list.size
        and list[found_at].holding.position == position
        and is_candidate(list[found_at].holding, number, stack, lower)
    }

    invariant every i in at..list.size {
      if is_candidate(list[i].holding, number, stack, lower) { found is not none and i == found_at }
    }

    if listed.reach < number { break }
    upper = listed.holding.position
    if listed.holding.run.last < number or upper >= lower { continue }
    if not can_see(stack[lower], stack[upper]) { continue }
    if found is not none { return none }
    found = upper
    spec found_at = at
  }

  found
}
