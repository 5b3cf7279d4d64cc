// Finds the lines that hold a specimen number, without spelling out any range.
import ./numbers { Run, Series }

// A run of numbers, and the position of its line in the register.
pub data Holding { run: Run, position: Size }

// `reach` is the highest number in this holding or in any that's listed before it.
type Listed { holding: Holding, reach: Size }

// Each series is sorted by its runs' first numbers.
pub type Catalog { by_series: Map<Series, List<Listed>> }

pub fn Catalog.new(holdings: [Holding]) -> Catalog {
  var by_series = Map<Series, List<Listed>>()
  for holding in holdings.sorted_by(holding => holding.run.first) {
    edit list = by_series.get_or_insert(holding.run.series, [])
    reach = max(holding.run.last, list.last()?.reach else 0)
    list.push(Listed { holding, reach })
  }

  Catalog { by_series }
}

// A number that two lines both use. `later` and `earlier` are positions in the register.
pub data Clash { label: Text, later: Size, earlier: Size }

// Every run that shares a number with another is in at least one clash.
pub fn Catalog.clashes(self) -> List<Clash> {
  var clashes = List<Clash>()
  for _, list in @by_series {
    var widest = 0
    for index in 1..list.size {
      holding = list[index].holding
      other = list[widest].holding
      if holding.run.first <= other.run.last {
        clashes.push(Clash {
          label: holding.run.label(holding.run.first),
          later: max(holding.position, other.position),
          earlier: min(holding.position, other.position),
        })
      }

      if holding.run.last > other.run.last { widest = index }
    }
  }

  clashes
}

// The position of the line that holds this number, if exactly one of those that are seen does.
pub fn Catalog.find(self, series: Series, number: Int, is_seen: fn(Size) -> Bool) -> Size? {
  list = try @by_series.get(series)
  var found: Size? = none
  for listed in reverse list[..list.partition_point(each => each.holding.run.first <= number)] {
    if listed.reach < number { break }
    if listed.holding.run.last < number or not is_seen(listed.holding.position) { continue }
    if found is not none { return none }
    found = listed.holding.position
  }

  found
}
