// Finds the lines that hold a specimen number, without spelling out any range.
import ./layers { Layer, can_see, sees, sees_line }
import ./numbers { Run, Series }

// A run of numbers, and the position of its line in the register.
pub data Holding { run: Run, position: Size }

pub data Specimen { series: Series, number: Int }

pub type Catalog { holdings: List<Holding> }

pub fn Catalog.new(take holdings: List<Holding>) -> Catalog { Catalog { holdings } }

// Whether the line at this position has the number.
pub spec fn Catalog.holds(self, series: Series, number: Int, position: Int) -> Bool {
  any holding in @holdings {
    holding.position == position and holding.run.has(series, number)
  }
}

// Whether the number is in more than one run on the lines that the one at `lower` sees.
pub spec fn Catalog.is_shared(
  self,
  series: Series,
  number: Int,
  stack: [Layer],
  lower: Int,
) -> Bool {
  has_two(
    @holdings,
    holding => holding.run.has(series, number) and sees_line(stack, lower, holding.position),
  )
}

spec fn has_two(holdings: [Holding], is_wanted: fn(Holding) -> Bool) -> Bool {
  any i in 0..holdings.size {
    any j in 0..i { is_wanted(holdings[i]) and is_wanted(holdings[j]) }
  }
}

// A number that two lines both use. `later` and `earlier` are positions in the register.
pub data Clash { label: Text, later: Size, earlier: Size }

// Every run that shares a number with another is in at least one clash.
pub fn Catalog.clashes(self) -> List<Clash> {
  var clashes = List<Clash>()
  sorted = @holdings.sorted_by(holding => holding.run.first)
  for _, list in sorted.group_by(holding => holding.run.series) {
    var widest = 0
    for index in 1..list.size {
      holding = list[index]
      other = list[widest]
      if holding.run.first <= other.run.last {
        clashes.push(Clash {
          label: holding.run.label(holding.run.first),
          later: max(holding.position, other.position),
          earlier: min(holding.position, other.position),
        })
      }

      if holding.run.last > other.run.last { widest = index }
    }
  }

  clashes
}

// What a line finds above it for the specimen that it names.
pub data Lookup {
  position: Size? = none,          // of the line that holds it, if exactly one that it sees does
  is_only_inserted: Bool = false,  // whether it's only on insertions, which the line can't see
}

// `named` has the specimen that each line names, if it names one.
pub fn Catalog.find_above(self, named: [Specimen?], stack: [Layer]) -> List<Lookup> {
  require named.size == stack.size
  claim result.size == stack.size
  claim every lower in 0..stack.size {
    if named[lower] is some(specimen) {
      @is_sole_holder(specimen, stack, lower, result[lower].position)
    }
  }

  holders = find_holders(@holdings, named, stack)
  var found = List<Lookup>()
  for lower, layer in stack {
    invariant found.size == lower
    invariant every i in 0..lower {
      if named[i] is some(specimen) { @is_sole_holder(specimen, stack, i, found[i].position) }
    }

    found.push(
      if named[lower] is some(specimen) {
        holders[specimen].look_up(lower, layer)
      } else {
        Lookup {}
      }
    )
  }

  found
}

// Whether `found` is the one line in sight that has the specimen, or none if there isn't just one.
pub spec fn Catalog.is_sole_holder(
  self,
  specimen: Specimen,
  stack: [Layer],
  lower: Int,
  found: Size?,
) -> Bool {
  Specimen { series, number } = specimen
  is_shared = @is_shared(series, number, stack, lower)
  match found {
    some(upper) =>
      sees_line(stack, lower, upper) and @holds(series, number, upper) and not is_shared
    none => is_shared or every upper in 0..lower {
      not (sees_line(stack, lower, upper) and @holds(series, number, upper))
    }
  }
}

// The positions of the two highest lines that hold a number. Any others make no difference to
// whether there's just one above a note.
data Topmost { first: Size? = none, second: Size? = none }

fn Topmost.with_line(self, position: Size) -> Topmost {
  first = @first else return Topmost { first: position }
  lower = max(first, position)
  Topmost { first: min(first, position), second: min(lower, @second else lower) }
}

spec fn is_holder(holding: Holding, specimen: Specimen, stack: [Layer], viewer: Layer) -> Bool {
  holding.run.has(specimen.series, specimen.number)
    and holding.position < stack.size
    and sees(viewer, stack[holding.position])
}

spec fn Topmost.is_of(
  self,
  holdings: [Holding],
  specimen: Specimen,
  stack: [Layer],
  viewer: Layer,
) -> Bool {
  opaque

  (if @first is some(first) {
    any holding in holdings {
      is_holder(holding, specimen, stack, viewer) and holding.position == first
    }
  })
    and (if @second is some(second) {
      has_two(
        holdings,
        holding => is_holder(holding, specimen, stack, viewer) and holding.position <= second,
      )
    })
    and every i, holding in holdings {
      if is_holder(holding, specimen, stack, viewer) {
        @first is some(first) and first <= holding.position and every j in 0..i {
          if is_holder(holdings[j], specimen, stack, viewer) {
            @second is some(second) and second <= max(holding.position, holdings[j].position)
          }
        }
      }
    }
}

// A number's holders, as original lines see them and as insertions do.
data Holders { original: Topmost = Topmost {}, insertion: Topmost = Topmost {} }

fn Holders.look_up(self, lower: Size, viewer: Layer) -> Lookup {
  seen = if viewer is :insertion { @insertion } else { @original }
  if not is_above(seen.first, lower) {
    return Lookup { is_only_inserted: is_above(@insertion.first, lower) }
  }

  Lookup { position: if is_above(seen.second, lower) { none } else { seen.first } }
}

fn is_above(position: Size?, lower: Size) -> Bool { position is some(upper) and upper < lower }

fn Holders.with_line(self, position: Size, layer: Layer) -> Holders {
  Holders {
    original: if can_see(:original, layer) { @original.with_line(position) } else { @original },
    insertion: if can_see(:insertion, layer) { @insertion.with_line(position) } else { @insertion },
  }
}

spec fn Holders.are_of(self, holdings: [Holding], specimen: Specimen, stack: [Layer]) -> Bool {
  @original.is_of(holdings, specimen, stack, :original)
    and @insertion.is_of(holdings, specimen, stack, :insertion)
}

// A run is only visited at the numbers that are named, so this takes at most a step for each
// record.
fn find_holders(holdings: [Holding], named: [Specimen?], stack: [Layer]) -> Map<Specimen, Holders> {
  claim every each in named {
    if each is some(specimen) { result.has(specimen) }
  }

  claim every specimen, holders in result { holders.are_of(holdings, specimen, stack) }

  var found = Map<Specimen, Holders>(), numbers = List<Int>()
  for at, each in named {
    invariant every done in named[..at] {
      if done is some(specimen) { found.has(specimen) }
    }

    invariant every specimen, holders in found {
      numbers.has(specimen.number) and holders == Holders {}
    }

    specimen = each else continue
    found[specimen] = Holders {}
    numbers.push(specimen.number)
  }

  numbers.sort()
  numbers.dedup()
  for at, holding in holdings {
    // Each specimen has its highest holders among the runs so far.
    invariant every specimen, holders in found {
      numbers.has(specimen.number) and holders.are_of(holdings[..at], specimen, stack)
    }

    spec before = found
    add_holding(edit found, numbers, holding, stack[holding.position])
    prove every specimen, holders in found {
      holders.are_of(holdings[..at + 1], specimen, stack)
    } by {
      topmost_grows(before[specimen].original, holdings[..at + 1], specimen, stack, :original)
      topmost_grows(before[specimen].insertion, holdings[..at + 1], specimen, stack, :insertion)
    }
  }

  found
}

// `numbers` has those of the specimens in `found`, in rising order.
fn add_holding(edit found: Map<Specimen, Holders>, numbers: [Int], holding: Holding, layer: Layer) {
  proved require every later in 0..numbers.size {
    every earlier in 0..later { numbers[earlier] < numbers[later] }
  }

  proved require every specimen, _ in found { numbers.has(specimen.number) }
  claim every specimen: Specimen {
    found.get(specimen) == (old found).get(specimen).map(holders => {
      if holding.run.has(specimen.series, specimen.number) {
        holders.with_line(holding.position, layer)
      } else {
        holders
      }
    })
  }

  start = numbers.partition_point(number => number < holding.run.first)
  end = numbers.partition_point(number => number <= holding.run.last)
  prove every i in 0..numbers.size {
    (start <= i < end) == (holding.run.first <= numbers[i] <= holding.run.last)
  }

  for at in start..end {
    invariant every specimen: Specimen {
      found.get(specimen) == (old found).get(specimen).map(holders => {
        is_done = specimen.series == holding.run.series
          and any i in start..at { numbers[i] == specimen.number }
        if is_done { holders.with_line(holding.position, layer) } else { holders }
      })
    }

    if edit found.get(Specimen { series: holding.run.series, number: numbers[at] })
        is some(holders) {
      holders = holders.with_line(holding.position, layer)
    }
  }
}

proof fn topmost_grows(
  topmost: Topmost,
  holdings: [Holding],
  specimen: Specimen,
  stack: [Layer],
  viewer: Layer,
) {
  require holdings.size > 0, topmost.is_of(holdings[..holdings.size - 1], specimen, stack, viewer)

  spec last = holdings[holdings.size - 1]
  spec grown = if is_holder(last, specimen, stack, viewer) {
    topmost.with_line(last.position)
  } else {
    topmost
  }

  claim grown.is_of(holdings, specimen, stack, viewer)
}
