import ./helpers { labels_of }

type Small = Int where 0 <= it <= 12

fn holdings_of(runs: [(Small, Small, Bool)]) -> List<Holding> {
  var holdings = List<Holding>()
  for position, (a, b, has_prefix) in runs {
    series = Series { prefix: if has_prefix { "B" } else { "" } }
    run = Run { series, first: min(a, b), last: max(a, b), width: 1 }
    holdings.push(Holding { run, position })
  }

  holdings
}

test "a number is found only if one earlier line holds it" (
  runs: List<(Small, Small, Bool)>,
  end: Small,
  number: Small,
) {
  holdings = holdings_of(runs)
  holders = holdings.first_items(end).filter(holding => labels_of([holding.run]).has("{number}"))
  expected: Size? = if holders is [only] { only.position } else { none }
  stack = List.filled(max(end + 1, runs.size), Layer.original)
  named = stack.map(_ => some(Specimen { series: Series {}, number }))
  expect Catalog(holdings).find_above(named, stack)[end].position == expected
}

test "the clashes are real, and take in every line that shares a number" (
  runs: List<(Small, Small, Bool)>,
) {
  labels = holdings_of(runs).map(holding => labels_of([holding.run]))
  clashes = Catalog(holdings_of(runs)).clashes()
  for clash in clashes {
    expect clash.earlier < clash.later
    expect labels[clash.earlier].has(clash.label) and labels[clash.later].has(clash.label)
  }

  for position, own in labels {
    is_shared = own.any(label => labels.count(others => others.has(label)) > 1)
    expect is_shared == clashes.any(clash => clash.earlier == position or clash.later == position)
  }
}
