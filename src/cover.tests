const size = 5
const below_any_total = -1_000

fn arcs_of(gains: [i8?; 25]) -> Arcs {
  var arcs: Arcs = List.filled(size, [])
  for from in 0..size {
    for to in 0..size {
      gain = if from == to { 0 } else { gains[from * size + to] else continue }
      arcs[from].push(Arc { from, to, gain })
    }
  }

  arcs
}

fn every_cover(arcs: Arcs) -> List<List<Arc>> {
  var covers: List<List<Arc>> = [[]]
  for exits in arcs {
    covers = covers.flat_map(begun => {
      exits.filter(arc => begun.all(other => other.to != arc.to)).map(arc => begun + [arc])
    })
  }

  covers
}

fn best_total(covers: [List<Arc>]) -> i128? {
  covers.map(cover => cover.sum(arc => arc.gain)).max()
}

test "the best cover, with and without a kept arc, is the best of all" (gains: [i8?; 25]) {
  arcs = arcs_of(gains)
  covers = every_cover(arcs)
  best = Cover.best(arcs)
  expect best.total() == best_total(covers)

  for arc in arcs[0] {
    expect best.keeping(arcs, arc, below_any_total)?.total()
      == best_total(covers.filter(cover => cover.has(arc)))
  }
}

test "breaking cycles again and again visits each other cover once" (gains: [i8?; 25]) {
  arcs = arcs_of(gains)
  var waiting: List<Cover> = [Cover.best(arcs)], visited = List<List<Arc>>()
  while waiting.pop() is some(cover) {
    visited.push(cover.chosen)
    for next in cover.breaking(arcs, cover.chosen, below_any_total) {
      expect next.total() <= cover.total()
      waiting.push(next)
    }
  }

  covers = every_cover(arcs)
  expect visited.size == covers.size and covers.all(cover => visited.has(cover))
}

test "a floor drops just the covers that aren't above it" (gains: [i8?; 25], floor: i8) {
  arcs = arcs_of(gains)
  above = every_cover(arcs).filter(cover => cover.sum(arc => arc.gain) > floor)
  best = Cover.best(arcs)
  for arc in arcs[0] {
    expect best.keeping(arcs, arc, floor)?.total()
      == best_total(above.filter(cover => cover.has(arc)))
  }

  expect best.breaking(arcs, best.chosen, floor).map(cover => cover.total())
    == best.breaking(arcs, best.chosen, below_any_total)
      .map(cover => cover.total())
      .filter(total => total > floor)
}

test "a cover's cycles leave out the nodes that stay put" {
  var gains: [i8?; 25] = [none; 25]
  for (from, to) in [(0, 3), (3, 0), (1, 4), (4, 1), (2, 1)] { gains[from * size + to] = 1 }
  expect Cover.best(arcs_of(gains)).cycles().map(cycle => cycle.map(arc => arc.to))
    == [[3, 0], [4, 1]]
}
