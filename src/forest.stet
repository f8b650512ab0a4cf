// A spanning forest of the currencies, and the blocks that it divides the quotes into.
import graph { UnionFind }
import ./arbitrage { is_loop }
import ./quote { Currency, Leg, is_within }

// The currencies are numbered from 0, each after its parent.
pub type Forest {
  numbers: Map<Currency, Size>,
  pub readonly entries: List<Leg?>,  // The leg from each currency's parent, or none for a root.
}
  claim every currency, number in @numbers {
    number < @entries.size
      and every other, its_number in @numbers { other == currency or its_number != number }
  }

pub spec fn Forest.has_number(self, currency: Currency, number: Size) -> Bool {
  @numbers.get(currency) == number
}

// `legs` has both legs of each quote.
pub fn Forest.new(legs: [Leg]) -> Forest {
  var exits = Map<Currency, List<Leg>>()
  for leg in legs { exits.get_or_insert(leg.from(), []).push(leg) }

  var numbers = Map<Currency, Size>(), entries = List<Leg?>(), waiting = Deque<Currency>()
  for root, _ in exits {
    if numbers.has(root) { continue }
    numbers[root] = entries.size
    entries.push(none)
    waiting.push_back(root)
    while waiting.pop_front() is some(currency) {
      for leg in exits.get(currency) else panic("each leg has an opposite") {
        if numbers.has(leg.to()) { continue }
        numbers[leg.to()] = entries.size
        entries.push(leg)
        waiting.push_back(leg.to())
      }
    }
  }

  Forest { numbers, entries }
}

pub fn Forest.number(self, currency: Currency) -> Size {
  @numbers.get(currency) else panic("the forest has every currency of its legs")
}

// Splits the legs into the graph's biconnected components. Every loop lies within one of them, so
// each can be searched without regard to the others.
pub fn blocks(legs: [Leg]) -> List<List<Leg>> {
  claim every block in result { is_within(block, legs) }
  claim every path: [Leg] {
    if is_loop(path) and is_within(path, legs) {
      any block in result { is_within(path, block) }
    }
  }

  forest = Forest(legs)
  parents = forest.entries.map(entry => entry.map(leg => forest.number(leg.from())))

  // A currency's number also stands for the branch from its parent. A leg is in the same block as
  // all the branches between its two ends.
  var branches = UnionFind.new(), branch_of_leg = List<Size>()
  for leg in legs {
    var a = forest.number(leg.from()), b = forest.number(leg.to())
    first = max(a, b)
    while a != b {
      if a < b { swap(edit a, edit b) }
      _ = branches.union(first, a)
      a = parents[a] else panic("a root has the lowest number in its tree")
    }

    branch_of_leg.push(first)
  }

  var grouped = Map<Size, List<Leg>>()
  for at, leg in legs {
    invariant every done in legs[..at] {
      any _, block in grouped { block.has(done) }
    }

    grouped.get_or_insert(branches.find(branch_of_leg[at]), []).push(leg)
  }

  // The steps above aren't proved, so their answer is checked, from the roots outward.
  found = grouped.values()
  outward = found.sorted_by(block => {
    block.map(leg => max(forest.number(leg.from()), forest.number(leg.to()))).min() else 0
  })

  if not no_loop_crosses(outward) { panic("the blocks meet only as the branches of a tree do") }
  prove every leg in legs { is_in_any(leg, outward) }
  found
}

spec fn is_in_any(leg: Leg, blocks: [List<Leg>]) -> Bool {
  any block in blocks { block.has(leg) }
}

spec fn keep_loops_whole(blocks: [List<Leg>]) -> Bool {
  every path: [Leg] {
    if is_loop(path) and every leg in path { is_in_any(leg, blocks) } {
      any block in blocks { is_within(path, block) }
    }
  }
}

// Whether each block shares at most one currency with those before it. A loop that entered it there
// would have to leave by the same currency.
fn no_loop_crosses(blocks: [List<Leg>]) -> Bool {
  claim if result { keep_loops_whole(blocks) }

  var seen = Set<Currency>()
  for at, block in blocks {
    // No loop crosses the blocks so far.
    invariant keep_loops_whole(blocks[..at])
    invariant every earlier in blocks[..at] { has_ends_in(earlier, seen) }

    currencies = currencies_of(block)
    joints = currencies.keys().filter(currency => seen.has(currency))
    if joints.size > 1 { return false }
    proof one_more_block(blocks[..at], block, seen, currencies, joints)
    seen.add_all(currencies)
  }

  true
}

spec fn has_ends_in(legs: [Leg], currencies: Set<Currency>) -> Bool {
  every leg in legs { currencies.has(leg.from()) and currencies.has(leg.to()) }
}

fn currencies_of(legs: [Leg]) -> Set<Currency> {
  claim has_ends_in(legs, result)

  var currencies = Set<Currency>()
  for leg in legs {
    currencies.add(leg.from())
    currencies.add(leg.to())
  }

  currencies
}

proof fn one_more_block(
  earlier: [List<Leg>],
  block: List<Leg>,
  seen: Set<Currency>,
  currencies: Set<Currency>,
  joints: [Currency],
) {
  require keep_loops_whole(earlier), every other in earlier { has_ends_in(other, seen) }
  require has_ends_in(block, currencies), joints.size <= 1
  require every currency in currencies {
    if seen.has(currency) { joints.has(currency) }
  }

  claim keep_loops_whole(earlier + [block])

  prove every path: [Leg] {
    if is_loop(path) and every leg in path { is_in_any(leg, earlier + [block]) } {
      any whole in earlier + [block] { is_within(path, whole) }
    }
  } by {
    prove every leg in path { block.has(leg) or is_in_any(leg, earlier) }
    prove every leg in path {
      block.has(leg) or (seen.has(leg.from()) and seen.has(leg.to()))
    }

    crosses_at_joints(path, block, seen, currencies, joints)
    stays_on_one_side(path, block, joints)

    // The path is all in the new block, or else all in the earlier ones.
    if block.has(path[0]) {
      is_whole_in_last(path, earlier, block)
    } else {
      is_whole_in_earlier(path, earlier, block)
    }
  }
}

proof fn crosses_at_joints(
  path: [Leg],
  block: [Leg],
  seen: Set<Currency>,
  currencies: Set<Currency>,
  joints: [Currency],
) {
  require every leg in path {
    block.has(leg) or (seen.has(leg.from()) and seen.has(leg.to()))
  }

  require has_ends_in(block, currencies)
  require every currency in currencies {
    if seen.has(currency) { joints.has(currency) }
  }

  claim crosses_only_at(path, block, joints)
}

proof fn is_whole_in_last(path: [Leg], earlier: [List<Leg>], block: List<Leg>) {
  require is_within(path, block)
  claim any whole in earlier + [block] { is_within(path, whole) }
}

proof fn is_whole_in_earlier(path: [Leg], earlier: [List<Leg>], block: List<Leg>) {
  require keep_loops_whole(earlier), is_loop(path), path.size <= Size.max_items()
  require every leg in path { is_in_any(leg, earlier) }
  claim any whole in earlier + [block] { is_within(path, whole) }
}

spec fn crosses_only_at(path: [Leg], block: [Leg], joints: [Currency]) -> Bool {
  every a in path {
    every b in path {
      if a.to() == b.from() and block.has(a) != block.has(b) { joints.has(b.from()) }
    }
  }
}

// A loop that can only enter or leave a block at one currency does neither.
proof fn stays_on_one_side(path: [Leg], block: [Leg], joints: [Currency]) {
  require is_loop(path), joints.size <= 1, crosses_only_at(path, block, joints)
  claim every leg in path { block.has(leg) == block.has(path[0]) }

  joint = path.find_where(leg => joints.has(leg.from())) else path.size

  // It keeps to one side up to the joint, and from there on. The two parts meet at its start.
  same_side(path[..joint], block)
  same_side(path[joint..], block)
}

proof fn same_side(path: [Leg], block: [Leg]) {
  require every at in 1..path.size { block.has(path[at - 1]) == block.has(path[at]) }
  claim every leg in path { block.has(leg) == block.has(path[0]) }

  if path.size > 1 { same_side(path[..path.size - 1], block) }
}
