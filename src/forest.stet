// A spanning forest of the currencies, and the blocks that it divides the quotes into.
import graph { UnionFind }
import ./quote { Currency, Leg }

// The currencies are numbered from 0, each after its parent.
pub type Forest {
  numbers: Map<Currency, Size>,
  pub readonly entries: List<Leg?>,  // The leg from each currency's parent, or none for a root.
}

// `legs` has both legs of each quote.
pub fn Forest.new(legs: [Leg]) -> Forest {
  var exits = Map<Currency, List<Leg>>()
  for leg in legs { exits.get_or_insert(leg.from(), []).push(leg) }

  var numbers = Map<Currency, Size>(), entries = List<Leg?>(), waiting = Deque<Currency>()
  for root, _ in exits {
    if numbers.has(root) { continue }
    numbers[root] = entries.size
    entries.push(none)
    waiting.push_back(root)
    while waiting.pop_front() is some(currency) {
      for leg in exits.get(currency) else panic("each leg has an opposite") {
        if numbers.has(leg.to()) { continue }
        numbers[leg.to()] = entries.size
        entries.push(leg)
        waiting.push_back(leg.to())
      }
    }
  }

  Forest { numbers, entries }
}

pub fn Forest.number(self, currency: Currency) -> Size {
  @numbers.get(currency) else panic("the forest has every currency of its legs")
}

// Splits the legs into the graph's biconnected components. Every loop lies within one of them, so
// each can be searched without regard to the others.
pub fn blocks(legs: [Leg]) -> List<List<Leg>> {
  claim every block in result {
    every leg in block { legs.has(leg) }
  }

  forest = Forest(legs)
  parents = forest.entries.map(entry => entry.map(leg => forest.number(leg.from())))

  // A currency's number also stands for the branch from its parent. A leg is in the same block as
  // all the branches between its two ends.
  var branches = UnionFind.new(), branch_of_leg = List<Size>()
  for leg in legs {
    var a = forest.number(leg.from()), b = forest.number(leg.to())
    first = max(a, b)
    while a != b {
      if a < b { swap(edit a, edit b) }
      _ = branches.union(first, a)
      a = parents[a] else panic("a root has the lowest number in its tree")
    }

    branch_of_leg.push(first)
  }

  var grouped = Map<Size, List<Leg>>()
  for at, leg in legs {
    grouped.get_or_insert(branches.find(branch_of_leg[at]), []).push(leg)
  }

  grouped.values()
}
