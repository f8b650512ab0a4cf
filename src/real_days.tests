// Compares the loops that a market flags with trying every loop, on markets like real ones: up to
// 40 currencies, long decimals, and a tolerance that's a hair from what some loop gains.
import big { Nat }
import random { Rng }
import ./arbitrage { Tolerance }
import ./fixed { Fixed }
import ./market { Market }
import ./quote { Quote }
import ./samples { quoted }

// A quote in whole numbers, whose prices are in units of 10^-`places`.
data Row { base: Size, counter: Size, bid: Nat, ask: Nat, places: Size }

// What a run of trades returns for one unit.
data Return { top: Nat, bottom: Nat }

fn nat(n: Int) -> Nat { Nat.from_u64(u64(n)) }

fn ten_to(places: Size) -> Nat { nat(10).pow(places) }

fn divided(a: Nat, b: Nat) -> Nat { (a.div_rem(b) else panic("the divisor isn't zero")).quotient }

fn Return.beats(self, other: Return) -> Bool {
  @top.mul(other.bottom).compare(other.top.mul(@bottom)) > 0
}

// Each currency is linked to an earlier one, and the extra quotes link any two. A bid is up to 5
// basis points from the fair rate, and a spread is up to 2 wide.
fn draw_day(edit rng: Rng, currencies: Size, extra: Size) -> List<Row> {
  worth = List.filled_by(currencies, _ => nat(1_000 + rng.below(9_000)).mul(ten_to(rng.below(5))))
  List.filled_by(currencies - 1 + extra, at => {
    later = if at + 1 < currencies { at + 1 } else { 1 + rng.below(currencies - 1) }
    earlier = rng.below(later)
    (base, counter) = if rng.below(2) == 0 { (later, earlier) } else { (earlier, later) }
    places = 10 + rng.below(30)
    bid = 999_500_000 + rng.below(1_000_000)
    ask = bid + if rng.below(4) == 0 { 0 } else { rng.below(200_000) }
    fair = worth[base].mul(ten_to(places - 9))
    Row {
      base,
      counter,
      bid: divided(fair.mul(nat(bid)), worth[counter]),
      ask: divided(fair.mul(nat(ask)), worth[counter]),
      places,
    }
  })
}

data Walk { stops: List<Size>, used: List<Size> = [], returned: Return }

// Tries each loop from its lowest currency, and keeps the most that any loop with a row returns.
fn try_loops(rows: [Row], walk: Walk, edit best: [Return]) {
  (start, here) = (walk.stops[0], walk.stops[walk.stops.size - 1])
  for at, row in rows {
    if row.base != here and row.counter != here { continue }
    next = if row.base == here { row.counter } else { row.base }
    if next < start or walk.stops[1..].has(next) { continue }

    Return { top, bottom } = walk.returned
    returned = if row.base == here {
      Return { top: top.mul(row.bid), bottom: bottom.mul(ten_to(row.places)) }
    } else {
      Return { top: top.mul(ten_to(row.places)), bottom: bottom.mul(row.ask) }
    }

    used = walk.used + [at]
    if next != start {
      try_loops(rows, Walk { stops: walk.stops + [next], used, returned }, edit best)
      continue
    }

    for index in used {
      if returned.beats(best[index]) { best[index] = returned }
    }
  }
}

fn code(currency: Size) -> Text {
  "X{Char(u8(65 + currency / 26))}{Char(u8(65 + currency % 26))}"
}

fn quote_of(row: Row, dealer: Str) -> Quote {
  bid = Fixed { units: row.bid, places: row.places }
  ask = Fixed { units: row.ask, places: row.places }
  quoted("{code(row.base)}/{code(row.counter)} {bid} {ask}", dealer: dealer)
}

// The tolerances of this many places that lie on either side of a return.
fn tolerances_around(returned: Return, places: Size) -> [Fixed; 2] {
  gain = returned.top.checked_sub(returned.bottom) else panic("a best return is at least 1")
  units = divided(gain.mul(ten_to(places + 4)), returned.bottom)
  [Fixed { units, places }, Fixed { units: units.add(nat(1)), places }]
}

// Returns how many of the tolerances rejected some of the quotes and not others.
fn compare_day(edit rng: Rng, currencies: Size, extra: Size) -> Size {
  rows = draw_day(edit rng, currencies, extra)
  even = Return { top: nat(1), bottom: nat(1) }
  var best = List.filled(rows.size, even), mixed = 0
  for start in 0..currencies {
    try_loops(rows, Walk { stops: [start], returned: even }, edit best)
  }

  quotes = List.filled_by(rows.size, at => quote_of(rows[at], "{at}"))

  // 60 places are far finer than the logarithms that guide the search.
  for places in [0, 4, 18, 60] {
    for basis_points in tolerances_around(best[rng.below(best.size)], places) {
      whole = ten_to(places + 4)
      limit = Return { top: whole.add(basis_points.units), bottom: whole }
      expected = best.map(returned => returned.beats(limit))
      loops = Market(quotes, Tolerance { basis_points }).loops
      flagged = Set.of(loops.flat_map(found => found.legs.map(leg => leg.quote.dealer)))
      expect quotes.map(quote => flagged.has(quote.dealer)) == expected
      if expected.has(true) and expected.has(false) { mixed += 1 }
    }
  }

  mixed
}

table Shape | currencies: Size | extra: Size {
  dense     | 8                | 16
  linked    | 14               | 12
  wide      | 40               | 10
}

test "just the quotes on a loop beyond the tolerance are rejected" (shape: Shape, seed: u64) {
  set_time_limit(120s)
  var rng = random.new(seed)
  _ = compare_day(edit rng, shape.currencies, shape.extra)
}

test "most comparisons with trying every loop have both rejected quotes and accepted ones" {
  shape = each(Shape.all)
  var rng = random.new(1), mixed = 0
  for _ in 0..5 {
    mixed += compare_day(edit rng, shape.currencies, shape.extra)
  }

  expect mixed > 20
}
