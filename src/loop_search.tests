import random
import ./samples { number, quoted }

// Each loop as its dealers' names, in alphabetical order. A quote's dealer is a letter, from a on.
fn flagged(texts: [Str], basis_points: Str) -> List<Text> {
  quotes = List.filled_by(texts.size, at => quoted(texts[at], dealer: "{Char(u8(97 + at))}"))
  find_loops(quotes, Tolerance { basis_points: number(basis_points) })
    .map(found => found.legs.map(leg => leg.quote.dealer).sorted().join(""))
}

test "a triangle is flagged whichever way around it gains" {
  expect flagged(["EUR/USD 1.2 1.2", "USD/JPY 100 100", "EUR/JPY 119 121"], "0").is_empty()
  third = each("EUR/JPY 121 122", "EUR/JPY 118 119")
  expect flagged(["EUR/USD 1.2 1.2", "USD/JPY 100 100", third, "USD/TRY 30 31"], "10") == ["abc"]
}

test "two dealers whose prices cross make a loop" {
  expect flagged(["EUR/USD 1.20 1.21", "USD/EUR 0.9 0.91"], "10") == ["ab"]
}

test "a gain of exactly the tolerance is allowed, and the least bit more isn't" {
  expect flagged(["EUR/USD 0.9 1", "EUR/USD 1.001 1.1"], "10").is_empty()
  expect flagged(["EUR/USD 0.9 1", "EUR/USD 1.001000000000000000000000000000001 1.1"], "10")
    == ["ab"]
}

test "small gains don't add up by going around twice, or around two loops" {
  texts = ["EUR/USD 1 1", "EUR/USD 1.0006 1.0006", "USD/JPY 1 1", "USD/JPY 1.0006 1.0006"]
  expect flagged(texts, "10").is_empty()
  expect flagged(texts + ["EUR/JPY 1 1"], "10") == ["bde"]
}

test "loops that share a quote are all flagged, the shortest first" {
  texts = [
    "EUR/GBP 1 1", "GBP/CHF 1 1", "CHF/JPY 1 1", "JPY/USD 1 1",
    "EUR/USD 2 2", "EUR/USD 1 1",
  ]

  expect flagged(texts, "10") == ["ef", "abcde"]
}

// A quote for every pair of 26 currencies, with no spreads and no gains.
fn level_market() -> List<Quote> {
  var quotes = List<Quote>()
  for a in u8(0)..26 {
    for b in 0..a {
      rate = 3.pow(Int(a - b))
      quotes.push(quoted("XX{Char(65 + a)}/XX{Char(65 + b)} {rate} {rate}"))
    }
  }

  quotes
}

fn flagged_count(quotes: [Quote], basis_points: Str) -> Size {
  loops = find_loops(quotes, Tolerance { basis_points: number(basis_points) })
  Set.of(loops.flat_map(found => found.legs.map(leg => leg.quote))).size
}

// These three would never finish if the search tried every loop.
test "a large market with no spreads and no gains passes a tolerance of zero" {
  expect flagged_count(level_market(), "0") == 0
}

test "a bad quote convicts a whole large market, if it gains enough alone" {
  expect flagged_count(level_market() + [quoted("XXB/XXA 3.1 3.1")], "10") == 326
}

test "two quotes that only gain enough together convict no others" {
  crossed = [quoted("XXB/XXA 3.002 3.002"), quoted("XXB/XXA 2.998 2.998")]
  expect flagged_count(level_market() + crossed, "10") == 2
}

// A plain model, which tries every loop in whole numbers. Prices are in hundredths.
type Node = u8 where it < 6
type Hundredths = u8 where 97 <= it <= 103
type Width = u8 where it <= 3
type Percent = u8 where it <= 8
data Drawn { base: Node, counter: Node, bid: Hundredths, width: Width }
data Walk { nodes: List<u8>, used: List<Size> = [], top: Int = 1, bottom: Int = 1 }

fn convict(market: [Drawn], walk: Walk, percent: Int, edit guilty: [Bool]) {
  here = walk.nodes[walk.nodes.size - 1]
  for at, drawn in market {
    if drawn.base != here and drawn.counter != here { continue }
    (next, top, bottom) = if drawn.base == here {
      (drawn.counter, walk.top * Int(drawn.bid), walk.bottom * 100)
    } else {
      (drawn.base, walk.top * 100, walk.bottom * Int(drawn.bid + drawn.width))
    }

    used = walk.used + [at]
    if next == walk.nodes[0] and top * 100 > bottom * (100 + percent) {
      for index in used { guilty[index] = true }
    } else if not walk.nodes.has(next) {
      convict(market, Walk { nodes: walk.nodes + [next], used, top, bottom }, percent, edit guilty)
    }
  }
}

fn hundredths(n: u8) -> Text { "{n / 100}.{Int(n % 100).zero_pad(2)}" }

fn expect_agreement(all: [Drawn], percent: Int) {
  market = all.filter(drawn => drawn.base != drawn.counter)
  var guilty = List.filled(market.size, false)
  for start in u8(0)..6 {
    convict(market, Walk { nodes: [start] }, percent, edit guilty)
  }

  quotes = List.filled_by(market.size, at => {
    Drawn { base, counter, bid, width } = market[at]
    name = "XX{Char(65 + base)}/XX{Char(65 + counter)}"
    quoted("{name} {hundredths(bid)} {hundredths(bid + width)}", dealer: "{at}")
  })

  tolerance = Tolerance { basis_points: number("{percent * 100}") }
  expect_convicted(quotes, find_loops(quotes, tolerance), guilty)

  // Small markets are settled before the search changes its target, so try each one alone.
  for target in Target.all {
    var findings = Findings {}
    for legs in forest.blocks(quote.legs_of(quotes)) {
      var block = Block(legs, tolerance)
      expect block.settle(block.steps, target, 1_000_000, edit findings).is_empty()
    }

    expect_convicted(quotes, findings.loops, guilty)
  }
}

fn expect_convicted(quotes: [Quote], loops: [Loop], guilty: [Bool]) {
  expect quotes.map(q => loops.any(found => found.legs.any(leg => leg.quote.dealer == q.dealer)))
    == guilty

  for found in loops {
    starts = found.legs.map(leg => leg.from())
    expect found.legs.map(leg => leg.to()) == starts[1..] + starts[..1]
    expect Set.of(starts).size == starts.size
  }
}

test "the flagged quotes are those that the model finds" (market: [Drawn; 12], percent: Percent) {
  expect_agreement(market, percent)
}

// Generated values lean toward the ends of their ranges, so these are drawn evenly.
test "on evenly drawn markets, the flagged quotes are those that the model finds" {
  var rng = random.new(7)
  for _ in 0..1500 {
    market = List.filled_by(4 + rng.below(14), _ => Drawn {
      base: u8(rng.below(6)),
      counter: u8(rng.below(6)),
      bid: u8(97 + rng.below(7)),
      width: u8(rng.below(4)),
    })

    expect_agreement(market, rng.below(9))
  }
}
