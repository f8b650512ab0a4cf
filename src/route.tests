import ./quote { Quote, legs_of }
import ./samples { pair, quoted }

// The dealers along the chosen path.
fn chosen(quotes: [Quote], name: Str) -> Text? {
  path = try freshest_path(legs_of(quotes), pair(name))
  path.map(leg => leg.quote.dealer).join(" ")
}

test "the oldest quote decides, and not the newest or the average" {
  quotes = [
    quoted("EUR/USD 1 1", 900, "a"),
    quoted("USD/JPY 1 1", 10, "b"),
    quoted("EUR/GBP 1 1", 11, "c"),
    quoted("JPY/GBP 1 1", 11, "d"),
  ]

  expect chosen(quotes, "EUR/JPY") == "c d"
  expect chosen(quotes, "JPY/EUR") == "d c"
}

test "a fresher path beats a direct quote, and an equally fresh one doesn't" {
  around = [quoted("EUR/USD 1 1", 5, "a"), quoted("USD/JPY 1 1", 9, "b")]
  expect chosen(around + [quoted("EUR/JPY 1 2", 4, "direct")], "EUR/JPY") == "a b"
  expect chosen(around + [quoted("EUR/JPY 1 2", 5, "direct")], "EUR/JPY") == "direct"
}

test "a tie in age and legs goes to the narrower spread" {
  quotes = [
    quoted("EUR/USD 1.00 1.03", 9, "wide"),
    quoted("EUR/USD 1.01 1.02", 7, "narrow"),
    quoted("USD/JPY 150 151", 5, "old"),
  ]

  expect chosen(each(quotes, quotes.reversed()), "EUR/JPY") == "narrow old"
}

test "currencies that no quotes link have no path" {
  expect chosen([], "EUR/JPY") is none
  expect chosen([quoted("EUR/USD 1 1"), quoted("GBP/JPY 1 1")], "EUR/JPY") is none
}

type Code = eur | usd | jpy | gbp | chf
type Small = u8 where 1 <= it <= 3
data Drawn { base: Code, counter: Code, minute: Small, ask: Small }

// Paths are better with a later oldest quote, then fewer legs, then a smaller ask over a bid of 1.
fn rank(path: [Leg]) -> (Int, Int, Int) {
  var oldest = Int.max_value(), width = 1
  for leg in path {
    oldest = min(oldest, leg.quote.time.seconds())
    width *= leg.quote.ask.text().to_int() else panic("the asks are whole")
  }

  (-oldest, path.size, width)
}

fn every_path(legs: [Leg], visited: List<Text>, goal: Str) -> List<List<Leg>> {
  here = visited[visited.size - 1]
  if here == goal { return [[]] }

  var paths = List<List<Leg>>()
  for leg in legs {
    if leg.from() != here or visited.has(leg.to()) { continue }
    for rest in every_path(legs, visited + [leg.to()], goal) { paths.push([leg] + rest) }
  }

  paths
}

test "the chosen path ranks first among all paths" (drawn: [Drawn; 9]) {
  legs = legs_of(
    drawn
      .filter(d => d.base != d.counter)
      .map(d => quoted("{d.base.name}/{d.counter.name} 1 {d.ask}", d.minute))
  )
  expect freshest_path(legs, pair("EUR/JPY")).map(path => rank(path))
    == every_path(legs, ["EUR"], "JPY").map(path => rank(path)).min()
}
