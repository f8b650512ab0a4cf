import ./quote { legs_of }
import ./samples { quoted }

fn split(pairs: Str) -> List<Text> {
  legs = legs_of(pairs.words().map(name => quoted("{name} 1 1")))
  blocks(legs).map(block => {
    block.filter(leg => leg.is_inverted).map(leg => leg.quote.pair.text()).join(" ")
  })
}

test "quotes that only hang off a hub are blocks of their own" {
  expect split("").is_empty()
  expect split("USD/JPY USD/TRY JPY/USD EUR/GBP") == ["USD/JPY JPY/USD", "USD/TRY", "EUR/GBP"]
}

test "rings that share one currency are apart" {
  expect split("EUR/USD USD/JPY JPY/EUR USD/CAD CAD/MXN MXN/BRL BRL/USD")
    == ["EUR/USD USD/JPY JPY/EUR", "USD/CAD CAD/MXN MXN/BRL BRL/USD"]
}

test "the check refuses blocks that a loop crosses" {
  [a, b, c] = ["EUR/USD", "USD/JPY", "JPY/EUR"].map(name => legs_of([quoted("{name} 1 1")]))
    else panic("there are three")
  expect no_loop_crosses([a, b]) and no_loop_crosses([a + b + c])
  expect not no_loop_crosses([a, b, c]) and not no_loop_crosses([a + b, c])
}

type Code = u8 where it < 12

test "the blocks of any quotes pass the check" (ends: List<(Code, Code)>) {
  names = ends.filter(((a, b)) => a != b).map(((a, b)) => "XX{Char(65 + a)}/XX{Char(65 + b)}")
  expect split(names.join(" ")).flat_map(block => block.words().map(name => "{name}")).sorted()
    == names.sorted()
}

test "rings that share two currencies are one block" {
  pairs = "USD/JPY EUR/JPY USD/TRY EUR/TRY USD/ZAR EUR/ZAR"
  expect split(pairs) == [pairs]
}
