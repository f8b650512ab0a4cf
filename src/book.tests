import ./samples { quoted }

fn standing(quotes: [Quote], as_of: Moment? = none) -> List<Quote> {
  var book = Book(as_of)
  for quote in quotes { book.add(quote) }
  book.quotes()
}

test "a dealer's later quote replaces their own earlier one, and nobody else's" {
  early = quoted("EUR/USD 1.1 1.2", 1, "ann")
  late = quoted("EUR/USD 1.3 1.4", 2, "ann")
  other = quoted("EUR/USD 1.1 1.2", 1, "bob")
  expect standing(each([early, late, other], [other, late, early])) == [late, other]
}

test "quotes of the same time all stand, but a repeat counts once" {
  first = quoted("EUR/USD 1.1 1.2")
  second = quoted("EUR/USD 1.1 1.3")
  expect standing([second, first, second]) == [first, second]
}

test "a quote after the as-of time neither stands nor replaces, but one at that time does" {
  early = quoted("EUR/USD 1.1 1.2", 1)
  late = quoted("EUR/USD 1.3 1.4", 2)
  quotes = each([early, late], [late, early])
  expect standing(quotes, late.time) == [late]
  expect standing(quotes, late.time - 1us) == [early]
  expect standing(quotes, early.time - 1us) == []
}

type Few = u8 where 1 <= it <= 3
data Drawn { dealer: Few, is_yen: Bool, minute: Few, ask: Few }

test "a quote stands unless a later one replaces it, in any order" (drawn: List<Drawn>) {
  quotes = drawn.map(d => {
    quoted("{if d.is_yen { "JPY" } else { "EUR" }}/USD 1 {d.ask}", d.minute, "{d.dealer}")
  })

  expect Set.of(standing(quotes)) == Set.of(quotes.filter(quote => {
    not quotes.any(q => q.dealer == quote.dealer and q.pair == quote.pair and q.time > quote.time)
  }))

  expect standing(quotes.reversed()) == standing(quotes)
}
