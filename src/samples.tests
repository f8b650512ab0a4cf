// Short ways to write the values that tests need. Mail is written by sample_mail.tests.
import ./exclusion { Exclusion }
import ./fixed { Fixed }
import ./quote { Leg, Pair, Quote }

pub fn number(text: Str) -> Fixed { Fixed.read(text) else panic("that's a number") }

pub fn pair(text: Str) -> Pair { Pair.read(text) else panic("that's a pair") }

pub fn exclusion(text: Str) -> Exclusion {
  Exclusion.read(text) else panic("that's a dealer, with or without a pair")
}

// Reads a quote such as "EUR/USD 1.08 1.09", which was made at this minute of the day.
pub fn quoted(text: Str, minute: u16 = 0, dealer: Str = "ann") -> Quote {
  [name, bid, ask] = text.words().list() else panic("a quote has three words")
  Quote(
    dealer,
    pair(name),
    number(bid),
    number(ask),
    Moment.from_seconds(Int(minute) * 60),
  ) catch _ {
    panic("those prices are valid")
  }
}

// The legs that such a quote gives: from its base, and back to it.
pub fn forward(text: Str) -> Leg { Leg { quote: Frozen.of(quoted(text)), is_inverted: false } }

pub fn inverted(text: Str) -> Leg { Leg { ..forward(text), is_inverted: true } }
