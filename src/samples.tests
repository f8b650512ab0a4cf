// Short ways to write the values that tests need.
import codec
import ./exclusion { Exclusion }
import ./fixed { Fixed }
import ./quote { Leg, Pair, Quote }

pub fn number(text: Str) -> Fixed { Fixed.read(text) else panic("that's a number") }

pub fn pair(text: Str) -> Pair { Pair.read(text) else panic("that's a pair") }

pub fn exclusion(text: Str) -> Exclusion {
  Exclusion.read(text) else panic("that's a dealer, with or without a pair")
}

// Reads a quote such as "EUR/USD 1.08 1.09", which was made at this minute of the day.
pub fn quoted(text: Str, minute: u16 = 0, dealer: Str = "ann") -> Quote {
  [name, bid, ask] = text.words().list() else panic("a quote has three words")
  Quote(
    dealer,
    pair(name),
    number(bid),
    number(ask),
    Moment.from_seconds(Int(minute) * 60),
  ) catch _ {
    panic("those prices are valid")
  }
}

// A message with a short text and these parts, each of which is a header, a blank line and a body.
pub fn message(from: Str, parts: [Text], date: Str = "Thu, 7 Jan 2027 12:00:00 +0000") -> Text {
  boundary = "part-of-{from.size}-{parts.sum(part => part.size)}"
  var text = "From: {from}\nDate: {date}\n"
  text += "Content-Type: multipart/mixed; boundary={boundary}\n\n--{boundary}\n\nGood morning.\n"
  for part in parts { text += "--{boundary}\n{part}\n" }
  text + "--{boundary}--\n"
}

// A part that holds a sheet with these rows.
pub fn attached(rows: Str, header: Str = "pair,bid,ask,time") -> Text {
  "Content-Type: text/csv; name=rates.csv\n\n{header}\n{rows}"
}

pub fn base64_part(content_type: Str, bytes: [u8]) -> Text {
  "Content-Type: {content_type}\nContent-Transfer-Encoding: base64\n\n{codec.base64(bytes)}"
}

// A message that's nothing but this sheet.
pub fn one_part(from: Str, date: Str, sheet: Str) -> Text {
  "From: {from}\nDate: {date}\nContent-Type: text/csv; charset=utf-8\n\n{sheet}"
}

// A part that holds this message.
pub fn enclosed(mail: Str) -> Text { "Content-Type: message/rfc822\n\n{mail}" }

// The legs that such a quote gives: from its base, and back to it.
pub fn forward(text: Str) -> Leg { Leg { quote: Frozen.of(quoted(text)), is_inverted: false } }

pub fn inverted(text: Str) -> Leg { Leg { ..forward(text), is_inverted: true } }
