// Short ways to write mail: a mailbox holds messages, and a message holds parts.
import codec

pub const alder = "fx@alder.example"
pub const birch = "rates@birch.example"
pub const cedar = "desk@cedar.example"
pub const desk = "desk@us.example"  // a colleague, who sends the dealers' mail on
pub const ann = "Ann <Ann@Bank.example>"
pub const bob = "bob@bank.example"

// A row that any test may use, and a whole sheet with just that row.
pub const row = "EUR/USD,1.08,1.09,2027-01-07T09:00:00Z"
pub const table_text = "pair,bid,ask,time\r\n{row}\r\n"

// A sheet that ends in a rate, with no line end to show that the rate is whole.
pub const rate_last = "time,pair,bid,ask\n2027-01-07T09:00:00Z,EUR/USD,1.07,1.0852"

// Rows of the dealers' afternoon sheets.
pub const alder_euro = "EUR/USD,1.0950,1.0952,2027-01-07T15:00:00Z"
pub const birch_yen = "USD/JPY,150.00,150.05,2027-01-07T15:02:00Z"

pub fn mailbox(messages: [Text]) -> Text {
  messages.map(mail => "From x Thu Jan  7 18:00:00 2027\n{mail}\n").join("")
}

// The Date of mail that was sent at this time on 7 January.
pub fn date_at(time: Str, zone: Str = "+0000") -> Text { "Thu, 7 Jan 2027 {time} {zone}" }

// A message with a short text and these parts, each of which is a header, a blank line and a body.
pub fn message(from: Str, parts: [Text], date: Str = "Thu, 7 Jan 2027 12:00:00 +0000") -> Text {
  boundary = "part-of-{from.size}-{parts.sum(part => part.size)}"
  var text = "From: {from}\nDate: {date}\n"
  text += "Content-Type: multipart/mixed; boundary={boundary}\n\n--{boundary}\n\nGood morning.\n"
  for part in parts { text += "--{boundary}\n{part}\n" }
  text + "--{boundary}--\n"
}

// A message with one sheet, which was sent at this time on 7 January. A row is written as in
// "EUR/USD,1.0850,1.0852,09:00:00", and is of that day too. Both times are in UTC.
pub fn rates_from(dealer: Str, time: Str, rows: [Str]) -> Text {
  lines = rows.map(short => {
    (prices, stamp) = short.cut_last(',')
    "{prices},2027-01-07T{stamp else panic("a row ends in its time")}Z"
  })

  message(dealer, [attached(lines.join("\n"))], date: date_at(time))
}

// An earlier quote for EUR/USD, which stands unless Alder's afternoon sheet is read.
pub fn alder_morning() -> Text {
  one_part(
    alder,
    date_at("09:05"),
    "pair,bid,ask,time\nEUR/USD,1.0850,1.0852,2027-01-07T09:00:00Z\n",
  )
}

// A message that's nothing but this sheet.
pub fn one_part(from: Str, date: Str, sheet: Str) -> Text {
  "From: {from}\nDate: {date}\nContent-Type: text/csv; charset=utf-8\n\n{sheet}"
}

// The message with this in place of the boundary that it was written with.
pub fn with_boundary(mail: Str, boundary: Str) -> Text {
  after = mail.cut_text("boundary=").1 else panic("it has several parts")
  mail.replace("{after.cut('\n').0}", boundary)
}

// A part that holds a sheet with these rows.
pub fn attached(rows: Str, header: Str = "pair,bid,ask,time") -> Text {
  "Content-Type: text/csv; name=rates.csv\n\n{header}\n{rows}"
}

pub fn base64_part(content_type: Str, bytes: [u8]) -> Text {
  "Content-Type: {content_type}\nContent-Transfer-Encoding: base64\n\n{codec.base64(bytes)}"
}

// A part that holds this message.
pub fn enclosed(mail: Str) -> Text { "Content-Type: message/rfc822\n\n{mail}" }

// The ways in which one message is attached to another.
pub type Way = plain | global | file | base64 | quoted_printable | digest | only_part
pub type Ways = List<Way> where it.size <= 3

pub fn Way.part_with(self, mail: Str) -> Text {
  boundary = "digest-{mail.size}"
  match self {
    :plain => enclosed(mail)
    :global => "Content-Type: message/global\nContent-Transfer-Encoding: 8bit\n\n{mail}"
    :file => "Content-Type: text/plain; name=fwd.eml\n\n{mail}"
    :base64 => base64_part("application/octet-stream; name=fwd.eml", mail)
    :quoted_printable => "Content-Transfer-Encoding: quoted-printable\n"
      + enclosed(mail.replace("=", "=3D").replace(" ", "=20").replace("-", "=2D"))
    :digest => "Content-Type: multipart/digest; boundary={boundary}\n\n"
      + "--{boundary}\n\n{mail}\n--{boundary}--"
    :only_part => enclosed("From: {desk}\n{enclosed(mail)}")
  }
}

// The message, once it has been sent on in each of these ways in turn.
pub fn sent_on(mail: Str, ways: [Way]) -> Text {
  var text: Text = mail
  for way in ways { text = message(desk, [way.part_with(text)]) }
  text
}
