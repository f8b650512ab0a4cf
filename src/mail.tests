import codec
import extra/mbox
import ./sample_mail {
  ann, attached, base64_part, date_at, desk, enclosed, mailbox, message, one_part, row, table_text,
  with_boundary,
}

// The quotes that were read, and then what was skipped.
pub fn outcome(text: Str) -> List<Text> {
  var inbox = Inbox()
  inbox.add_message(text)
  inbox.book.quotes().map(quote => "{quote.dealer} {quote.pair} {quote.bid}") + inbox.skipped
}

test "a forwarded sheet belongs to the dealer who first sent it" {
  inner = message(ann, [attached(row)])
  part = each(enclosed(inner), base64_part("application/octet-stream; name=fwd.eml", inner))

  expect outcome(message(desk, [part])) == ["ann@bank.example EUR/USD 1.08"]
}

test "a message that was cut off isn't used, since its last rate may be too" {
  whole = message(ann, [
    "Content-Type: text/csv\n\ntime,pair,bid,ask\n2027-01-07T09:00:00Z,EUR/USD,1,1.0852",
  ])
  cut = whole.cut_text("852").0
  reason = "{mime.RecoverableError.missing_final_boundary}"
  expect outcome(cut) == ["message 1 from ann@bank.example: {reason}"]
  expect outcome(message(desk, [enclosed(cut)]))
    == ["message 1 from {desk}, attachment from ann@bank.example: {reason}"]
}

test "a message of one part that stops in the middle of a line isn't used" {
  expect outcome("From: {ann}\n{attached(row)}")
    == ["message 1 from ann@bank.example: the mailbox ends in the middle of a line"]
}

const rate_last = "time,pair,bid,ask\n2027-01-07T09:00:00Z,EUR/USD,1.07,1.0852"

test "a rate isn't used if the mail stops in it, at the end of an encoded line" {
  cut = rate_last.trim_suffix("52")
  part = each(
    base64_part("text/csv", cut),
    "Content-Type: text/csv\nContent-Transfer-Encoding: quoted-printable\n\n{cut}=",
    enclosed("From: {ann}\n{base64_part("text/csv", cut)}"),
  )

  mail = "From: {ann}\n{part}\n"
  [reported] = outcome(each(mail, message(desk, [enclosed(mail)])))
    else panic("there's one report, and no quote")
  expect reported.ends_with("line 2: {sheet.RowProblem.unfinished.message}")
}

test "a last row is used if a line end, a boundary or its time shows that it's whole" {
  text = each(
    "From: {ann}\n{base64_part("text/csv", "{rate_last}\n")}\n",
    message(ann, [base64_part("text/csv", rate_last)]),
    message(desk, [enclosed(message(ann, [base64_part("text/csv", rate_last)]))]),
    "From: {ann}\n{base64_part("text/csv", table_text.replace("1.08", "1.07").trim())}\n",
  )

  expect outcome(text) == ["ann@bank.example EUR/USD 1.07"]
}

test "wherever a message is cut, it gives no quote that wasn't sent" {
  rows = "{rate_last}\n2027-01-07T09:00:00Z,GBP/USD,1.2,1.27035\n"
  wrapped = codec.base64(rows).bytes.chunks(4).map(line => "{line.utf8_lossy()}\n").join("")
  encoded = "Content-Type: text/csv\nContent-Transfer-Encoding: base64\n\n{wrapped}"
  text = each(
    "From: {ann}\nContent-Type: text/csv\n\n{rows}",
    "From: {ann}\n{encoded}",
    message(ann, [encoded]),
  )
  for size in 0..=text.size {
    var inbox = Inbox()
    inbox.add_message(text[..size])
    asks = inbox.book.quotes().map(quote => quote.ask.text())
    expect asks.all(ask => ask == "1.0852" or ask == "1.27035")
      and (size < text.size or asks.size == 2)
  }
}

test "what can't be read is reported, and the rest is used" {
  parts = [
    "Content-Type: text/csv; name=a.csv\nContent-Transfer-Encoding: base64\n\ncGF*pc",
    base64_part("text/csv; name=b.csv", "name,phone\n"),
    base64_part("application/zip; name=c.xlsx", "PK"),
    attached("{row.replace("2027", "2072")}\n{row}"),
  ]

  place = "message 1 from ann@bank.example"
  expect outcome(message(ann, parts)) == [
    "ann@bank.example EUR/USD 1.08",
    "{place}, a.csv: a part's Base64, quoted-printable or uuencode is damaged",
    "{place}, b.csv: its first row needs one column named pair",
    "{place}, c.xlsx: a workbook can't be read, so ask for it as CSV",
    "{place}, rates.csv, line 2: the time is more than 15 minutes after the mail was sent",
  ]
}

test "a sheet needs one sender" {
  from = each("", "a@x.example, b@x.example", "a@x.example\nFrom: b@x.example", "Ann <ann@x")
  expect outcome(message(from, [attached(row)]))
    == ["message 1, rates.csv: the message doesn't have one From address"]
}

test "forwarding without end is reported" {
  nested = "Content-Type: application/octet-stream; name=a.eml\n\n".repeat(200)
  [reported] = outcome(nested) else panic("there's one report")
  expect reported.ends_with("a.eml: {mime.RecoverableError.too_deep}")
}

test "damage never crashes the reader" (position: u16, new_byte: u8?) {
  var bytes = copy message(ann, [attached(row), base64_part("text/csv", table_text)]).bytes
  at = Int(position) % bytes.size
  if new_byte is some(byte) { bytes[at] = byte } else { bytes.truncate(at) }
  var inbox = Inbox()
  inbox.add_message(bytes)
  expect inbox.book.quotes().size <= 2
}

test "wherever a mailbox is cut in its last message, that's reported or nothing is lost" {
  later = message(ann, [attached("EUR/USD,1.2,1.3,2027-01-07T11:00:00Z")])
  ending = each("\n", "\r\n")
  first = mailbox([message(ann, [attached(row)])]).replace("\n", ending)
  last = each(later, "From: {desk}\n{enclosed(later)}")
  text = first + mailbox([last]).replace("\n", ending)

  for size in first.size + 1..=text.size {
    var inbox = Inbox()
    for mail in mbox.parse(text[..size]) { inbox.add_message(mail.bytes) }
    bids = inbox.book.quotes().map(quote => quote.bid.text())
    expect bids == ["1.2"] or (bids == ["1.08"] and not inbox.skipped.is_empty())
    if size == text.size { expect inbox.skipped.is_empty() }
  }
}

test "a time isn't used if the mail stops in its offset" {
  cut = base64_part("text/csv", "pair,bid,ask,time\nEUR/USD,1.08,1.09,2027-01-07T14:30:00+05")
  [reported] = outcome("From: {ann}\n{cut}\n") else panic("there's one report, and no quote")
  expect reported.ends_with("line 2: {sheet.RowProblem.unfinished.message}")
}

test "an empty address isn't a sender" {
  expect outcome(message("Alder Bank <>", [attached(row)]))
    == ["message 1, rates.csv: the message doesn't have one From address"]
}

// The ways in which one message is attached to another.
type Way = plain | global | file | base64 | quoted_printable | digest | only_part
type Ways = List<Way> where it.size <= 3

fn Way.part_with(self, mail: Str) -> Text {
  boundary = "digest-{mail.size}"
  match self {
    :plain => enclosed(mail)
    :global => "Content-Type: message/global\nContent-Transfer-Encoding: 8bit\n\n{mail}"
    :file => "Content-Type: text/plain; name=fwd.eml\n\n{mail}"
    :base64 => base64_part("application/octet-stream; name=fwd.eml", mail)
    :quoted_printable => "Content-Transfer-Encoding: quoted-printable\n"
      + enclosed(mail.replace("=", "=3D").replace(" ", "=20").replace("-", "=2D"))
    :digest => "Content-Type: multipart/digest; boundary={boundary}\n\n"
      + "--{boundary}\n\n{mail}\n--{boundary}--"
    :only_part => enclosed("From: {desk}\n{enclosed(mail)}")
  }
}

// The message, once it has been sent on in each of these ways in turn.
fn sent_on(mail: Str, ways: [Way]) -> Text {
  var text: Text = mail
  for way in ways { text = message(desk, [way.part_with(text)]) }
  text
}

test "wherever an attached sheet is cut, its whole rows count and a part of one is reported" (
  ways: Ways,
  last_way: Way,
) {
  set_time_limit(120s)
  header = "time,pair,bid,ask\n"
  rows = ["EUR/USD,1.0850,1.0852", "GBP/USD,1.2700,1.2703"]
  sent = ["ann@bank.example EUR/USD 1.0850", "ann@bank.example GBP/USD 1.2700"]
  body = rows.map(prices => "2027-01-07T09:00:00Z,{prices}\n").join("")

  for size in 0..=body.size {
    left = body[..size]
    whole_rows = left.count("\n")
    cut = one_part(ann, date_at("12:00"), header + left)
    read = outcome(sent_on(cut, ways + [last_way]))
    expect read.first_items(whole_rows).join("\n") == sent[..whole_rows].join("\n")
    if left.is_empty() or left.ends_with("\n") {
      expect read.size == whole_rows
    } else {
      expect read.size == whole_rows + 1
      expect read[whole_rows].contains("from ann@bank.example, attachment, line {whole_rows + 2}: ")
    }
  }
}

test "an attached message that's cut before its rows, or before its last boundary, is reported" (
  ways: Ways,
  last_way: Way,
) {
  set_time_limit(120s)

  // Each is the most that can be left of a message, if it's still to show that it was cut.
  longest = each(
    one_part(ann, date_at("12:00"), "pair,bid,ask,tim"),
    message(ann, [attached(row)]).trim_suffix("-\n"),
  )

  for size in 0..=longest.size {
    [only] = outcome(sent_on(longest[..size], ways + [last_way])) else panic("there's one report")
    expect only.starts_with("message 1 from {desk}")
  }
}

test "an attached message that lacks only its last line end is read if it ends in a time or a note" (
  ways: Ways,
  last_way: Way,
) {
  text = each("pair,bid,ask,time\n{row}", "pair,bid,ask,time,note\n{row},firm")
  expect outcome(sent_on(one_part(ann, date_at("12:00"), text), ways + [last_way]))
    == ["ann@bank.example EUR/USD 1.08"]
}

const bob = "bob@bank.example"

fn sheet_for(currency: Str) -> Text { attached(row.replace("EUR", currency)) }

// Each kind of damage that gets a message skipped whole.
type Damage =
  | stray_line
  | lone_cr
  | no_boundary
  | no_last_boundary
  | early_last_boundary
  | one_piece
  | long_header
  | many_parts
  | deep_parts

// A message from Bob that has these parts, and this damage.
fn Damage.message_with(self, parts: [Text]) -> Text {
  sound = message(bob, parts)
  match self {
    :stray_line => message("{bob}\nSubject: Outlook for\nThursday", parts)
    :lone_cr => message("{bob}\nSubject: a\rb", parts)
    :no_boundary => message(bob, parts + ["Content-Type: multipart/mixed\n\nHello."])
    :no_last_boundary => "{sound.trim_suffix("--\n")}\n"
    :early_last_boundary => sound + (sound.cut_text("\n\n").1 else panic("it has a body"))
    :one_piece => message(bob, parts + ["Content-Type: message/partial; id=a; number=1\n\nHello."])
    :long_header => message(bob, parts + ["Subject: {"a".repeat(1 << 20)}\n\nHello."])
    :many_parts => message(bob, List.filled(10_001, "\nHello.") + parts)
    :deep_parts => {
      var part = "\nHello."
      for n in 0..101 {
        part = "Content-Type: multipart/mixed; boundary=d{n}\n\n--d{n}\n{part}\n--d{n}--"
      }

      message(bob, parts + [part])
    }
  }
}

// A message from Ann with sheets on both sides of this part, which are her own and Cy's.
fn among_sheets(part: Text) -> Text {
  message(ann, [
    sheet_for("AAA"),
    enclosed(message("cy@bank.example", [sheet_for("BBB")])),
    part,
    enclosed(message("cy@bank.example", [sheet_for("CCC")])),
    sheet_for("DDD"),
  ])
}

const quotes_around: List<Text> = [
  "ann@bank.example AAA/USD 1.08",
  "cy@bank.example BBB/USD 1.08",
  "cy@bank.example CCC/USD 1.08",
  "ann@bank.example DDD/USD 1.08",
]

test "each kind of damage skips just the attached message that has it, and names its sender" {
  set_time_limit(120s)
  damaged = each(Damage.all).message_with([sheet_for("EUR")])
  mail = among_sheets(each(Way.all).part_with(damaged))
  read = outcome(each(mail, sent_on(mail, [:plain])))
  expect read.size == 5 and read[..4] == quotes_around
  expect read[4].contains(" from {bob}: ")
}

test "each kind of damage to an outer message skips it whole" {
  inner = each(message(ann, [attached(row)]), Damage.stray_line.message_with([]))
  [only] = outcome(each(Damage.all).message_with([sheet_for("AAA"), enclosed(inner)]))
    else panic("there's one report, and no quote")
  expect only.starts_with("message 1 from {bob}: ")
}

test "a stray line in the header above an attached message is the outer message's" {
  header = "Content-Type: message/rfc822\nContent-Description: Outlook for\nThursday\n"
  expect outcome(among_sheets("{header}\n{message(bob, [attached(row)])}"))
    == ["message 1 from ann@bank.example: {mime.RecoverableError.stray_line}"]
}

test "an attached message whose encoding is damaged is reported as its own sender's" {
  part = Way.base64.part_with(message(bob, [attached(row)]))
  reason = mime.DecodeError.damaged.message
  expect outcome(among_sheets(part.trim_suffix("=").trim_suffix("=") + "*A"))
    == quotes_around + ["message 1 from ann@bank.example, fwd.eml from {bob}: {reason}"]
}

// A piece of an attached message is replaced.
data Edit { start: u16, size: u8, put: Filler }

table Filler | text: Str {
  nothing    | ""
  word       | "word"
  line_end   | "\n"
  cr         | "\r"
  blank_line | "\n\n"
  dashes     | "--"
  multipart  | "\nContent-Type: multipart/mixed\n"
  message    | "\nContent-Type: message/rfc822\n\n"
}

test "no change to an attached message costs a quote from outside it" (
  edits: List<Edit>,
  ways: Ways,
  last_way: Way,
  has_crlf: Bool,
) {
  var inner = message(bob, [attached(row), enclosed(message(bob, [attached(row)]))])
  for change in edits {
    start = Int(change.start) % (inner.size + 1)
    end = min(start + change.size, inner.size)
    inner = "{inner[..start]}{change.put.text}{inner[end..]}"
  }

  mail = among_sheets(last_way.part_with(sent_on(inner, ways)))
  read = outcome(if has_crlf { mail.replace("\n", "\r\n") } else { mail })
  expect quotes_around.all(quote => read.has(quote))
}

const shared_boundary =
  "an attached message has the same boundary, so their parts can't be told apart"

test "a rate that's cut short isn't used if its message has the outer one's boundary" {
  inner = with_boundary(message(ann, ["Content-Type: text/csv\n\n{rate_last}"]), "b")
  outer = with_boundary(message(desk, [enclosed(inner.cut_text("52").0)]), "b")
  expect outcome(outer) == ["message 1 from {desk}: {shared_boundary}"]
}

test "whatever the boundaries, a cut message gives no quote, and costs none unless they're shared" {
  // One boundary may begin another, and a cut can then leave the shorter.
  (outer, middle, inner) = (each("b", "b2"), each("b", "b2", "c"), each("b", "b2", "c", "c2"))
  whole = with_boundary(message(bob, ["Content-Type: text/csv\n\n{rate_last}"]), inner)

  for size in 0..whole.size - "--\n".size {
    is_shared = outer == middle or outer == inner or whole[..size].ends_with("\n--{outer}")
    between = with_boundary(message(desk, [enclosed(whole[..size])]), middle)
    read = outcome(with_boundary(among_sheets(enclosed(between)), outer))
    expect not read.any(line => line.contains("EUR/USD"))
    expect read.any(line => line.starts_with("message 1"))
    if not is_shared { expect quotes_around.all(quote => read.has(quote)) }
  }
}

test "an attached message may have the boundary of a part that doesn't hold it" {
  text = "Content-Type: multipart/alternative; boundary=alt\n\n--alt\n\nHello.\n--alt--"
  expect outcome(message(desk, [text, enclosed(message(ann, [text, attached(row)]))]))
    == ["ann@bank.example EUR/USD 1.08"]
}

test "a shared boundary is found under any label, and is harmless if it's encoded" {
  inner = with_boundary(message(ann, ["Content-Type: text/csv\n\n{rate_last}"]), "b")
  cut = inner.cut_text("52").0
  part = each(
    Way.file.part_with(cut),
    Way.file.part_with("From: {desk}\n{Way.file.part_with(cut)}"),
    "Content-Transfer-Encoding: quoted-printable\n{enclosed(cut.replace("=", "=3D"))}",
  )

  expect outcome(with_boundary(message(desk, [part]), "b"))
    == ["message 1 from {desk}: {shared_boundary}"]

  encoded = each(Way.base64, Way.quoted_printable).part_with(inner)
  expect outcome(with_boundary(message(desk, [encoded]), "b")) == ["ann@bank.example EUR/USD 1.07"]
}
