import codec
import extra/mbox
import ./sample_mail {
  Way, Ways, ann, attached, base64_part, date_at, desk, enclosed, mailbox, message, one_part,
  rate_last, row, sent_on, table_text,
}

// The quotes that were read, and then what was skipped.
pub fn outcome(text: Str) -> List<Text> {
  var inbox = Inbox()
  inbox.add_message(text)
  inbox.book.quotes().map(quote => "{quote.dealer} {quote.pair} {quote.bid}") + inbox.skipped
}

test "a forwarded sheet belongs to the dealer who first sent it" {
  inner = message(ann, [attached(row)])
  part = each(enclosed(inner), base64_part("application/octet-stream; name=fwd.eml", inner))

  expect outcome(message(desk, [part])) == ["ann@bank.example EUR/USD 1.08"]
}

test "a message that was cut off isn't used, since its last rate may be too" {
  whole = message(ann, [
    "Content-Type: text/csv\n\ntime,pair,bid,ask\n2027-01-07T09:00:00Z,EUR/USD,1,1.0852",
  ])
  cut = whole.cut_text("852").0
  reason = "{mime.RecoverableError.missing_final_boundary}"
  expect outcome(cut) == ["message 1 from ann@bank.example: {reason}"]
  expect outcome(message(desk, [enclosed(cut)]))
    == ["message 1 from {desk}, attachment from ann@bank.example: {reason}"]
}

test "a message of one part that stops in the middle of a line isn't used" {
  expect outcome("From: {ann}\n{attached(row)}")
    == ["message 1 from ann@bank.example: the mailbox ends in the middle of a line"]
}

test "a rate isn't used if the mail stops in it, at the end of an encoded line" {
  cut = rate_last.trim_suffix("52")
  part = each(
    base64_part("text/csv", cut),
    "Content-Type: text/csv\nContent-Transfer-Encoding: quoted-printable\n\n{cut}=",
    enclosed("From: {ann}\n{base64_part("text/csv", cut)}"),
  )

  mail = "From: {ann}\n{part}\n"
  [reported] = outcome(each(mail, message(desk, [enclosed(mail)])))
    else panic("there's one report, and no quote")
  expect reported.ends_with("line 2: {sheet.RowProblem.unfinished.message}")
}

test "a last row is used if a line end, a boundary or its time shows that it's whole" {
  text = each(
    "From: {ann}\n{base64_part("text/csv", "{rate_last}\n")}\n",
    message(ann, [base64_part("text/csv", rate_last)]),
    message(desk, [enclosed(message(ann, [base64_part("text/csv", rate_last)]))]),
    "From: {ann}\n{base64_part("text/csv", table_text.replace("1.08", "1.07").trim())}\n",
  )

  expect outcome(text) == ["ann@bank.example EUR/USD 1.07"]
}

test "wherever a message is cut, it gives no quote that wasn't sent" {
  rows = "{rate_last}\n2027-01-07T09:00:00Z,GBP/USD,1.2,1.27035\n"
  wrapped = codec.base64(rows).bytes.chunks(4).map(line => "{line.utf8_lossy()}\n").join("")
  encoded = "Content-Type: text/csv\nContent-Transfer-Encoding: base64\n\n{wrapped}"
  text = each(
    "From: {ann}\nContent-Type: text/csv\n\n{rows}",
    "From: {ann}\n{encoded}",
    message(ann, [encoded]),
  )
  for size in 0..=text.size {
    var inbox = Inbox()
    inbox.add_message(text[..size])
    asks = inbox.book.quotes().map(quote => quote.ask.text())
    expect asks.all(ask => ask == "1.0852" or ask == "1.27035")
      and (size < text.size or asks.size == 2)
  }
}

test "what can't be read is reported, and the rest is used" {
  parts = [
    "Content-Type: text/csv; name=a.csv\nContent-Transfer-Encoding: base64\n\ncGF*pc",
    base64_part("text/csv; name=b.csv", "name,phone\n"),
    base64_part("application/zip; name=c.xlsx", "PK"),
    attached("{row.replace("2027", "2072")}\n{row}"),
  ]

  place = "message 1 from ann@bank.example"
  expect outcome(message(ann, parts)) == [
    "ann@bank.example EUR/USD 1.08",
    "{place}, a.csv: a part's Base64, quoted-printable or uuencode is damaged",
    "{place}, b.csv: its first row needs one column named pair",
    "{place}, c.xlsx: a workbook can't be read, so ask for it as CSV",
    "{place}, rates.csv, line 2: the time is more than 15 minutes after the mail was sent",
  ]
}

test "a sheet needs one sender" {
  from = each("", "a@x.example, b@x.example", "a@x.example\nFrom: b@x.example", "Ann <ann@x")
  expect outcome(message(from, [attached(row)]))
    == ["message 1, rates.csv: the message doesn't have one From address"]
}

test "forwarding without end is reported" {
  nested = "Content-Type: application/octet-stream; name=a.eml\n\n".repeat(200)
  [reported] = outcome(nested) else panic("there's one report")
  expect reported.ends_with("a.eml: {mime.RecoverableError.too_deep}")
}

test "damage never crashes the reader" (position: u16, new_byte: u8?) {
  var bytes = copy message(ann, [attached(row), base64_part("text/csv", table_text)]).bytes
  at = Int(position) % bytes.size
  if new_byte is some(byte) { bytes[at] = byte } else { bytes.truncate(at) }
  var inbox = Inbox()
  inbox.add_message(bytes)
  expect inbox.book.quotes().size <= 2
}

test "wherever a mailbox is cut in its last message, that's reported or nothing is lost" {
  later = message(ann, [attached("EUR/USD,1.2,1.3,2027-01-07T11:00:00Z")])
  ending = each("\n", "\r\n")
  first = mailbox([message(ann, [attached(row)])]).replace("\n", ending)
  last = each(later, "From: {desk}\n{enclosed(later)}")
  text = first + mailbox([last]).replace("\n", ending)

  for size in first.size + 1..=text.size {
    var inbox = Inbox()
    for mail in mbox.parse(text[..size]) { inbox.add_message(mail.bytes) }
    bids = inbox.book.quotes().map(quote => quote.bid.text())
    expect bids == ["1.2"] or (bids == ["1.08"] and not inbox.skipped.is_empty())
    if size == text.size { expect inbox.skipped.is_empty() }
  }
}

test "a time isn't used if the mail stops in its offset" {
  cut = base64_part("text/csv", "pair,bid,ask,time\nEUR/USD,1.08,1.09,2027-01-07T14:30:00+05")
  [reported] = outcome("From: {ann}\n{cut}\n") else panic("there's one report, and no quote")
  expect reported.ends_with("line 2: {sheet.RowProblem.unfinished.message}")
}

test "an empty address isn't a sender" {
  expect outcome(message("Alder Bank <>", [attached(row)]))
    == ["message 1, rates.csv: the message doesn't have one From address"]
}

test "wherever an attached sheet is cut, its whole rows count and a part of one is reported" (
  ways: Ways,
  last_way: Way,
) {
  set_time_limit(120s)
  header = "time,pair,bid,ask\n"
  rows = ["EUR/USD,1.0850,1.0852", "GBP/USD,1.2700,1.2703"]
  sent = ["ann@bank.example EUR/USD 1.0850", "ann@bank.example GBP/USD 1.2700"]
  body = rows.map(prices => "2027-01-07T09:00:00Z,{prices}\n").join("")

  for size in 0..=body.size {
    left = body[..size]
    whole_rows = left.count("\n")
    cut = one_part(ann, date_at("12:00"), header + left)
    read = outcome(sent_on(cut, ways + [last_way]))
    expect read.first_items(whole_rows).join("\n") == sent[..whole_rows].join("\n")
    if left.is_empty() or left.ends_with("\n") {
      expect read.size == whole_rows
    } else {
      expect read.size == whole_rows + 1
      expect read[whole_rows].contains("from ann@bank.example, attachment, line {whole_rows + 2}: ")
    }
  }
}

test "an attached message that's cut before its rows, or before its last boundary, is reported" (
  ways: Ways,
  last_way: Way,
) {
  set_time_limit(120s)

  // Each is the most that can be left of a message, if it's still to show that it was cut.
  longest = each(
    one_part(ann, date_at("12:00"), "pair,bid,ask,tim"),
    message(ann, [attached(row)]).trim_suffix("-\n"),
  )

  for size in 0..=longest.size {
    [only] = outcome(sent_on(longest[..size], ways + [last_way])) else panic("there's one report")
    expect only.starts_with("message 1 from {desk}")
  }
}

test "an attached message that lacks only its last line end is read if it ends in a time or a note" (
  ways: Ways,
  last_way: Way,
) {
  text = each("pair,bid,ask,time\n{row}", "pair,bid,ask,time,note\n{row},firm")
  expect outcome(sent_on(one_part(ann, date_at("12:00"), text), ways + [last_way]))
    == ["ann@bank.example EUR/USD 1.08"]
}
