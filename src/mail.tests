import ./sample_mail { ann, attached, base64_part, desk, enclosed, message, row, table_text }

// The quotes that were read, and then what was skipped.
pub fn outcome(text: Str) -> List<Text> {
  var inbox = Inbox()
  inbox.add_message(text)
  inbox.book.quotes().map(quote => "{quote.dealer} {quote.pair} {quote.bid}") + inbox.skipped
}

test "a forwarded sheet belongs to the dealer who first sent it" {
  inner = message(ann, [attached(row)])
  part = each(enclosed(inner), base64_part("application/octet-stream; name=fwd.eml", inner))

  expect outcome(message(desk, [part])) == ["ann@bank.example EUR/USD 1.08"]
}

test "what can't be read is reported, and the rest is used" {
  parts = [
    "Content-Type: text/csv; name=a.csv\nContent-Transfer-Encoding: base64\n\ncGF*pc",
    base64_part("text/csv; name=b.csv", "name,phone\n"),
    base64_part("application/zip; name=c.xlsx", "PK"),
    attached("{row.replace("2027", "2072")}\n{row}"),
  ]

  place = "message 1 from ann@bank.example"
  expect outcome(message(ann, parts)) == [
    "ann@bank.example EUR/USD 1.08",
    "{place}, a.csv: a part's Base64, quoted-printable or uuencode is damaged",
    "{place}, b.csv: its first row needs one column named pair",
    "{place}, c.xlsx: a workbook can't be read, so ask for it as CSV",
    "{place}, rates.csv, line 2: the time is more than 15 minutes after the mail was sent",
  ]
}

test "a sheet needs one sender" {
  from = each("", "a@x.example, b@x.example", "a@x.example\nFrom: b@x.example", "Ann <ann@x")
  expect outcome(message(from, [attached(row)]))
    == ["message 1, rates.csv: the message doesn't have one From address"]
}

test "forwarding without end is reported" {
  nested = "Content-Type: application/octet-stream; name=a.eml\n\n".repeat(200)
  [reported] = outcome(nested) else panic("there's one report")
  expect reported.ends_with("a.eml: {mime.RecoverableError.too_deep}")
}

test "damage never crashes the reader" (position: u16, new_byte: u8?) {
  var bytes = copy message(ann, [attached(row), base64_part("text/csv", table_text)]).bytes
  at = Int(position) % bytes.size
  if new_byte is some(byte) { bytes[at] = byte } else { bytes.truncate(at) }
  var inbox = Inbox()
  inbox.add_message(bytes)
  expect inbox.book.quotes().size <= 2
}

test "an empty address isn't a sender" {
  expect outcome(message("Alder Bank <>", [attached(row)]))
    == ["message 1, rates.csv: the message doesn't have one From address"]
}
