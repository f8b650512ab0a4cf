// Whose each sheet is, and that the rest of the mail is read whatever is skipped.
import server/scenarios { CommandResult, run_command }
import ./main { warning, with_tool }
import ./sample_mail {
  alder, ann, attached, base64_part, desk, enclosed, mailbox, message, rates_from, row, table_text,
}

// The quotes that were read, and then what was skipped.
pub fn outcome(text: Str) -> List<Text> {
  var inbox = Inbox()
  inbox.add_message(text)
  inbox.book.quotes().map(quote => "{quote.dealer} {quote.pair} {quote.bid}") + inbox.skipped
}

test "a forwarded sheet belongs to the dealer who first sent it" {
  inner = message(ann, [attached(row)])
  part = each(enclosed(inner), base64_part("application/octet-stream; name=fwd.eml", inner))

  expect outcome(message(desk, [part])) == ["ann@bank.example EUR/USD 1.08"]
}

test "a sheet needs one sender" {
  from = each("", "a@x.example, b@x.example", "a@x.example\nFrom: b@x.example", "Ann <ann@x")
  expect outcome(message(from, [attached(row)]))
    == ["message 1, rates.csv: the message doesn't have one From address"]
}

test "an empty address isn't a sender" {
  expect outcome(message("Alder Bank <>", [attached(row)]))
    == ["message 1, rates.csv: the message doesn't have one From address"]
}

test "what can't be read is reported, and the rest is used" {
  parts = [
    "Content-Type: text/csv; name=a.csv\nContent-Transfer-Encoding: base64\n\ncGF*pc",
    base64_part("text/csv; name=b.csv", "name,phone\n"),
    base64_part("application/zip; name=c.xlsx", "PK"),
    attached("{row.replace("2027", "2072")}\n{row}"),
  ]

  place = "message 1 from ann@bank.example"
  expect outcome(message(ann, parts)) == [
    "ann@bank.example EUR/USD 1.08",
    "{place}, a.csv: a part's Base64, quoted-printable or uuencode is damaged",
    "{place}, b.csv: its first row needs one column named pair",
    "{place}, c.xlsx: a workbook can't be read, so ask for it as CSV",
    "{place}, rates.csv, line 2: the time is more than 15 minutes after the mail was sent",
  ]
}

test "a bad row in the morning doesn't stop the afternoon's mail from being read" with scenarios {
  input = mailbox([
    rates_from(alder, "09:05", [
      "USD/JPY,149.51,149.54,09:00:00", "GBP/USD,1.2703,1.2700,09:00:00",
    ]),
    rates_from(alder, "15:05", ["USD/JPY,150.51,150.54,15:00:00"]),
  ])

  with_tool(() => {
    expect run_command("- USD/JPY --places 4", input: input) == CommandResult {
      exit_code: 3,
      stdout: "USD/JPY bid 150.5100 ask 150.5400 oldest 2027-01-07T15:00:00Z\n"
        + "  USD > JPY  USD/JPY 150.51 150.54  2027-01-07T15:00:00Z  fx@alder.example\n",
      stderr: warning(1, alder, "rates.csv, line 3", "the bid is above the ask"),
    }
  })
}

// The makings of a day that mixes sound mail with each kind that's skipped.
type Day = List<Mail> where it.size <= 4
type Mail = whole(Parts) | cut_off
type Parts = List<Part> where it.size <= 4
type Part = sheet(Rows) | two_tenors | archive | workbook | pdf
type Rows = List<Row> where it.size <= 4
type Row = spot | blank | forward | future

// What should come of a day's mail, which is worked out as the mail is written.
data Expected { pairs: List<Text> = [], skips: List<Text> = [] }

// Each spot row has its own pair, at 1. A bad row quotes the latest of those pairs, at 9 and with a
// later time, so it would replace that quote if it were read.
fn write_sheet(rows: [Row], place: Str, edit expected: Expected) -> Text {
  var lines = List<Text>()
  for at, kind in rows {
    if kind is :spot {
      count = expected.pairs.size
      expected.pairs.push("USD/X{Char(u8(65 + count / 26))}{Char(u8(65 + count % 26))}")
    }

    pair = expected.pairs.last() else "USD/XAA"
    lines.push(match kind {
      :spot => "{pair},SP,1,1,2027-01-07T12:00:00Z"
      :blank => ",,,,"
      :forward => "{pair},3M,9,9,2027-01-07T12:01:00Z"
      :future => "{pair},SP,9,9,2027-01-07T12:15:01Z"
    })

    if kind is :forward | :future { expected.skips.push("{place}, rates.csv, line {at + 2}") }
  }

  attached(lines.join("\n"), header: "pair,tenor,bid,ask,time")
}

fn write_part(part: Part, place: Str, edit expected: Expected) -> Text {
  (name, contents) = match part {
    :sheet(rows) => return write_sheet(rows, place, edit expected)
    :pdf => return base64_part("application/pdf; name=outlook.pdf", "%PDF")
    :two_tenors => ("rates.csv", "pair,tenor,tenor,bid,ask,time\n")
    :archive => ("rates.zip", "PK")
    :workbook => ("rates.xlsx", "PK")
  }

  expected.skips.push("{place}, {name}")
  base64_part("application/octet-stream; name={name}", contents)
}

fn write_day(day: Day, edit expected: Expected) -> Text {
  var messages = List<Text>()
  for at, mail in day {
    place = "message {at + 1} from {alder}"
    match mail {
      :whole(parts) => {
        messages.push(message(alder, parts.map(part => write_part(part, place, edit expected))))
      }
      :cut_off => {
        messages.push(message(alder, []).replace("--\n", "\n"))
        expected.skips.push(place)
      }
    }
  }

  mailbox(messages)
}

test "whatever is skipped, the rest is read, and each skip is told once" (day: Day) with scenarios {
  var expected = Expected {}
  input = write_day(day, edit expected)
  with_tool(() => {
    // The command needs a pair, even on a day with no quotes.
    ran = run_command("- EUR/CHF {expected.pairs.join(" ")}".trim(), input: input)
    rates = expected.pairs.map(pair => {
      "{pair} bid 1.0000000000 ask 1.0000000000 oldest 2027-01-07T12:00:00Z\n"
        + "  USD > {pair[4..]}  {pair} 1 1  2027-01-07T12:00:00Z  fx@alder.example\n"
    })

    expect ran.stdout == "EUR/CHF no rate: no quotes link these currencies\n" + rates.join("")
    expect ran.stderr.lines().map(line => copy line.trim_prefix("crossrate: skipped ").cut(':').0)
      == expected.skips
  })
}

test "forwarding without end is reported" {
  nested = "Content-Type: application/octet-stream; name=a.eml\n\n".repeat(200)
  [reported] = outcome(nested) else panic("there's one report")
  expect reported.ends_with("a.eml: {mime.RecoverableError.too_deep}")
}

test "damage never crashes the reader" (position: u16, new_byte: u8?) {
  var bytes = copy message(ann, [attached(row), base64_part("text/csv", table_text)]).bytes
  at = Int(position) % bytes.size
  if new_byte is some(byte) { bytes[at] = byte } else { bytes.truncate(at) }
  var inbox = Inbox()
  inbox.add_message(bytes)
  expect inbox.book.quotes().size <= 2
}
