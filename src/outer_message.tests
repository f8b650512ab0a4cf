// Which message is skipped when one of them is malformed.
import server/scenarios { CommandResult, run_command }
import ./mail { outcome }
import ./main { warning, with_tool }
import ./sample_mail {
  Way, Ways, alder, alder_euro, alder_morning, ann, attached, bob, cedar, date_at, desk, enclosed,
  mailbox, message, one_part, row, sent_on,
}

fn sheet_for(currency: Str) -> Text { attached(row.replace("EUR", currency)) }

// A message from Ann with sheets on both sides of this part, which are her own and Cy's.
pub fn among_sheets(part: Text) -> Text {
  message(ann, [
    sheet_for("AAA"),
    enclosed(message("cy@bank.example", [sheet_for("BBB")])),
    part,
    enclosed(message("cy@bank.example", [sheet_for("CCC")])),
    sheet_for("DDD"),
  ])
}

pub const quotes_around: List<Text> = [
  "ann@bank.example AAA/USD 1.08",
  "cy@bank.example BBB/USD 1.08",
  "cy@bank.example CCC/USD 1.08",
  "ann@bank.example DDD/USD 1.08",
]

// Each kind of damage that gets a message skipped whole.
type Damage =
  | stray_line
  | lone_cr
  | no_boundary
  | no_last_boundary
  | early_last_boundary
  | one_piece
  | long_header
  | many_parts
  | deep_parts

// A message from Bob that has these parts, and this damage.
fn Damage.message_with(self, parts: [Text]) -> Text {
  sound = message(bob, parts)
  match self {
    :stray_line => message("{bob}\nSubject: Outlook for\nThursday", parts)
    :lone_cr => message("{bob}\nSubject: a\rb", parts)
    :no_boundary => message(bob, parts + ["Content-Type: multipart/mixed\n\nHello."])
    :no_last_boundary => "{sound.trim_suffix("--\n")}\n"
    :early_last_boundary => sound + (sound.cut_text("\n\n").1 else panic("it has a body"))
    :one_piece => message(bob, parts + ["Content-Type: message/partial; id=a; number=1\n\nHello."])
    :long_header => message(bob, parts + ["Subject: {"a".repeat(1 << 20)}\n\nHello."])
    :many_parts => message(bob, List.filled(10_001, "\nHello.") + parts)
    :deep_parts => {
      var part = "\nHello."
      for n in 0..101 {
        part = "Content-Type: multipart/mixed; boundary=d{n}\n\n--d{n}\n{part}\n--d{n}--"
      }

      message(bob, parts + [part])
    }
  }
}

test "each kind of damage skips just the attached message that has it, and names its sender" {
  set_time_limit(120s)
  damaged = each(Damage.all).message_with([sheet_for("EUR")])
  mail = among_sheets(each(Way.all).part_with(damaged))
  read = outcome(each(mail, sent_on(mail, [:plain])))
  expect read.size == 5 and read[..4] == quotes_around
  expect read[4].contains(" from {bob}: ")
}

test "each kind of damage to an outer message skips it whole" {
  inner = each(message(ann, [attached(row)]), Damage.stray_line.message_with([]))
  [only] = outcome(each(Damage.all).message_with([sheet_for("AAA"), enclosed(inner)]))
    else panic("there's one report, and no quote")
  expect only.starts_with("message 1 from {bob}: ")
}

test "a stray line in the header above an attached message is the outer message's" {
  header = "Content-Type: message/rfc822\nContent-Description: Outlook for\nThursday\n"
  expect outcome(among_sheets("{header}\n{message(bob, [attached(row)])}"))
    == ["message 1 from ann@bank.example: {mime.RecoverableError.stray_line}"]
}

test "an attached message whose encoding is damaged is reported as its own sender's" {
  part = Way.base64.part_with(message(bob, [attached(row)]))
  reason = mime.DecodeError.damaged.message
  expect outcome(among_sheets(part.trim_suffix("=").trim_suffix("=") + "*A"))
    == quotes_around + ["message 1 from ann@bank.example, fwd.eml from {bob}: {reason}"]
}

test "a malformed attached message is skipped alone, and reported as its own sender's"
    with scenarios {
  franc = "USD/CHF,0.8800,0.8803,2027-01-07T15:03:00Z"
  input = mailbox([
    alder_morning(),
    message(desk, [
      enclosed(one_part(alder, date_at("15:05"), "pair,bid,ask,time\n{alder_euro}\n")),
      enclosed("From: news@birch.example\nSubject: Outlook for\nThursday\n\nHello.\n"),
      enclosed(one_part(cedar, date_at("15:05"), "pair,bid,ask,time\n{franc}\n")),
    ]),
  ])

  with_tool(() => {
    expect run_command("- EUR/CHF --places 4", input: input) == CommandResult {
      exit_code: 3,
      stdout: "EUR/CHF bid 0.9636 ask 0.9642 oldest 2027-01-07T15:00:00Z\n"
        + "  EUR > USD  EUR/USD 1.0950 1.0952  2027-01-07T15:00:00Z  {alder}\n"
        + "  USD > CHF  USD/CHF 0.8800 0.8803  2027-01-07T15:03:00Z  {cedar}\n",
      stderr: warning(
        2,
        desk,
        "attachment from news@birch.example",
        "{mime.RecoverableError.stray_line}",
      ),
    }
  })
}

// A piece of an attached message is replaced.
data Edit { start: u16, size: u8, put: Filler }

table Filler | text: Str {
  nothing    | ""
  word       | "word"
  line_end   | "\n"
  cr         | "\r"
  blank_line | "\n\n"
  dashes     | "--"
  multipart  | "\nContent-Type: multipart/mixed\n"
  message    | "\nContent-Type: message/rfc822\n\n"
}

test "no change to an attached message costs a quote from outside it" (
  edits: List<Edit>,
  ways: Ways,
  last_way: Way,
  has_crlf: Bool,
) {
  var inner = message(bob, [attached(row), enclosed(message(bob, [attached(row)]))])
  for change in edits {
    start = Int(change.start) % (inner.size + 1)
    end = min(start + change.size, inner.size)
    inner = "{inner[..start]}{change.put.text}{inner[end..]}"
  }

  mail = among_sheets(last_way.part_with(sent_on(inner, ways)))
  read = outcome(if has_crlf { mail.replace("\n", "\r\n") } else { mail })
  expect quotes_around.all(quote => read.has(quote))
}
