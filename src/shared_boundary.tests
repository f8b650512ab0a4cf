// What comes of an attached message that has the boundary of one around it.
import server/scenarios { CommandResult, run_command }
import ./mail { outcome }
import ./main { direct_rate, warning, with_tool }
import ./outer_message { among_sheets, quotes_around }
import ./sample_mail {
  Way, alder_morning, ann, attached, bob, cedar, date_at, desk, enclosed, mailbox, message,
  rate_last, row, with_boundary,
}

const clash = "an attached message has the same boundary, so their parts can't be told apart"

test "a rate that's cut short isn't used if its message has the outer one's boundary" {
  inner = with_boundary(message(ann, ["Content-Type: text/csv\n\n{rate_last}"]), "b")
  outer = with_boundary(message(desk, [enclosed(inner.cut_text("52").0)]), "b")
  expect outcome(outer) == ["message 1 from {desk}: {clash}"]
}

test "whatever the boundaries, a cut message gives no quote, and costs none unless they're shared" {
  // One boundary may begin another, and a cut can then leave the shorter.
  (outer, middle, inner) = (each("b", "b2"), each("b", "b2", "c"), each("b", "b2", "c", "c2"))
  whole = with_boundary(message(bob, ["Content-Type: text/csv\n\n{rate_last}"]), inner)

  for size in 0..whole.size - "--\n".size {
    is_shared = outer == middle or outer == inner or whole[..size].ends_with("\n--{outer}")
    between = with_boundary(message(desk, [enclosed(whole[..size])]), middle)
    read = outcome(with_boundary(among_sheets(enclosed(between)), outer))
    expect not read.any(line => line.contains("EUR/USD"))
    expect read.any(line => line.starts_with("message 1"))
    if not is_shared { expect quotes_around.all(quote => read.has(quote)) }
  }
}

test "an attached message may have the boundary of a part that doesn't hold it" {
  text = "Content-Type: multipart/alternative; boundary=alt\n\n--alt\n\nHello.\n--alt--"
  expect outcome(message(desk, [text, enclosed(message(ann, [text, attached(row)]))]))
    == ["ann@bank.example EUR/USD 1.08"]
}

test "a shared boundary is found under any label, and is harmless if it's encoded" {
  inner = with_boundary(message(ann, ["Content-Type: text/csv\n\n{rate_last}"]), "b")
  cut = inner.cut_text("52").0
  part = each(
    Way.file.part_with(cut),
    Way.file.part_with("From: {desk}\n{Way.file.part_with(cut)}"),
    "Content-Transfer-Encoding: quoted-printable\n{enclosed(cut.replace("=", "=3D"))}",
  )

  expect outcome(with_boundary(message(desk, [part]), "b")) == ["message 1 from {desk}: {clash}"]

  encoded = each(Way.base64, Way.quoted_printable).part_with(inner)
  expect outcome(with_boundary(message(desk, [encoded]), "b")) == ["ann@bank.example EUR/USD 1.07"]
}

test "a .eml file with its outer message's boundary costs that message's own sheet too"
    with scenarios {
  file = """
    Content-Type: application/octet-stream; name=update.eml

    From: fx@alder.example
    Content-Type: multipart/mixed; boundary=b

    --b
    Content-Type: text/csv

    pair,time,ask,bid
    EUR/USD,2027-01-07T15:00:00Z,1.0952,1.0
    """
  own = attached("USD/CHF,0.8800,0.8803,2027-01-07T15:00:00Z")
  outer = message(cedar, [own, file], date: date_at("18:00"))
  input = mailbox([alder_morning(), with_boundary(outer, "b")])
  with_tool(() => {
    expect run_command("- EUR/USD USD/CHF --places 4", input: input) == CommandResult {
      exit_code: 1,
      stdout: direct_rate("EUR/USD", "1.0850", "1.0852", "09:00:00")
        + "USD/CHF no rate: no quotes link these currencies\n",
      stderr: warning(2, cedar, none, clash),
    }
  })
}
