// Mail that's cut off: first the mailbox's own messages, and then those that are attached to them.
import codec
import extra/mbox
import extra/mime
import server/scenarios { CommandResult, run_command }
import ./mail { Inbox, outcome }
import ./main { afternoon_euro_to_yen, direct_rate, warning, with_tool }
import ./sample_mail {
  Way, Ways, alder, alder_morning, ann, attached, base64_part, birch, birch_yen, date_at, desk,
  enclosed, mailbox, message, one_part, rate_last, rates_from, row, sent_on, table_text,
}
import ./sheet

const cut_sheet = """
  pair,time,ask,bid
  GBP/USD,2027-01-07T15:00:00Z,1.2703,1.2700
  EUR/USD,2027-01-07T15:00:00Z,1.0952,1.0
  """
const cut_short = "the mail ends in this row's last cell, which may have been cut short"

test "a message that was cut off isn't used, since its last rate may be too" {
  whole = message(ann, [
    "Content-Type: text/csv\n\ntime,pair,bid,ask\n2027-01-07T09:00:00Z,EUR/USD,1,1.0852",
  ])
  cut = whole.cut_text("852").0
  reason = "{mime.RecoverableError.missing_final_boundary}"
  expect outcome(cut) == ["message 1 from ann@bank.example: {reason}"]
  expect outcome(message(desk, [enclosed(cut)]))
    == ["message 1 from {desk}, attachment from ann@bank.example: {reason}"]
}

test "a message of one part that stops in the middle of a line isn't used" {
  expect outcome("From: {ann}\n{attached(row)}")
    == ["message 1 from ann@bank.example: the mailbox ends in the middle of a line"]
}

test "a mailbox that was cut off inside a rate gives no rate from it" with scenarios {
  input = "From x Thu Jan  7 12:00:00 2027\nFrom: ann@x\nContent-Type: text/csv\n\n"
    + "time,pair,bid,ask\n2027-01-07T09:00:00Z,EUR/USD,1.07,1.08"
  with_tool(() => {
    expect run_command("- EUR/USD", input: input + "52\n").exit_code == 0
    ran = run_command("- EUR/USD", input: input)
    expect ran.exit_code == 1 and ran.stderr.contains("ends in the middle of a line")
  })
}

test "a mailbox that was cut off before a message's body says so" with scenarios {
  morning = mailbox([rates_from("ann@x", "12:00", ["EUR/USD,1.08,1.09,09:00:00"])])
  rest = each("From x Thu Jan  7 12:00:00 2027\nFrom: ann@x\n", "From x Thu Ja")
  with_tool(() => {
    ran = run_command("- EUR/USD", input: morning + rest)
    expect ran.exit_code == 3 and ran.stdout.starts_with("EUR/USD bid 1.08")
  })
}

test "a mailbox that's cut after a whole message keeps it, and reports what follows"
    with scenarios {
  update = rates_from(alder, "18:00", ["EUR/USD,1.0950,1.0952,15:00:00"])
  input = mailbox([alder_morning(), update]) + "Fro"
  with_tool(() => {
    expect run_command("- EUR/USD --places 4", input: input) == CommandResult {
      exit_code: 3,
      stdout: direct_rate("EUR/USD", "1.0950", "1.0952", "15:00:00"),
      stderr: "crossrate: skipped what follows message 2: the mailbox ends in the middle of a line\n",
    }
  })
}

test "a rate isn't used if the mail stops in it, at the end of an encoded line" {
  cut = rate_last.trim_suffix("52")
  part = each(
    base64_part("text/csv", cut),
    "Content-Type: text/csv\nContent-Transfer-Encoding: quoted-printable\n\n{cut}=",
    enclosed("From: {ann}\n{base64_part("text/csv", cut)}"),
  )

  mail = "From: {ann}\n{part}\n"
  [reported] = outcome(each(mail, message(desk, [enclosed(mail)])))
    else panic("there's one report, and no quote")
  expect reported.ends_with("line 2: {sheet.RowProblem.unfinished.message}")
}

test "a time isn't used if the mail stops in its offset" {
  cut = base64_part("text/csv", "pair,bid,ask,time\nEUR/USD,1.08,1.09,2027-01-07T14:30:00+05")
  [reported] = outcome("From: {ann}\n{cut}\n") else panic("there's one report, and no quote")
  expect reported.ends_with("line 2: {sheet.RowProblem.unfinished.message}")
}

test "a last row is used if a line end, a boundary or its time shows that it's whole" {
  text = each(
    "From: {ann}\n{base64_part("text/csv", "{rate_last}\n")}\n",
    message(ann, [base64_part("text/csv", rate_last)]),
    message(desk, [enclosed(message(ann, [base64_part("text/csv", rate_last)]))]),
    "From: {ann}\n{base64_part("text/csv", table_text.replace("1.08", "1.07").trim())}\n",
  )

  expect outcome(text) == ["ann@bank.example EUR/USD 1.07"]
}

test "wherever a message is cut, it gives no quote that wasn't sent" {
  rows = "{rate_last}\n2027-01-07T09:00:00Z,GBP/USD,1.2,1.27035\n"
  wrapped = codec.base64(rows).bytes.chunks(4).map(line => "{line.utf8_lossy()}\n").join("")
  encoded = "Content-Type: text/csv\nContent-Transfer-Encoding: base64\n\n{wrapped}"
  text = each(
    "From: {ann}\nContent-Type: text/csv\n\n{rows}",
    "From: {ann}\n{encoded}",
    message(ann, [encoded]),
  )
  for size in 0..=text.size {
    var inbox = Inbox()
    inbox.add_message(text[..size])
    asks = inbox.book.quotes().map(quote => quote.ask.text())
    expect asks.all(ask => ask == "1.0852" or ask == "1.27035")
      and (size < text.size or asks.size == 2)
  }
}

test "wherever a mailbox is cut in its last message, that's reported or nothing is lost" {
  later = message(ann, [attached("EUR/USD,1.2,1.3,2027-01-07T11:00:00Z")])
  ending = each("\n", "\r\n")
  first = mailbox([message(ann, [attached(row)])]).replace("\n", ending)
  last = each(later, "From: {desk}\n{enclosed(later)}")
  text = first + mailbox([last]).replace("\n", ending)

  for size in first.size + 1..=text.size {
    var inbox = Inbox()
    for mail in mbox.parse(text[..size]) { inbox.add_message(mail.bytes) }
    bids = inbox.book.quotes().map(quote => quote.bid.text())
    expect bids == ["1.2"] or (bids == ["1.08"] and not inbox.skipped.is_empty())
    if size == text.size { expect inbox.skipped.is_empty() }
  }
}

test "a rate that's cut short in an attached message is skipped, and the rows above it count"
    with scenarios {
  cut = one_part(alder, date_at("15:05"), cut_sheet)
  input = mailbox([alder_morning(), message(desk, [enclosed(cut)])])
  with_tool(() => {
    expect run_command("- EUR/USD GBP/USD --places 4", input: input) == CommandResult {
      exit_code: 3,
      stdout: direct_rate("EUR/USD", "1.0850", "1.0852", "09:00:00")
        + direct_rate("GBP/USD", "1.2700", "1.2703", "15:00:00"),
      stderr: warning(2, desk, "attachment from {alder}, attachment, line 3", cut_short),
    }
  })
}

test "a rate that's cut short in a message that's attached as a file is skipped" with scenarios {
  cut = one_part(alder, date_at("15:05"), cut_sheet)
  file = base64_part("application/octet-stream; name=\"update.eml\"", cut)
  input = mailbox([message(desk, [file])])
  with_tool(() => {
    expect run_command("- EUR/USD GBP/USD --places 4", input: input) == CommandResult {
      exit_code: 1,
      stdout: "EUR/USD no rate: no quotes link these currencies\n"
        + direct_rate("GBP/USD", "1.2700", "1.2703", "15:00:00"),
      stderr: warning(1, desk, "update.eml from {alder}, attachment, line 3", cut_short),
    }
  })
}

test "an attached message that stops in its header is reported" with scenarios {
  cut = "From: {alder}\nDate: {date_at("15:05")}\nSubject: Afternoon rates"
  input = mailbox([alder_morning(), message(desk, [enclosed(cut)])])
  with_tool(() => {
    expect run_command("- EUR/USD --places 4", input: input) == CommandResult {
      exit_code: 3,
      stdout: direct_rate("EUR/USD", "1.0850", "1.0852", "09:00:00"),
      stderr: warning(2, desk, "attachment from {alder}", "the message stops in its header"),
    }
  })
}

test "an attached message's last row counts if it has a line end, or ends in a whole time"
    with scenarios {
  input = mailbox([
    message(desk, [
      enclosed(one_part(alder, date_at("15:05"), "{cut_sheet}950\n")),
      enclosed(one_part(birch, date_at("15:05"), "pair,bid,ask,time\n{birch_yen}")),
    ]),
  ])

  with_tool(() => {
    expect run_command("- EUR/JPY --places 4", input: input)
      == CommandResult { stdout: afternoon_euro_to_yen }
  })
}

test "wherever an attached sheet is cut, its whole rows count and a part of one is reported" (
  ways: Ways,
  last_way: Way,
) {
  set_time_limit(120s)
  header = "time,pair,bid,ask\n"
  rows = ["EUR/USD,1.0850,1.0852", "GBP/USD,1.2700,1.2703"]
  sent = ["ann@bank.example EUR/USD 1.0850", "ann@bank.example GBP/USD 1.2700"]
  body = rows.map(prices => "2027-01-07T09:00:00Z,{prices}\n").join("")

  for size in 0..=body.size {
    left = body[..size]
    whole_rows = left.count("\n")
    cut = one_part(ann, date_at("12:00"), header + left)
    read = outcome(sent_on(cut, ways + [last_way]))
    expect read.first_items(whole_rows).join("\n") == sent[..whole_rows].join("\n")
    if left.is_empty() or left.ends_with("\n") {
      expect read.size == whole_rows
    } else {
      expect read.size == whole_rows + 1
      expect read[whole_rows].contains("from ann@bank.example, attachment, line {whole_rows + 2}: ")
    }
  }
}

test "an attached message that's cut before its rows, or before its last boundary, is reported" (
  ways: Ways,
  last_way: Way,
) {
  set_time_limit(120s)

  // Each is the most that can be left of a message, if it's still to show that it was cut.
  longest = each(
    one_part(ann, date_at("12:00"), "pair,bid,ask,tim"),
    message(ann, [attached(row)]).trim_suffix("-\n"),
  )

  for size in 0..=longest.size {
    [only] = outcome(sent_on(longest[..size], ways + [last_way])) else panic("there's one report")
    expect only.starts_with("message 1 from {desk}")
  }
}

test "an attached message that lacks only its last line end is read if it ends in a time or a note" (
  ways: Ways,
  last_way: Way,
) {
  text = each("pair,bid,ask,time\n{row}", "pair,bid,ask,time,note\n{row},firm")
  expect outcome(sent_on(one_part(ann, date_at("12:00"), text), ways + [last_way]))
    == ["ann@bank.example EUR/USD 1.08"]
}
