// How a mail's Date is read, and which quotes it admits.
import time
import server/scenarios { CommandResult, run_command }
import ./mail { outcome }
import ./main { direct_rate, warning, with_tool }
import ./sample_mail {
  alder, alder_euro, ann, attached, base64_part, birch, date_at, desk, enclosed, mailbox, message,
  one_part, rates_from, row,
}

const too_late = "the time is more than 15 minutes after the mail was sent"

fn dated(date: Str, rows: Str) -> Text { "From: {ann}\nDate: {date}\n{attached(rows)}\n" }

// Expects a mail with this Date to admit a quote from 15 minutes after `latest`, and no later.
fn expect_sent_at(date: Str, latest: Str) {
  limit = (time.parse(latest) else panic("that's a time")) + 15m
  rows = "EUR/USD,1,1,{time.format(limit)}\nEUR/USD,2,2,{time.format(limit + 1s)}"
  expect outcome(dated(date, rows)) == [
    "ann@bank.example EUR/USD 1",
    "message 1 from ann@bank.example, rates.csv, line 3: {too_late}",
  ]
}

test "a spot quote from exactly 15 minutes after its mail is used" with scenarios {
  rows = """
    EUR/USD,1.0850,1.0852,2027-01-07T09:00:00Z, sp\u{20}
    USD/JPY,149.51,149.54,2027-01-07T09:20:00Z,Spot
    """
  parts = [
    attached(rows, header: "pair,bid,ask,time,Tenor"),
    base64_part("application/pdf; name=outlook.pdf", "%PDF-1.4\n%%EOF\n"),
  ]

  input = mailbox([message(alder, parts, date: date_at("09:05"))])
  with_tool(() => {
    expect run_command("- EUR/JPY --places 4", input: input) == CommandResult {
      stdout: "EUR/JPY bid 162.2183 ask 162.2809 oldest 2027-01-07T09:00:00Z\n"
        + "  EUR > USD  EUR/USD 1.0850 1.0852  2027-01-07T09:00:00Z  fx@alder.example\n"
        + "  USD > JPY  USD/JPY 149.51 149.54  2027-01-07T09:20:00Z  fx@alder.example\n",
    }
  })
}

test "a quote from 15 minutes and a second after its mail is skipped" with scenarios {
  rows = ["EUR/USD,1.0850,1.0852,09:00:00", "USD/JPY,149.51,149.54,09:20:01"]
  input = mailbox([rates_from(alder, "09:05", rows)])
  with_tool(() => {
    expect run_command("- EUR/JPY USD/EUR --places 4", input: input) == CommandResult {
      exit_code: 1,
      stdout: "EUR/JPY no rate: no quotes link these currencies\n"
        + "USD/EUR bid 0.9214 ask 0.9217 oldest 2027-01-07T09:00:00Z\n"
        + "  USD > EUR  EUR/USD 1.0850 1.0852  2027-01-07T09:00:00Z  fx@alder.example\n",
      stderr: warning(1, alder, "rates.csv, line 3", too_late),
    }
  })
}

test "Tokyo time that's marked Z doesn't beat the dealer's real update" with scenarios {
  mismarked = attached("USD/JPY,149.51,149.54,2027-01-07T09:00:00Z")
  update = attached("USD/JPY,150.51,150.54,2027-01-07T15:00:00+09:00")
  input = mailbox([
    message(alder, [mismarked], date: date_at("09:05", "+0900")),
    message(alder, [update], date: date_at("15:05", "+0900")),
  ])

  with_tool(() => {
    expect run_command("- USD/JPY --places 4", input: input) == CommandResult {
      exit_code: 3,
      stdout: "USD/JPY bid 150.5100 ask 150.5400 oldest 2027-01-07T06:00:00Z\n"
        + "  USD > JPY  USD/JPY 150.51 150.54  2027-01-07T06:00:00Z  fx@alder.example\n",
      stderr: warning(1, alder, "rates.csv, line 2", too_late),
    }
  })
}

// A Date, and the latest moment at which a mail that has it could have been sent.
table Dated         | date: Str                                    | latest: Str {
  with_offset       | "Thu, 07 Jan 2027 09:05:07 +0900"            | "2027-01-07T00:05:07Z"
  named_zone        | "7 Jan 2027 09:05 EST"                       | "2027-01-07T14:05:00Z"
  with_comment      | "7 Jan 2027 09:05 +0100 (W. Europe Standard Time)" | "2027-01-07T08:05:00Z"
  offset_and_name   | "7 Jan 2027 09:05 +0900 Tokyo Standard Time" | "2027-01-07T00:05:00Z"
  iso               | "2027-01-07T09:05:07+05:30"                  | "2027-01-07T03:35:07Z"
  midnight          | "Thu, 07 Jan 2027 00:00:00 +0000"            | "2027-01-07T00:00:00Z"
  iso_midnight      | "20270107T000000Z"                           | "2027-01-07T00:00:00Z"
  ambiguous_zone    | "7 Jan 2027 09:05:07 IST"                    | "2027-01-07T21:05:07Z"
  no_zone           | "7 Jan 2027 09:05"                           | "2027-01-07T21:05:00Z"
  in_words          | "January 7th, 2027 at 9:05 p.m."             | "2027-01-08T09:05:00Z"
  midnight_no_zone  | "Thu Jan  7 00:00:00 2027"                   | "2027-01-07T12:00:00Z"
  iso_no_zone       | "2027-01-07 00:00"                           | "2027-01-07T12:00:00Z"
  no_time           | "Thu, 07 Jan 2027 +0900"                     | "2027-01-07T14:59:59Z"
  no_time_named     | "7 Jan 2027 GMT"                             | "2027-01-07T23:59:59Z"
  iso_no_time       | "2027-01-07-05:00"                           | "2027-01-08T04:59:59Z"
  day_alone         | "Thu, 07 Jan 2027"                           | "2027-01-08T11:59:59Z"
  day_in_words      | "January 7th, 2027"                          | "2027-01-08T11:59:59Z"
  day_with_comment  | "7 Jan 2027 (sent at 00:00)"                 | "2027-01-08T11:59:59Z"
  iso_day_alone     | "2027-01-07"                                 | "2027-01-08T11:59:59Z"
  compact_day_alone | "20270107"                                   | "2027-01-08T11:59:59Z"
}

test "a Date admits quotes until 15 minutes after the latest that it could be, and no later" {
  sent = each(Dated.all)
  expect_sent_at(sent.date, sent.latest)
}

type QuarterHours = Int where -48 <= it <= 56  // from UTC-12 to UTC+14

// `form` is for `Zone.format`, and OFFSET stands for the sender's own.
table DateForm   | form: Str {
  with_offset    | "%a, %d %b %Y %H:%M:%S OFFSET"
  ambiguous_zone | "%a, %d %b %Y %H:%M:%S IST"
  unknown_zone   | "%d %b %Y %H:%M BRT"
  no_zone        | "%a, %d %b %Y %H:%M:%S"
  asctime        | "%a %b %d %H:%M:%S %Y"
  day_alone      | "%d %b %Y"
  iso            | "%Y-%m-%dT%H:%M:%SOFFSET"
  iso_no_zone    | "%Y-%m-%d %H:%M:%S"
}

test "any Date admits a quote of that moment, and none from days later" (
  minute: u16,
  ahead: QuarterHours,
) {
  sent = Moment.from_seconds(1_799_280_000 + Int(minute) * 60)
  sign = if ahead < 0 { "-" } else { "+" }
  offset = "{sign}{(ahead.abs() / 4).zero_pad(2)}{(ahead.abs() % 4 * 15).zero_pad(2)}"
  date =
    Zone.new_utc().format(each(DateForm.all).form.replace("OFFSET", offset), sent + 15m * ahead)
  rows = "EUR/USD,1,1,{time.format(sent)}\nEUR/USD,2,2,{time.format(sent + 51h)}"
  expect outcome(dated(date, rows)) == [
    "ann@bank.example EUR/USD 1",
    "message 1 from ann@bank.example, rates.csv, line 3: {too_late}",
  ]
}

test "a forwarded sheet is held to its own mail's Date" {
  inner = message(ann, [attached(row)], date: "7 Jan 2027 08:44:59 +0000")
  [reported] =
    outcome(message(desk, [enclosed(inner)])) else panic("there's one report, and no quote")
  expect reported.ends_with(too_late)
}

test "a mistyped year is caught when the mail's Date has an ambiguous zone" {
  rows = "{row}\nEUR/USD,1.5,1.6,2072-01-07T09:00:00Z"
  expect outcome(dated("Thu, 7 Jan 2027 15:00:00 IST", rows)) == [
    "ann@bank.example EUR/USD 1.08",
    "message 1 from ann@bank.example, rates.csv, line 3: {too_late}",
  ]
}

// A Date with a place for its zone, and the moment that it names in UTC-12.
table Zoneless | date: Str                                       | latest: Str {
  usual        | "Thu, 7 Jan 2027 09:05:07 ZONE"                 | "2027-01-07T21:05:07Z"
  no_seconds   | "7 Jan 27 12:30 ZONE"                           | "2027-01-08T00:30:00Z"
  in_words     | "Thursday, January 7th, 2027 at 9:05 p.m. ZONE" | "2027-01-08T09:05:00Z"
  small_hours  | "7 Jan 2027 12:05:07am ZONE"                    | "2027-01-07T12:05:07Z"
  with_comment | "7 Jan 2027 (not 08:00) 09:05 ZONE"             | "2027-01-07T21:05:00Z"
  asctime      | "Thu Jan  7 09:05:07 2027 ZONE"                 | "2027-01-07T21:05:07Z"
  year_last    | "Thu Jan  7 09:05:07 ZONE 2027"                 | "2027-01-07T21:05:07Z"
  midnight     | "7 Jan 2027 00:00:00 ZONE"                      | "2027-01-07T12:00:00Z"
  iso          | "2027-01-07 09:05:07 ZONE"                      | "2027-01-07T21:05:07Z"
  iso_joined   | "2027-01-07T09:05:07ZONE"                       | "2027-01-07T21:05:07Z"
  iso_fraction | "2027-01-07T09:05:07.25 ZONE"                   | "2027-01-07T21:05:07.25Z"
  iso_compact  | "20270107T090507ZONE"                           | "2027-01-07T21:05:07Z"
  day_alone    | "Thu, 7 Jan 2027 ZONE"                          | "2027-01-08T11:59:59Z"
  iso_day      | "2027-01-07 ZONE"                               | "2027-01-08T11:59:59Z"
}

test "a zone that can't be read is UTC-12, even if a part of it could be" {
  sent = each(Zoneless.all)
  unknown = each(
    "IST",
    "GMT+9",
    "UTC-3:30",
    "+530",
    "+9900",
    "Asia/Tokyo",
    "America/New_York",
    "India Standard Time",
    "+0900 +0100",
    "EST or so",
    "(Tokyo",
    "\u{65e5}\u{672c}\u{6642}\u{9593}",
  )

  expect_sent_at(sent.date.replace("ZONE", unknown), sent.latest)
}

test "a fraction that a mail's Date can't have is left out with its zone" {
  expect_sent_at("7 Jan 2027 09:05:07{each(".", ":")}123 +0000", "2027-01-07T21:05:07Z")
}

test "nothing after a Date's day and time turns off the check on future stamps" (rest: Text) {
  date = each(Zoneless.all.filter(form => form.date.has(':') and form.date.ends_with("ZONE"))).date
  on_one_line = rest.replace("\r", " ").replace("\n", " ")
  rows = "EUR/USD,1,1,2027-01-06T00:00:00Z\nEUR/USD,2,2,2028-01-07T09:00:00Z"
  expect outcome(dated(date.replace("ZONE", " {on_one_line}"), rows)) == [
    "ann@bank.example EUR/USD 1",
    "message 1 from ann@bank.example, rates.csv, line 3: {too_late}",
  ]
}

test "a mistyped year doesn't beat the afternoon's rate, however its mail's zone is written"
    with scenarios {
  date = each(
    "2027-01-07 09:05:00 IST",
    "Thu, 7 Jan 2027 09:05:00 GMT+9",
    "Thu, 7 Jan 2027 09:05:00 +530",
    "Thu, 7 Jan 2027 09:05:00 Asia/Tokyo",
    "Thu, 7 Jan 2027 09:05:00 India Standard Time",
  )

  input = mailbox([
    one_part(alder, date, "pair,bid,ask,time\nEUR/USD,1.0850,1.0852,2028-01-07T09:00:00Z\n"),
    one_part(alder, date_at("15:05"), "pair,bid,ask,time\n{alder_euro}\n"),
  ])

  with_tool(() => {
    expect run_command("- EUR/USD --places 4", input: input) == CommandResult {
      exit_code: 3,
      stdout: direct_rate("EUR/USD", "1.0950", "1.0952", "15:00:00"),
      stderr: warning(1, alder, "attachment, line 2", too_late),
    }
  })
}

test "a zone that can't be read is UTC-12, to the second" with scenarios {
  rows = "EUR/USD,1.0850,1.0852,2027-01-07T21:20:00Z\nGBP/USD,1.2700,1.2703,2027-01-07T21:20:01Z"
  date = "Thu, 7 Jan 2027 09:05:00 India Standard Time"
  input = mailbox([one_part(alder, date, "pair,bid,ask,time\n{rows}\n")])
  with_tool(() => {
    expect run_command("- EUR/USD GBP/USD --places 4", input: input) == CommandResult {
      exit_code: 1,
      stdout: direct_rate("EUR/USD", "1.0850", "1.0852", "21:20:00")
        + "GBP/USD no rate: no quotes link these currencies\n",
      stderr: warning(1, alder, "attachment, line 3", too_late),
    }
  })
}

test "a day with an unknown zone ends in UTC-12, and a garbled Date checks nothing" with scenarios {
  rows = "EUR/USD,1.0850,1.0852,2027-01-08T12:14:59Z\nGBP/USD,1.2700,1.2703,2027-01-08T12:15:00Z"
  next_year = "USD/JPY,150.00,150.05,2028-01-07T09:00:00Z"
  input = mailbox([
    one_part(alder, "2027-01-07 IST", "pair,bid,ask,time\n{rows}\n"),
    one_part(birch, date_at("25:05:00"), "pair,bid,ask,time\n{next_year}\n"),
  ])

  expected = """
    EUR/USD bid 1.0850 ask 1.0852 oldest 2027-01-08T12:14:59Z
      EUR > USD  EUR/USD 1.0850 1.0852  2027-01-08T12:14:59Z  fx@alder.example
    GBP/USD no rate: no quotes link these currencies
    USD/JPY bid 150.0000 ask 150.0500 oldest 2028-01-07T09:00:00Z
      USD > JPY  USD/JPY 150.00 150.05  2028-01-07T09:00:00Z  rates@birch.example

    """
  with_tool(() => {
    expect run_command("- EUR/USD GBP/USD USD/JPY --places 4", input: input) == CommandResult {
      exit_code: 1,
      stdout: expected,
      stderr: warning(1, alder, "attachment, line 3", too_late),
    }
  })
}

test "with no readable Date, every stamp is trusted" {
  rows = row.replace("2027", "2072")
  text = each("From: {ann}\n{attached(rows)}\n", dated("", rows), dated("this morning", rows))
  expect outcome(text) == ["ann@bank.example EUR/USD 1.08"]
}

test "a Date whose day or time is garbled isn't guessed at" {
  date = each(
    "Thu, 32 Jan 2027 09:05:00 GMT+9",
    "Thu, 7 Jan 09:05:00 GMT+9",
    "Thu, 7 Jan 2027 25:05:00 +0000",
    "Thu, 7 Jan 2027 09:05:99 Asia/Tokyo",
    "2027-01-07 09:65:00 IST",
    "2027-01-07T09:5Z",
  )

  expect outcome(dated(date, row.replace("2027", "2072"))) == ["ann@bank.example EUR/USD 1.08"]
}
