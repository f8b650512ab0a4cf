import server/scenarios { CommandResult, run_command }
import ./main { afternoon_euro_to_yen, direct_rate, warning, with_tool }
import ./sample_mail {
  alder, alder_euro, alder_morning, attached, birch, birch_yen, cedar, date_at, mailbox, message,
  one_part, rates_from,
}
import ./samples { quoted }

const from_ann = Origin { dealer: "ann", sent: Moment.epoch() }

test "columns are found by name, whatever their order, case and separator" {
  text = each(
    "pair,bid,ask,time\nEUR/USD,1.08,1.09,1970-01-01T00:05:00Z",
    "\u{feff}Time; Ask ;Note;BID;Pair\r\n1970-01-01T01:05:00+01:00; 1.09 ;\"a;b\";1.08;eurusd\r\n;;;;\r\n",
    "pair\tbid\task\ttime\n\nEUR/USD\t1.08\t1.09\t1970-01-01 00:05:00Z\n",
  )

  expect parse(text, from_ann) == Sheet { quotes: [quoted("EUR/USD 1.08 1.09", 5)] }
}

table Flawed    | row: Str                                 | problem: RowProblem {
  decimal_comma | "EUR/USD,1,08,1,09,1970-01-01T00:00:00Z" | :cell_count
  short         | "EUR/USD,1.08"                           | :cell_count
  same_currency | "USD/USD,1,1,1970-01-01T00:00:00Z"       | :pair
  negative      | "EUR/USD,-1,1,1970-01-01T00:00:00Z"      | :bid
  one_sided     | "EUR/USD,1,,1970-01-01T00:00:00Z"        | :ask
  zero          | "EUR/USD,0,1,1970-01-01T00:00:00Z"       | :zero
  crossed       | "EUR/USD,1.09,1.08,1970-01-01T00:00:00Z" | :bid_above_ask
  no_zone       | "EUR/USD,1,1,1970-01-01T00:00:00"        | :time
  too_late      | "EUR/USD,1,1,1970-01-01T00:15:01Z"       | :future
}

test "a bad row is reported by its line, and the others are kept" {
  flawed = each(Flawed.all)
  text = "pair,bid,ask,time\n{flawed.row}\nGBP/USD,1.2,1.3,1970-01-01T00:15:00Z\n"
  expect parse(text, from_ann) == Sheet {
    quotes: [quoted("GBP/USD 1.2 1.3", 15)],
    bad_rows: [BadRow { line: 2, problem: flawed.problem }],
  }
}

test "each bad row is reported" with scenarios {
  rows = [
    "GBP/USD,1.2703,1.2700,09:00:00",
    "EUR/USD,1.0850,1.0852,09:00:00",
    "USD/CHF,0,0.8852,09:00:00",
  ]

  input = mailbox([rates_from(alder, "09:05", rows)])
  with_tool(() => {
    expect run_command("- EUR/USD --places 4", input: input) == CommandResult {
      exit_code: 3,
      stdout: direct_rate("EUR/USD", "1.0850", "1.0852", "09:00:00"),
      stderr: warning(1, alder, "rates.csv, line 2", "the bid is above the ask")
        + warning(1, alder, "rates.csv, line 4", "a rate is zero"),
    }
  })
}

test "a missing or repeated column, or broken quoting, fails the sheet" {
  expect parse("", from_ann) fails ColumnError { name: "pair" }
  expect parse("pair,bid,time\n", from_ann) fails ColumnError { name: "ask" }
  expect parse("pair,bid,Bid,ask,time\n", from_ann) fails ColumnError { name: "bid" }
  expect parse("pair,bid,ask,time\n\"EUR/USD,1,1\n", from_ann) fails csv.ParseError { .. }
}

test "a footer with commas doesn't spoil a sheet that's separated by semicolons" {
  text = """
    pair;bid;ask;time
    EUR/USD;1.08;1.09;1970-01-01T00:00:00Z
    Indicative only, not an offer
    Call us, any time
    Alder Bank, London
    """
  expect parse(text, from_ann) == Sheet {
    quotes: [quoted("EUR/USD 1.08 1.09")],
    bad_rows: [3, 4, 5].map(line => BadRow { line, problem: :cell_count }),
  }
}

table Mark  | text: Str {
  comma     | ","
  semicolon | ";"
  tab       | "\t"
  bar       | "|"
}

// A line of prose, which this many of one mark divide.
data Stray { mark: Mark, count: Few }
type Few = u8 where it <= 5

test "stray lines cost only themselves, whatever the separator" (mark: Mark, strays: List<Stray>) {
  header = each("pair,bid,ask,time", "\"pair\",\"bid\",\"ask\",\"time\"")
  var text = "{header}\nEUR/USD,1,2,1970-01-01T00:00:00Z\n".replace(",", mark.text)
  for stray in strays {
    text += "word{stray.mark.text} ".repeat(stray.count) + "end\n"
  }

  read = parse(text, from_ann)
  expect read.quotes == [quoted("EUR/USD 1 2")] and read.bad_rows.size == strays.size
}

// A sheet of one row, whose tenor column is at this position.
fn with_tenor(position: Size, heading: Str, tenor: Str) -> Text {
  var header: List<Text> = ["pair", "bid", "ask", "time"]
  var cells: List<Text> = ["EUR/USD", "1", "2", "1970-01-01T00:00:00Z"]
  header.insert(position, heading)
  cells.insert(position, tenor)
  "{header.join(",")}\n{cells.join(",")}\n"
}

test "a spot row is a quote, in any case and with spaces around its tenor" {
  text = with_tenor(each(0..=4), each("tenor", " TENOR "), each("SP", "SPOT", " sp ", "Spot"))
  expect parse(text, from_ann) == Sheet { quotes: [quoted("EUR/USD 1 2")] }
}

test "a row whose tenor is blank, or anything but spot, is a bad row" {
  tenor = each("3M", "TOM", "", " ", "S", "SPO", "SP OT", "SPOT/NEXT")
  text = with_tenor(each(0..=4), each("tenor", " Tenor "), tenor)
  expect parse(text, from_ann) == Sheet { bad_rows: [BadRow { line: 2, problem: :tenor }] }
}

test "a forward isn't priced as spot" with scenarios {
  rows = """
    USD/TRY,SPOT,32.10,32.14,2027-01-07T09:00:00Z
    USD/TRY,3M,35.20,35.40,2027-01-07T09:01:00Z
    EUR/USD,SPOT,1.0850,1.0852,2027-01-07T09:00:00Z
    """
  input = mailbox([
    message(alder, [attached(rows, header: "pair,tenor,bid,ask,time")], date: date_at("09:05")),
  ])
  with_tool(() => {
    expect run_command("- EUR/TRY --places 4", input: input) == CommandResult {
      exit_code: 3,
      stdout: "EUR/TRY bid 34.8285 ask 34.8784 oldest 2027-01-07T09:00:00Z\n"
        + "  EUR > USD  EUR/USD 1.0850 1.0852  2027-01-07T09:00:00Z  fx@alder.example\n"
        + "  USD > TRY  USD/TRY 32.10 32.14  2027-01-07T09:00:00Z  fx@alder.example\n",
      stderr: warning(1, alder, "rates.csv, line 3", "the tenor isn't spot"),
    }
  })
}

test "a forward that's quoted in points is reported for its tenor, and a blank row isn't" {
  text = "pair,tenor,bid,ask,time\n,,,,\nUSD/JPY,3M,-152,-151,1970-01-01T00:00:00Z\n"
  expect parse(text, from_ann) == Sheet { bad_rows: [BadRow { line: 3, problem: :tenor }] }
}

test "two tenor columns fail the sheet, and a tenor under another name is ignored" {
  expect parse(with_tenor(0, "tenor,Tenor", "SP,SP"), from_ann) fails ColumnError { name: "tenor" }
  expect parse(with_tenor(0, each("term", "tenors"), "3M"), from_ann)
    == Sheet { quotes: [quoted("EUR/USD 1 2")] }
}

// Any characters but the letters A to Z and digits.
fn marks(chars: [Char]) -> Text {
  chars.filter(c => c is not 'a'..='z' | 'A'..='Z' | '0'..='9').map(c => "{c}").join("")
}

test "no marks around a tenor's heading let a forward through" (
  before: List<Char>,
  after: List<Char>,
) {
  heading = "{marks(before)}{each("tenor", "TENOR", "Ten\u{ad}or")}{marks(after)}"
  position = each(0, 2, 4)
  in_quotes = "\"{heading.replace("\"", "\"\"")}\""
  expect parse(with_tenor(position, in_quotes, "SP"), from_ann).quotes == [quoted("EUR/USD 1 2")]
  expect parse(with_tenor(position, in_quotes, "3M"), from_ann).bad_rows.map(bad => bad.problem)
    == [:tenor]
  expect parse(with_tenor(position, "{in_quotes},tenor", "SP,SP"), from_ann) fails ColumnError {
    name: "tenor",
  }

  // Without quotes, the marks may spoil the sheet. A line feed before the word would put it in the
  // second row, where it's no heading.
  in_first_row = marks(before).replace("\n", "") + heading[marks(before).size..]
  bare = parse(with_tenor(position, in_first_row, "3M"), from_ann) catch _ { Sheet {} }
  expect bare.quotes.is_empty()
}

test "a forward isn't priced as spot, whatever is around its column's heading" with scenarios {
  alder_sheet = """
    pair,bid,ask,time,Tenor\u{a0}
    EUR/USD,1.0950,1.0952,2027-01-07T15:00:00Z,SPOT
    EUR/USD,1.1950,1.1952,2027-01-07T15:01:00Z,3M
    """
  birch_sheet = """
    pair,\u{200b}TENOR,bid,ask,time
    USD/JPY,SP,150.00,150.05,2027-01-07T15:02:00Z
    USD/JPY,6M,147.00,147.10,2027-01-07T15:03:00Z
    """
  cedar_sheet = """
    pair,bid,ask,time,tenor:
    USD/CHF,0.8800,0.8803,2027-01-07T15:03:00Z,spot
    USD/CHF,0.8700,0.8705,2027-01-07T15:04:00Z,1Y
    """
  input = mailbox([
    one_part(alder, date_at("15:05"), "{alder_sheet}\n"),
    one_part(birch, date_at("15:05"), "{birch_sheet}\n"),
    one_part(cedar, date_at("15:05"), "{cedar_sheet}\n"),
  ])

  with_tool(() => {
    expect run_command("- EUR/JPY USD/CHF --places 4", input: input) == CommandResult {
      exit_code: 3,
      stdout: afternoon_euro_to_yen + direct_rate("USD/CHF", "0.8800", "0.8803", "15:03:00", cedar),
      stderr: warning(1, alder, "attachment, line 3", "the tenor isn't spot")
        + warning(2, birch, "attachment, line 3", "the tenor isn't spot")
        + warning(3, cedar, "attachment, line 3", "the tenor isn't spot"),
    }
  })
}

test "marks count in every heading but the tenor's, and in a tenor's cell" {
  expect parse(with_tenor(0, each("tenor 2", "tenor (days)", "t\u{e9}nor"), "3M"), from_ann)
    == Sheet { quotes: [quoted("EUR/USD 1 2")] }
  expect parse("pair,bid\u{a0},ask,time\n", from_ann) fails ColumnError { name: "bid" }
  expect parse(with_tenor(0, "tenor", each("SP\u{a0}", "S.P.")), from_ann)
    == Sheet { bad_rows: [BadRow { line: 2, problem: :tenor }] }
}

table BlankCell | text: Str {
  empty         | ""
  spaces        | "  "
  invisible     | "\u{a0}\u{200b}"
  byte_order    | "\u{feff}"
  in_quotes     | "\"\""
  two_lines     | "\" \n\""
}

data BlankRow { mark: Mark, cells: List<BlankCell>, has_crlf: Bool }

fn BlankRow.text(self) -> Text {
  @cells.map(cell => cell.text).join(@mark.text) + if @has_crlf { "\r\n" } else { "\n" }
}

test "blank rows above the header change nothing but the line numbers" (
  mark: Mark,
  rows: List<BlankRow>,
) {
  above = each("", "\u{feff}") + rows.map(row => row.text()).join("")
  stamp = "1970-01-01T00:00:00Z"
  text = "time,pair,bid,ask\n{stamp},EUR/USD,1,2\nbad\n{stamp},GBP/USD,1,2".replace(",", mark.text)
  lines = above.count("\n")
  expect parse(above + text, from_ann, may_be_cut: true) == Sheet {
    quotes: [quoted("EUR/USD 1 2")],
    bad_rows: [
      BadRow { line: lines + 3, problem: :cell_count },
      BadRow { line: lines + 4, problem: :unfinished },
    ],
  }

  expect parse("{above}{text}\n\"", from_ann) fails csv.ParseError { line: lines + 5, .. }
  expect first_line_says_bid_and_ask("{above}pair,bid,ask\n")
}

test "a title among the blank rows still fails the sheet" (above: List<BlankRow>, below: BlankRow) {
  title = each("Alder Bank", ",,Rates,", "\",\"", "-")
  text = "{above.map(row => row.text()).join("")}{title}\n{below.text()}pair,bid,ask,time\n"
  expect parse(text, from_ann) fails ColumnError { name: "pair" }
}

test "a sheet of nothing but blank rows has no header" (rows: List<BlankRow>) {
  text = rows.map(row => row.text()).join("") + each("", ",,,")
  expect parse(text, from_ann) fails ColumnError { name: "pair" }
}

test "blank rows above a sheet's header are passed over in silence" with scenarios {
  input = mailbox([
    alder_morning(),
    one_part(alder, date_at("15:05"), ",,,\npair,bid,ask,time\n{alder_euro}\n"),
    one_part(
      birch,
      date_at("15:05"),
      "   \n,,,\npair,bid,ask,time\n{birch_yen}\n".replace(",", ";"),
    ),
  ])

  with_tool(() => {
    expect run_command("- EUR/JPY --places 4", input: input)
      == CommandResult { stdout: afternoon_euro_to_yen }
  })
}

test "blank rows count in a report's line, and a title or a second tenor skips its sheet"
    with scenarios {
  morning = "EUR/USD,1.0850,1.0852,2027-01-07T09:00:00Z\nGBP/USD,0,1.2703,2027-01-07T09:00:00Z"
  texts = [
    ",,,\n\n;;\npair,bid,ask,time\n{morning}\n",
    ",,,\nAlder's afternoon rates\npair,bid,ask,time\n{alder_euro}\n",
    "pair,bid,ask,time,Tenor,tenor:\n{alder_euro},SP,SP\n",
  ]

  input = mailbox(texts.map(text => one_part(alder, date_at("18:00"), text)))
  with_tool(() => {
    expect run_command("- EUR/USD --places 4", input: input) == CommandResult {
      exit_code: 3,
      stdout: direct_rate("EUR/USD", "1.0850", "1.0852", "09:00:00"),
      stderr: warning(1, alder, "attachment, line 6", "a rate is zero")
        + warning(2, alder, "attachment", "its first row needs one column named pair")
        + warning(3, alder, "attachment", "its first row needs one column named tenor"),
    }
  })
}

test "a row of blank cells doesn't end its sheet" with scenarios {
  rows = """
    EUR/USD,1.0850,1.0852,2027-01-07T09:00:00Z
    ,,,
    USD/JPY,149.51,149.54,2027-01-07T09:00:00Z
    """
  input = mailbox([message(alder, [attached(rows)], date: date_at("09:05"))])
  with_tool(() => {
    expect run_command("- EUR/JPY --places 4", input: input) == CommandResult {
      stdout: "EUR/JPY bid 162.2183 ask 162.2809 oldest 2027-01-07T09:00:00Z\n"
        + "  EUR > USD  EUR/USD 1.0850 1.0852  2027-01-07T09:00:00Z  fx@alder.example\n"
        + "  USD > JPY  USD/JPY 149.51 149.54  2027-01-07T09:00:00Z  fx@alder.example\n",
    }
  })
}

test "of a sheet that may be cut, only the row that's left open is refused" {
  time = "1970-01-01T00:00:00Z"
  text = "note,time,pair,bid,ask\n,{time},EUR/USD,1,2\n\"two\nlines\",{time},GBP/USD,1,2"
  expect parse(text, from_ann, may_be_cut: true) == Sheet {
    quotes: [quoted("EUR/USD 1 2")],
    bad_rows: [BadRow { line: 3, problem: :unfinished }],
  }
}

test "wherever a sheet is cut, in whichever column, a quote that's read is the one that was sent" {
  stamp = "1970-01-01T09:00:00.25{each("Z", "+05:30", "-0330", "+01")}"
  columns = [("pair", "EUR/USD"), ("bid", "1.0850"), ("ask", "1.0852"), ("time", stamp[..])]
  first = each(0..4)
  turned = columns[first..] + columns[..first]
  header = "{turned.map(column => column.0).join(",")}\n"
  text = "{header}{turned.map(column => column.1).join(",")}\n"

  next_day = Origin { ..from_ann, sent: Moment.epoch() + 24h }
  sent = parse(text, next_day, may_be_cut: true).quotes
  expect sent.size == 1
  for size in header.size + 1..text.size {
    read = parse(text[..size], next_day, may_be_cut: true)
    expect read.quotes == sent or (read.quotes.is_empty() and read.bad_rows.size == 1)
  }
}

test "a tenor that's cut off isn't taken for spot" {
  cut = with_tenor(4, "tenor", "SPOT/NEXT").cut_text(each("OT/NEXT", "/NEXT")).0
  expect parse(cut, from_ann, may_be_cut: true)
    == Sheet { bad_rows: [BadRow { line: 2, problem: :unfinished }] }
  expect parse("{cut}\n", from_ann, may_be_cut: true) == Sheet { quotes: [quoted("EUR/USD 1 2")] }
}
