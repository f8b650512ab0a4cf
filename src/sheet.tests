import ./samples { quoted }

const from_ann = Origin { dealer: "ann", sent: Moment.epoch() }

test "columns are found by name, whatever their order, case and separator" {
  text = each(
    "pair,bid,ask,time\nEUR/USD,1.08,1.09,1970-01-01T00:05:00Z",
    "\u{feff}Time; Ask ;Note;BID;Pair\r\n1970-01-01T01:05:00+01:00; 1.09 ;\"a;b\";1.08;eurusd\r\n;;;;\r\n",
    "pair\tbid\task\ttime\n\nEUR/USD\t1.08\t1.09\t1970-01-01 00:05:00Z\n",
  )

  expect parse(text, from_ann) == Sheet { quotes: [quoted("EUR/USD 1.08 1.09", 5)] }
}

table Flawed    | row: Str                                 | problem: RowProblem {
  decimal_comma | "EUR/USD,1,08,1,09,1970-01-01T00:00:00Z" | :cell_count
  short         | "EUR/USD,1.08"                           | :cell_count
  same_currency | "USD/USD,1,1,1970-01-01T00:00:00Z"       | :pair
  negative      | "EUR/USD,-1,1,1970-01-01T00:00:00Z"      | :bid
  one_sided     | "EUR/USD,1,,1970-01-01T00:00:00Z"        | :ask
  zero          | "EUR/USD,0,1,1970-01-01T00:00:00Z"       | :zero
  crossed       | "EUR/USD,1.09,1.08,1970-01-01T00:00:00Z" | :bid_above_ask
  no_zone       | "EUR/USD,1,1,1970-01-01T00:00:00"        | :time
  too_late      | "EUR/USD,1,1,1970-01-01T00:15:01Z"       | :future
}

test "a bad row is reported by its line, and the others are kept" {
  flawed = each(Flawed.all)
  text = "pair,bid,ask,time\n{flawed.row}\nGBP/USD,1.2,1.3,1970-01-01T00:15:00Z\n"
  expect parse(text, from_ann) == Sheet {
    quotes: [quoted("GBP/USD 1.2 1.3", 15)],
    bad_rows: [BadRow { line: 2, problem: flawed.problem }],
  }
}

test "of a sheet that may be cut, only the row that's left open is refused" {
  time = "1970-01-01T00:00:00Z"
  text = "note,time,pair,bid,ask\n,{time},EUR/USD,1,2\n\"two\nlines\",{time},GBP/USD,1,2"
  expect parse(text, Origin { ..from_ann, may_be_cut: true }) == Sheet {
    quotes: [quoted("EUR/USD 1 2")],
    bad_rows: [BadRow { line: 3, problem: :unfinished }],
  }
}

test "a missing or repeated column, or broken quoting, fails the sheet" {
  expect parse("", from_ann) fails ColumnError { name: "pair" }
  expect parse("pair,bid,time\n", from_ann) fails ColumnError { name: "ask" }
  expect parse("pair,bid,Bid,ask,time\n", from_ann) fails ColumnError { name: "bid" }
  expect parse("pair,bid,ask,time\n\"EUR/USD,1,1\n", from_ann) fails csv.ParseError { .. }
}

test "wherever a sheet is cut, in whichever column, a quote that's read is the one that was sent" {
  stamp = "1970-01-01T09:00:00.25{each("Z", "+05:30", "-0330", "+01")}"
  columns = [("pair", "EUR/USD"), ("bid", "1.0850"), ("ask", "1.0852"), ("time", stamp[..])]
  first = each(0..4)
  turned = columns[first..] + columns[..first]
  header = "{turned.map(column => column.0).join(",")}\n"
  text = "{header}{turned.map(column => column.1).join(",")}\n"

  may_be_cut = Origin { ..from_ann, sent: Moment.epoch() + 24h, may_be_cut: true }
  sent = parse(text, may_be_cut).quotes
  expect sent.size == 1
  for size in header.size + 1..text.size {
    read = parse(text[..size], may_be_cut)
    expect read.quotes == sent or (read.quotes.is_empty() and read.bad_rows.size == 1)
  }
}

test "a footer with commas doesn't spoil a sheet that's separated by semicolons" {
  text = """
    pair;bid;ask;time
    EUR/USD;1.08;1.09;1970-01-01T00:00:00Z
    Indicative only, not an offer
    Call us, any time
    Alder Bank, London
    """
  expect parse(text, from_ann) == Sheet {
    quotes: [quoted("EUR/USD 1.08 1.09")],
    bad_rows: [3, 4, 5].map(line => BadRow { line, problem: :cell_count }),
  }
}

table Mark  | text: Str {
  comma     | ","
  semicolon | ";"
  tab       | "\t"
  bar       | "|"
}

// A line of prose, which this many of one mark divide.
data Stray { mark: Mark, count: Few }
type Few = u8 where it <= 5

test "stray lines cost only themselves, whatever the separator" (mark: Mark, strays: List<Stray>) {
  header = each("pair,bid,ask,time", "\"pair\",\"bid\",\"ask\",\"time\"")
  var text = "{header}\nEUR/USD,1,2,1970-01-01T00:00:00Z\n".replace(",", mark.text)
  for stray in strays {
    text += "word{stray.mark.text} ".repeat(stray.count) + "end\n"
  }

  read = parse(text, from_ann)
  expect read.quotes == [quoted("EUR/USD 1 2")] and read.bad_rows.size == strays.size
}

// A sheet of one row, whose tenor column is at this position.
fn with_tenor(position: Size, heading: Str, tenor: Str) -> Text {
  var header: List<Text> = ["pair", "bid", "ask", "time"]
  var cells: List<Text> = ["EUR/USD", "1", "2", "1970-01-01T00:00:00Z"]
  header.insert(position, heading)
  cells.insert(position, tenor)
  "{header.join(",")}\n{cells.join(",")}\n"
}

test "a spot row is a quote, in any case and with spaces around its tenor" {
  text = with_tenor(each(0..=4), each("tenor", " TENOR "), each("SP", "SPOT", " sp ", "Spot"))
  expect parse(text, from_ann) == Sheet { quotes: [quoted("EUR/USD 1 2")] }
}

test "a row whose tenor is blank, or anything but spot, is a bad row" {
  tenor = each("3M", "TOM", "", " ", "S", "SPO", "SP OT", "SPOT/NEXT")
  text = with_tenor(each(0..=4), each("tenor", " Tenor "), tenor)
  expect parse(text, from_ann) == Sheet { bad_rows: [BadRow { line: 2, problem: :tenor }] }
}

test "a forward that's quoted in points is reported for its tenor, and a blank row isn't" {
  text = "pair,tenor,bid,ask,time\n,,,,\nUSD/JPY,3M,-152,-151,1970-01-01T00:00:00Z\n"
  expect parse(text, from_ann) == Sheet { bad_rows: [BadRow { line: 3, problem: :tenor }] }
}

test "two tenor columns fail the sheet, and a tenor under another name is ignored" {
  expect parse(with_tenor(0, "tenor,Tenor", "SP,SP"), from_ann) fails ColumnError { name: "tenor" }
  expect parse(with_tenor(0, each("term", "tenors"), "3M"), from_ann)
    == Sheet { quotes: [quoted("EUR/USD 1 2")] }
}

test "a tenor that's cut off isn't taken for spot" {
  may_be_cut = Origin { ..from_ann, may_be_cut: true }
  cut = with_tenor(4, "tenor", "SPOT/NEXT").cut_text(each("OT/NEXT", "/NEXT")).0
  expect parse(cut, may_be_cut) == Sheet { bad_rows: [BadRow { line: 2, problem: :unfinished }] }
  expect parse("{cut}\n", may_be_cut) == Sheet { quotes: [quoted("EUR/USD 1 2")] }
}

// Any characters but the letters A to Z and digits.
fn marks(chars: [Char]) -> Text {
  chars.filter(c => c is not 'a'..='z' | 'A'..='Z' | '0'..='9').map(c => "{c}").join("")
}

test "no marks around a tenor's heading let a forward through" (
  before: List<Char>,
  after: List<Char>,
) {
  heading = "{marks(before)}{each("tenor", "TENOR", "Ten\u{ad}or")}{marks(after)}"
  position = each(0, 2, 4)
  in_quotes = "\"{heading.replace("\"", "\"\"")}\""
  expect parse(with_tenor(position, in_quotes, "SP"), from_ann).quotes == [quoted("EUR/USD 1 2")]
  expect parse(with_tenor(position, in_quotes, "3M"), from_ann).bad_rows.map(bad => bad.problem)
    == [:tenor]
  expect parse(with_tenor(position, "{in_quotes},tenor", "SP,SP"), from_ann) fails ColumnError {
    name: "tenor",
  }

  // Without quotes, the marks may spoil the sheet. A line feed before the word would put it in the
  // second row, where it's no heading.
  in_first_row = marks(before).replace("\n", "") + heading[marks(before).size..]
  bare = parse(with_tenor(position, in_first_row, "3M"), from_ann) catch _ { Sheet {} }
  expect bare.quotes.is_empty()
}

test "marks count in every heading but the tenor's, and in a tenor's cell" {
  expect parse(with_tenor(0, each("tenor 2", "tenor (days)", "t\u{e9}nor"), "3M"), from_ann)
    == Sheet { quotes: [quoted("EUR/USD 1 2")] }
  expect parse("pair,bid\u{a0},ask,time\n", from_ann) fails ColumnError { name: "bid" }
  expect parse(with_tenor(0, "tenor", each("SP\u{a0}", "S.P.")), from_ann)
    == Sheet { bad_rows: [BadRow { line: 2, problem: :tenor }] }
}

table BlankCell | text: Str {
  empty         | ""
  spaces        | "  "
  invisible     | "\u{a0}\u{200b}"
  byte_order    | "\u{feff}"
  in_quotes     | "\"\""
  two_lines     | "\" \n\""
}

data BlankRow { mark: Mark, cells: List<BlankCell>, has_crlf: Bool }

fn BlankRow.text(self) -> Text {
  @cells.map(cell => cell.text).join(@mark.text) + if @has_crlf { "\r\n" } else { "\n" }
}

test "blank rows above the header change nothing but the line numbers" (
  mark: Mark,
  rows: List<BlankRow>,
) {
  above = each("", "\u{feff}") + rows.map(row => row.text()).join("")
  stamp = "1970-01-01T00:00:00Z"
  text = "time,pair,bid,ask\n{stamp},EUR/USD,1,2\nbad\n{stamp},GBP/USD,1,2".replace(",", mark.text)
  lines = above.count("\n")
  expect parse(above + text, Origin { ..from_ann, may_be_cut: true }) == Sheet {
    quotes: [quoted("EUR/USD 1 2")],
    bad_rows: [
      BadRow { line: lines + 3, problem: :cell_count },
      BadRow { line: lines + 4, problem: :unfinished },
    ],
  }

  expect parse("{above}{text}\n\"", from_ann) fails csv.ParseError { line: lines + 5, .. }
  expect is_likely("{above}pair,bid,ask\n")
}

test "a title among the blank rows still fails the sheet" (above: List<BlankRow>, below: BlankRow) {
  title = each("Alder Bank", ",,Rates,", "\",\"", "-")
  text = "{above.map(row => row.text()).join("")}{title}\n{below.text()}pair,bid,ask,time\n"
  expect parse(text, from_ann) fails ColumnError { name: "pair" }
}

test "a sheet of nothing but blank rows has no header" (rows: List<BlankRow>) {
  text = rows.map(row => row.text()).join("") + each("", ",,,")
  expect parse(text, from_ann) fails ColumnError { name: "pair" }
}
