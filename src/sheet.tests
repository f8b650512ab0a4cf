import ./samples { quoted }

const from_ann = Origin { dealer: "ann", sent: Moment.epoch() }

test "columns are found by name, whatever their order, case and separator" {
  text = each(
    "pair,bid,ask,time\nEUR/USD,1.08,1.09,1970-01-01T00:05:00Z",
    "\u{feff}Time; Ask ;Note;BID;Pair\r\n1970-01-01T01:05:00+01:00; 1.09 ;\"a;b\";1.08;eurusd\r\n;;;;\r\n",
    "pair\tbid\task\ttime\n\nEUR/USD\t1.08\t1.09\t1970-01-01 00:05:00Z\n",
  )

  expect parse(text, from_ann) == Sheet { quotes: [quoted("EUR/USD 1.08 1.09", 5)] }
}

table Flawed    | row: Str                                 | problem: RowProblem {
  decimal_comma | "EUR/USD,1,08,1,09,1970-01-01T00:00:00Z" | :cell_count
  short         | "EUR/USD,1.08"                           | :cell_count
  same_currency | "USD/USD,1,1,1970-01-01T00:00:00Z"       | :pair
  negative      | "EUR/USD,-1,1,1970-01-01T00:00:00Z"      | :bid
  one_sided     | "EUR/USD,1,,1970-01-01T00:00:00Z"        | :ask
  zero          | "EUR/USD,0,1,1970-01-01T00:00:00Z"       | :zero
  crossed       | "EUR/USD,1.09,1.08,1970-01-01T00:00:00Z" | :bid_above_ask
  no_zone       | "EUR/USD,1,1,1970-01-01T00:00:00"        | :time
  too_late      | "EUR/USD,1,1,1970-01-02T00:00:01Z"       | :future
}

test "a bad row is reported by its line, and the others are kept" {
  flawed = each(Flawed.all)
  text = "pair,bid,ask,time\n{flawed.row}\nGBP/USD,1.2,1.3,1970-01-02T00:00:00Z\n"
  expect parse(text, from_ann) == Sheet {
    quotes: [quoted("GBP/USD 1.2 1.3", 24 * 60)],
    bad_rows: [BadRow { line: 2, problem: flawed.problem }],
  }
}

test "of a sheet that may be cut, only the row that's left open is refused" {
  time = "1970-01-01T00:00:00Z"
  text = "note,time,pair,bid,ask\n,{time},EUR/USD,1,2\n\"two\nlines\",{time},GBP/USD,1,2"
  expect parse(text, Origin { ..from_ann, may_be_cut: true }) == Sheet {
    quotes: [quoted("EUR/USD 1 2")],
    bad_rows: [BadRow { line: 3, problem: :unfinished }],
  }
}

test "a missing or repeated column, or broken quoting, fails the sheet" {
  expect parse("", from_ann) fails ColumnError { name: "pair" }
  expect parse("pair,bid,time\n", from_ann) fails ColumnError { name: "ask" }
  expect parse("pair,bid,Bid,ask,time\n", from_ann) fails ColumnError { name: "bid" }
  expect parse("pair,bid,ask,time\n\"EUR/USD,1,1\n", from_ann) fails csv.ParseError { .. }
}

test "wherever a sheet is cut, in whichever column, a quote that's read is the one that was sent" {
  stamp = "1970-01-01T09:00:00.25{each("Z", "+05:30", "-0330", "+01")}"
  columns = [("pair", "EUR/USD"), ("bid", "1.0850"), ("ask", "1.0852"), ("time", stamp[..])]
  first = each(0..4)
  turned = columns[first..] + columns[..first]
  header = "{turned.map(column => column.0).join(",")}\n"
  text = "{header}{turned.map(column => column.1).join(",")}\n"

  may_be_cut = Origin { ..from_ann, may_be_cut: true }
  sent = parse(text, may_be_cut).quotes
  expect sent.size == 1
  for size in header.size + 1..text.size {
    read = parse(text[..size], may_be_cut)
    expect read.quotes == sent or (read.quotes.is_empty() and read.bad_rows.size == 1)
  }
}

test "a footer with commas doesn't spoil a sheet that's separated by semicolons" {
  text = """
    pair;bid;ask;time
    EUR/USD;1.08;1.09;1970-01-01T00:00:00Z
    Indicative only, not an offer
    Call us, any time
    Alder Bank, London
    """
  expect parse(text, from_ann) == Sheet {
    quotes: [quoted("EUR/USD 1.08 1.09")],
    bad_rows: [3, 4, 5].map(line => BadRow { line, problem: :cell_count }),
  }
}

table Mark  | text: Str {
  comma     | ","
  semicolon | ";"
  tab       | "\t"
  bar       | "|"
}

// A line of prose, which this many of one mark divide.
data Stray { mark: Mark, count: Few }
type Few = u8 where it <= 5

test "stray lines cost only themselves, whatever the separator" (mark: Mark, strays: List<Stray>) {
  header = each("pair,bid,ask,time", "\"pair\",\"bid\",\"ask\",\"time\"")
  var text = "{header}\nEUR/USD,1,2,1970-01-01T00:00:00Z\n".replace(",", mark.text)
  for stray in strays {
    text += "word{stray.mark.text} ".repeat(stray.count) + "end\n"
  }

  read = parse(text, from_ann)
  expect read.quotes == [quoted("EUR/USD 1 2")] and read.bad_rows.size == strays.size
}
