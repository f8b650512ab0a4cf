// Reads a rate sheet: a table whose first row that isn't blank names the columns pair, bid, ask and
// time. It may have a tenor column too.
import csv
import time
import ./fixed { Fixed }
import ./quote { Pair, Quote }

// A dealer's address. Without one, different dealers' quotes would replace each other.
pub type Dealer = Text where it.size > 0

// Who sent a sheet, and when, if the mail says.
pub data Origin { dealer: Dealer, sent: Moment? }

// A quote from the future would win every comparison, and replace its dealer's real ones. This
// much allows for a wrong clock.
const clock_allowance = 15m

const column_names: List<Text> = ["pair", "bid", "ask", "time"]
const separators: List<csv.Separator> = [',', ';', '\t', '|']
const any_separator = ascii_set_where(c => separators.any(separator => separator == c))
const padding = ascii_set(" \"")
const not_letters = ascii_set_where(c => c is not 'a'..='z')

pub data Sheet { quotes: List<Quote> = [], bad_rows: List<BadRow> = [] }
pub data BadRow { line: Size, problem: RowProblem }

pub table RowProblem | message: Str {
  cell_count         | "the row doesn't have one cell for each column"
  tenor              | "the tenor isn't spot"
  pair               | "the pair isn't two different currencies, such as EUR/USD"
  bid                | "the bid isn't a decimal number, such as 1.0850"
  ask                | "the ask isn't a decimal number, such as 1.0852"
  zero               | "a rate is zero"
  bid_above_ask      | "the bid is above the ask"
  time               | "the time isn't a date and time with a zone, such as 2027-01-07T09:30:00Z"
  future             | "the time is more than 15 minutes after the mail was sent"
  unfinished         | "the mail ends in this row's last cell, which may have been cut short"
}

// The header lacks a column of this name that a sheet needs, or has two.
pub data ColumnError { name: Text }

pub ColumnError is Shown {
  fn text(self) -> Text { "its first row needs one column named {@name}" }
}

data Columns { count: Size, pair: Size, bid: Size, ask: Size, time: Size, tenor: Size? }

// Whether the heading spells tenor in any case, once all but the letters A to Z and digits is left
// out.
spec fn says_tenor(heading: Str) -> Bool {
  heading.bytes.filter(c => c is 'a'..='z' | 'A'..='Z' | '0'..='9').lower_ascii() == "tenor".bytes
}

// Whether the row says SP or SPOT under every heading that says tenor.
spec fn is_spot_row(header: [Text], cells: [Text]) -> Bool {
  every at, name in header {
    if says_tenor(name) {
      at < cells.size and cells[at].trim().lower_ascii() is "sp" | "spot"
    }
  }
}

// A bad row spoils only itself. A bad header, or quoting that hides where rows end, fails the
// sheet. `may_be_cut` means that nothing shows where the text should end, as a boundary would.
pub fn parse(text: Str, origin: Origin, may_be_cut: Bool = false) -> Sheet {
  // Every row below the header is tried, to the sheet's end, unless all its cells are blank.
  claim if succeeds { last csv.Reader.next returned false }
  claim if succeeds {
    after find_columns returned _ {
      after csv.Reader.next(rows) returned true {
        rows.row.all(cell => cell.is_blank()) or parse_row(cells: rows.row) called
      }
    }
  }

  // Each row that's tried gives its quote, or else is reported.
  claim if succeeds {
    every parse_row(_, _, _, _) returned quote { result.quotes.has(quote) }
  }

  claim if succeeds {
    parse_row.calls.size == result.quotes.size + result.bad_rows.size
      and result.bad_rows.size == parse_row.calls.count(call => call.result is none)
  }

  // Every quote comes from a row, and only a spot row gives one.
  claim if succeeds {
    every quote in result.quotes { parse_row returned quote }
  }

  claim every parse_row(cells, _, _, _) returned _ {
    every find_columns(header) returned _ { is_spot_row(header, cells) }
  }

  // No quote is from more than 15 minutes after its mail.
  claim if succeeds and origin.sent is some(sent) {
    every quote in result.quotes { quote.time <= sent + 15m }
  }

  table_text = empty_blank_rows_above_header(text)
  var reader = csv.reader(table_text, separator_of(table_text))
  columns = find_columns(if reader.next() { reader.row } else { [] })

  last_line = text.count("\n") + 1  // It's empty if the last row was ended.
  var sheet = Sheet {}
  while reader.next() {
    invariant parse_row.calls.size == sheet.quotes.size + sheet.bad_rows.size
    invariant sheet.bad_rows.size == parse_row.calls.count(call => call.result is none)

    if reader.row.all(cell => cell.is_blank()) { continue }
    is_left_open = may_be_cut and end_line(reader) == last_line
    quote = parse_row(reader.row, columns, origin, is_left_open) catch problem {
      sheet.bad_rows.push(BadRow { line: reader.line, problem })
      continue
    }

    sheet.quotes.push(quote)
  }

  sheet
}

// Leaves just their line ends. A reader passes over empty lines but still counts them, so it finds
// the header first, and every report has the line's number in the sheet as it was sent.
fn empty_blank_rows_above_header(text: Str) -> Text {
  below = below_blank_rows(text)
  above = text[..text.size - below.size]
  "\n".repeat(above.count("\n")) + below
}

// What's left after the rows at the top whose cells are all blank, whichever separator each has.
fn below_blank_rows(text: Str) -> Str {
  var rest = text
  while blank_row_end(rest) is some(line) {
    for _ in 0..line { rest = rest.cut('\n').1 else "" }
  }

  rest
}

// The line on which the first row ends, if it's blank.
fn blank_row_end(text: Str) -> Int? {
  for separator in separators {
    var reader = csv.reader_with_blank_lines(text.trim_prefix("\u{feff}"), separator)
    has_row = reader.next() catch _ { continue }
    if has_row and reader.row.all(cell => cell.is_blank()) { return end_line(reader) }
  }

  none
}

// The header alone decides, so that no bad row can spoil the others.
fn separator_of(text: Str) -> csv.Separator {
  separators.max_by(separator => count_named_columns(text, separator))
    else panic("there are separators")
}

// A column counts even if it's repeated, so that `find_columns` can report that.
fn count_named_columns(text: Str, separator: csv.Separator) -> Size {
  var reader = csv.reader(text, separator)
  _ = reader.next() catch _ { return 0 }  // Quoting can look broken under the wrong separator.
  column_names.count(name => reader.row.any(heading => name_in(heading) == name))
}

// The name by which a heading is matched to one of `column_names`, whenever a sheet is read.
fn name_in(heading: Str) -> Text { heading.trim().lower_ascii() }

fn end_line(reader: csv.Reader) -> Int { reader.line + reader.row.sum(cell => cell.count("\n")) }

fn find_columns(header: [Text]) -> Columns {
  claim if succeeds {
    header[result.bid].trim().lower_ascii() == "bid"
      and header[result.ask].trim().lower_ascii() == "ask"
  }

  claim if succeeds {
    every at, name in header { says_tenor(name) == (result.tenor == at) }
  }

  names = header.map(heading => name_in(heading))
  Columns {
    count: names.size,
    pair: find_column(names, "pair"),
    bid: find_column(names, "bid"),
    ask: find_column(names, "ask"),
    time: find_column(names, "time"),
    tenor: find_tenor(header),
  }
}

fn find_column(names: [Text], name: Str) -> Size {
  at = names.find(name) else fail ColumnError { name }
  if names[at + 1..].has(name) { fail ColumnError { name } }
  at
}

// This heading is meant to be matched more loosely than by `name_in`. A stray mark in any other
// gets the sheet reported. But a sheet needn't have a tenor, so one here would let forwards pass
// for spot.
fn find_tenor(header: [Text]) -> Size? {
  at = try header.find_where(heading => is_tenor(heading))
  if header[at + 1..].any(heading => is_tenor(heading)) { fail ColumnError { name: "tenor" } }
  at
}

fn is_tenor(heading: Str) -> Bool {
  heading.bytes.filter(c => c.is_letter() or c.is_digit()).lower_ascii() == "tenor".bytes
}

// A row is left open if the mail stops in it, with no line end or boundary to show that it's whole.
fn parse_row(cells: [Text], columns: Columns, origin: Origin, is_left_open: Bool) -> Quote {
  claim if succeeds { result.dealer == origin.dealer }

  // The prices are the numbers that their own cells spell, digit for digit.
  claim if succeeds {
    result.bid.is_written_as(cells[columns.bid].trim())
      and result.ask.is_written_as(cells[columns.ask].trim())
  }

  claim if succeeds and columns.tenor is some(at) {
    at < cells.size and cells[at].trim().lower_ascii() is "sp" | "spot"
  }

  claim if succeeds and origin.sent is some(sent) { result.time <= sent + 15m }

  if cells.size != columns.count { fail RowProblem.cell_count }

  // This comes before the rates, since a forward may be quoted in points, which can be negative.
  if columns.tenor is some(at) and cells[at].trim().lower_ascii() is not "sp" | "spot" {
    fail RowProblem.tenor
  }

  if is_left_open and could_go_on(cells, columns) { fail RowProblem.unfinished }

  pair = Pair.read(cells[columns.pair].trim()) else fail RowProblem.pair
  bid = Fixed.read(cells[columns.bid].trim()) else fail RowProblem.bid
  ask = Fixed.read(cells[columns.ask].trim()) else fail RowProblem.ask
  stamp = time.parse(cells[columns.time].trim()) else fail RowProblem.time
  if origin.sent is some(sent) and stamp > sent + clock_allowance { fail RowProblem.future }

  Quote(origin.dealer, pair, bid, ask, stamp) catch e {
    fail match e {
      :zero => RowProblem.zero
      :bid_above_ask => RowProblem.bid_above_ask
    }
  }
}

// Whether the row's last cell could have lost its end and still be valid. Any rate could, and so
// could a time whose offset has no minutes, or a tenor such as SPOT/NEXT.
fn could_go_on(cells: [Text], columns: Columns) -> Bool {
  last = columns.count - 1
  if last == columns.time { return time.parse("{cells[last].trim()}30") is not none }

  last == columns.bid or last == columns.ask or columns.tenor == last
}

// Whether the first line below any blank rows has the words bid and ask, as a sheet's header does.
// This is meant to be much looser than `find_columns`. It only gets an attachment tried as a sheet,
// so that one with a bad header is reported and not passed over.
pub fn first_line_says_bid_and_ask(text: Str) -> Bool {
  first_line = below_blank_rows(text).trim_start().cut('\n').0
  words = first_line.lower_ascii().split_in(not_letters).list()
  words.has("bid") and words.has("ask")
}

// Whether any line has a cell for each column that a sheet needs. This too only gets an attachment
// tried, and the text may not be CSV at all. So it takes every separator at once, and trims quotes
// and spaces from a cell without parsing it.
pub fn has_header_on_any_line(text: Str) -> Bool {
  text.lower_ascii().lines().any(line => {
    column_names.all(name => {
      line.contains(name)
        and line.split_in(any_separator).any(cell => cell.trim_chars(padding) == name)
    })
  })
}
