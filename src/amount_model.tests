// A plain version of --amount, which works from the legs that a run without it printed. It shares
// no code with the program, and knows only choice_model's prices: 1 and 1.1, with no spread.

pub fn money(cents: Int) -> Text { "{cents / 100}.{(cents % 100).zero_pad(2)}" }

pub fn with_amount(output: Str, cents: Int) -> Text {
  lines = output.lines()
  var text = ""
  for at, line in lines {
    text += "{line}\n"
    if line.words().get(1) == "bid" {
      text += amount_line(line[..3], line[4..7], lines[at + 1..], cents)
    }
  }

  text
}

fn amount_line(from: Str, to: Str, below: [Str], cents: Int) -> Text {
  var top = cents, bottom = 1
  for line in below {
    [start, ">", _, pair, price, ..] = line.words().list() else break
    tenths = if price == "1.1" { 11 } else { 10 }
    top *= if pair.starts_with(start) { tenths } else { 10 }
    bottom *= if pair.starts_with(start) { 10 } else { tenths }
  }

  "  {money(cents)} {from}: sell for {money(top / bottom)} {to}, "
    + "buy for {money(top.ceil_div(bottom))} {to}\n"
}
