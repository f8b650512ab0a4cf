// The text that the treasurer reads.
import printf
import time { Timestamp }
import ./amount { Amount, Conversion, convert }
import ./arbitrage { Loop }
import ./cross
import ./fixed { Fixed }
import ./market { Market, Priced }
import ./quote { Leg, Pair, Quote }
import ./route
import ./selection { Selection }

// Says which quotes count, above the loops and rates. It's empty if no option chose among them.
pub fn heading(as_of: Moment?, selection: Selection, shows_counts: Bool) -> Text {
  var text = ""
  if as_of is some(time) { text += "As of {Timestamp.of(time)}\n" }
  if shows_counts { text += counts(selection) }
  if text.is_empty() { text } else { text + "\n" }
}

fn counts(selection: Selection) -> Text {
  excluded = selection.excluded.size
  overtaken = selection.overtaken.size
  standing = selection.remaining.size + excluded + overtaken
  "Set aside {excluded + overtaken} of {standing} standing quotes: "
    + "{excluded} excluded, {overtaken} overtaken.\n"
}

pub fn rate(pair: Pair, priced: Priced, amount: Amount?) -> Text {
  claim result.starts_with("{pair} bid {priced.rate.bid.text()} ask {priced.rate.ask.text()} ")

  // An amount goes along the legs that are printed, and adds nothing but its line above them.
  claim if amount is none { result == rate_line(pair, priced) + leg_lines(priced.path) }
  claim if amount is some(given) {
    result
      == rate_line(pair, priced)
        + amount_line(pair, convert(given, priced.path))
        + leg_lines(priced.path)
  }

  var text = rate_line(pair, priced)
  if amount is some(given) { text += amount_line(pair, convert(given, priced.path)) }
  text + leg_lines(priced.path)
}

fn rate_line(pair: Pair, priced: Priced) -> Text {
  oldest = Timestamp.of(route.oldest_time(priced.path))
  "{pair} bid {priced.rate.bid} ask {priced.rate.ask} oldest {oldest}\n"
}

fn amount_line(pair: Pair, converted: Conversion) -> Text {
  claim result
    == "  {converted.amount.text()} {pair.base}: sell for {converted.proceeds.text()} {pair.counter}, "
      + "buy for {converted.cost.text()} {pair.counter}\n"

  "  {converted.amount} {pair.base}: sell for {converted.proceeds} {pair.counter}, "
    + "buy for {converted.cost} {pair.counter}\n"
}

pub fn no_rate(pair: Pair, market: Market, selection: Selection) -> Text {
  reason = if market.links(pair) {
    "every path uses a quote from an arbitrage loop"
  } else if selection.links(pair) {
    "every path uses an excluded quote"
  } else {
    "no quotes link these currencies"
  }

  "{pair} no rate: {reason}\n"
}

// Each loop, and then a summary. It's empty if there are no loops.
pub fn arbitrage(loops: [Loop]) -> Text {
  var text = "", loop_counts = Map<Quote, Int>()
  for found in loops {
    text += "Arbitrage loop gains {basis_points_gained(found)} bp\n{leg_lines(found.legs)}"
    for leg in found.legs { loop_counts.increment(leg.quote.value) }
  }

  most = loop_counts.values().max() else return text
  text += "{loop_counts.size} quotes are left out of every path.\n"

  // One wrong quote can take many sound ones with it, so point it out.
  if loop_counts.entry_list().filter(entry => entry.value == most) is [suspect] {
    text += "This one is in {most} of the {loops.size} loops: {describe(suspect.key)}\n"
  }

  text + "\n"
}

// It's rounded up to two places, so that it never looks to be within the tolerance.
fn basis_points_gained(found: Loop) -> Fixed {
  returned = fixed.round_up(cross.exact_bid(found.legs), 6)
  units = returned.units.checked_sub(fixed.power_of_ten(6)) else panic("a loop returns more than 1")
  Fixed { units, places: 2 }
}

fn leg_lines(legs: [Leg]) -> Text {
  legs.map(leg => "  {leg.from()} > {leg.to()}  {describe(leg.quote.value)}\n").join("")
}

fn describe(quote: Quote) -> Text {
  dealer = printf.replace_control_chars(quote.dealer)
  "{quote.pair} {quote.bid} {quote.ask}  {Timestamp.of(quote.time)}  {dealer}"
}
