// A slow, plain version of the rules for which quotes count. It shares no code with the program.
import random { Rng }
import ./sample_mail { mailbox, rates_from }

// A row that's stamped at this minute past nine, with no spread.
pub data Row { dealer: Text, base: Text, counter: Text, price: Text, minute: Int }

pub data Named { dealer: Text, currencies: List<Text> }  // With no currencies, it's every pair.
pub data Choice { as_of: Int?, excluded: List<Named>, overtaken_after: Int? }

pub const currencies: List<Text> = ["EUR", "USD", "JPY", "GBP", "CHF"]

// There are few dealers, currencies and times, so repeats, ties and chains are common.
pub fn draw_row(edit rng: Rng) -> Row {
  base = rng.below(5)
  Row {
    dealer: "bank{rng.below(3)}@x",
    base: currencies[base],
    counter: currencies[(base + 1 + rng.below(4)) % 5],
    price: if rng.below(6) == 0 { "1.1" } else { "1" },
    minute: rng.below(6),
  }
}

pub fn draw_choice(edit rng: Rng) -> Choice {
  excluded = List.filled_by(rng.below(3), _ => {
    row = draw_row(edit rng)
    Named {
      dealer: row.dealer,
      currencies: if rng.below(2) == 0 { [] } else { [row.base, row.counter] },
    }
  })

  Choice {
    as_of: if rng.below(2) == 0 { none } else { rng.below(6) },
    excluded,
    overtaken_after: if rng.below(3) == 0 { none } else { rng.below(3) },
  }
}

pub fn Named.has(self, row: Row) -> Bool {
  @dealer == row.dealer and @currencies.all(code => code == row.base or code == row.counter)
}

pub fn links(rows: [Row], from: Str, to: Str) -> Bool {
  var reached: List<Text> = [from]
  for _ in currencies {
    for row in rows {
      if reached.has(row.base) { reached.push_unique(row.counter) }
      if reached.has(row.counter) { reached.push_unique(row.base) }
    }
  }

  reached.any(code => code == to)
}

// The quotes that are left after each stage.
pub data Stages { standing: List<Row>, kept: List<Row>, remaining: List<Row> }

pub fn choose(rows: [Row], choice: Choice) -> Stages {
  sent = Set.of(rows).keys().filter(row => row.minute <= (choice.as_of else row.minute))
  standing = sent.filter(row => {
    not sent.any(
      later => later.minute > row.minute
        and Row { ..later, price: row.price, minute: row.minute } == row
    )
  })

  kept = standing.filter(row => not choice.excluded.any(named => named.has(row)))
  remaining = kept.filter(row => {
    lead = choice.overtaken_after else return true
    not links(kept.filter(newer => newer.minute > row.minute + lead), row.base, row.counter)
  })

  Stages { standing, kept, remaining }
}

// A mailbox that has a message for each row.
pub fn mail_of(rows: [Row]) -> Text {
  mailbox(rows.map(row => {
    prices = "{row.base}/{row.counter},{row.price},{row.price}"
    rates_from(row.dealer, "09:10", ["{prices},09:0{row.minute}:00"])
  }))
}

// Each option that the choice needs, with a space before it.
pub fn options_of(choice: Choice) -> List<Text> {
  var options = choice.excluded.map(named => {
    pair = if named.currencies.is_empty() { "" } else { ":{named.currencies.join("/")}" }
    " --exclude {named.dealer}{pair}"
  })

  if choice.as_of is some(minute) { options.push(" --as-of 2027-01-07T09:0{minute}:00Z") }
  if choice.overtaken_after is some(minutes) { options.push(" --overtaken-after {minutes}m") }
  options
}
