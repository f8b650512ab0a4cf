import random
import server/scenarios { CommandResult, run_command }
import ./amount_model
import ./choice_model as model
import ./main { warning, with_tool }
import ./sample_mail { alder, birch, cedar, mailbox, rates_from }
import ./samples { forward, inverted, number }

fn shown(amount: Str, path: [Leg]) -> Text {
  converted = convert(number(amount), path)
  "{converted.amount} {converted.proceeds} {converted.cost}"
}

test "a sale is rounded down and a purchase up, however near the other side is" {
  expect shown("1", [forward("EUR/USD 1.0899 1.0901")]) == "1.00 1.08 1.10"
}

test "nothing is rounded on the way" {
  expect shown("3", [inverted("USD/EUR 3 3")]) == "3.00 1.00 1.00"
  expect shown("0.01", [inverted("USD/EUR 3 3"), forward("USD/JPY 300 600")]) == "0.01 1.00 2.00"
}

test "a sale can bring nothing, but a purchase always costs something" {
  expect shown("0.5", [inverted("USD/IDR 15800 15810")]) == "0.50 0.00 0.01"
}

fn euro_to_yen() -> Text {
  mailbox([
    rates_from(alder, "18:00", ["EUR/USD,1.0850,1.0852,09:00:00"]),
    rates_from(birch, "18:00", ["USD/JPY,150.00,150.05,09:05:00"]),
  ])
}

test "an amount's line is under the rate's, and above its legs" with scenarios {
  expected = """
    EUR/JPY bid 162.7500000000 ask 162.8342600000 oldest 2027-01-07T09:00:00Z
      1000000.00 EUR: sell for 162750000.00 JPY, buy for 162834260.00 JPY
      EUR > USD  EUR/USD 1.0850 1.0852  2027-01-07T09:00:00Z  fx@alder.example
      USD > JPY  USD/JPY 150.00 150.05  2027-01-07T09:05:00Z  rates@birch.example

    """
  amount = each("1000000", "1000000.0", "001000000.00")
  with_tool(() => {
    expect run_command("- EUR/JPY --amount {amount}", input: euro_to_yen())
      == CommandResult { stdout: expected }
  })
}

test "an amount is of each pair's first currency, and needs a rate" with scenarios {
  input = mailbox([
    rates_from(alder, "18:00", ["EUR/USD,1.2500,1.2800,09:00:00"]),
    rates_from(birch, "18:00", ["USD/JPY,150.00,150.10,09:05:00"]),
  ])

  expected = """
    USD/EUR bid 0.7812500000 ask 0.8000000000 oldest 2027-01-07T09:00:00Z
      1600.00 USD: sell for 1250.00 EUR, buy for 1280.00 EUR
      USD > EUR  EUR/USD 1.2500 1.2800  2027-01-07T09:00:00Z  fx@alder.example
    EUR/CHF no rate: no quotes link these currencies
    USD/JPY bid 150.0000000000 ask 150.1000000000 oldest 2027-01-07T09:05:00Z
      1600.00 USD: sell for 240000.00 JPY, buy for 240160.00 JPY
      USD > JPY  USD/JPY 150.00 150.10  2027-01-07T09:05:00Z  rates@birch.example

    """
  with_tool(() => {
    expect run_command("- USD/EUR EUR/CHF USD/JPY --amount 1600", input: input)
      == CommandResult { exit_code: 1, stdout: expected }
  })
}

test "a loop gets no amount, and nor does a pair that it leaves with no rate" with scenarios {
  input = mailbox([
    rates_from(cedar, "18:00", ["USD/TRY,32.41,32.45,10:31:00"]),
    rates_from(alder, "18:00", ["USD/TRY,32.10,32.14,09:03:00"]),
    rates_from(birch, "18:00", ["USD/JPY,150.00,150.05,09:05:00"]),
  ])

  expected = """
    Arbitrage loop gains 84.01 bp
      USD > TRY  USD/TRY 32.41 32.45  2027-01-07T10:31:00Z  desk@cedar.example
      TRY > USD  USD/TRY 32.10 32.14  2027-01-07T09:03:00Z  fx@alder.example
    2 quotes are left out of every path.

    USD/JPY bid 150.00 ask 150.05 oldest 2027-01-07T09:05:00Z
      2500.40 USD: sell for 375060.00 JPY, buy for 375185.02 JPY
      USD > JPY  USD/JPY 150.00 150.05  2027-01-07T09:05:00Z  rates@birch.example
    USD/TRY no rate: every path uses a quote from an arbitrage loop

    """
  with_tool(() => {
    expect run_command("- USD/JPY USD/TRY --places 2 --amount 2500.4", input: input)
      == CommandResult { exit_code: 1, stdout: expected }
  })
}

test "an amount follows the quotes that the other options leave" with scenarios {
  input = mailbox([
    rates_from(cedar, "18:00", [
      "EUR/USD,1.0910,1.0912,15:00:00", "USD/JPY,151.00,151.05,17:00:00",
    ]),
    rates_from(alder, "18:00", ["EUR/USD,1.0850,1.0852,09:00:00"]),
    rates_from(birch, "18:00", ["USD/JPY,150.00,150.05,09:05:00"]),
    rates_from("ops@dogwood.example", "18:00", ["GBP/USD,1.2710,1.2700,09:00:00"]),
  ])

  expected = """
    As of 2027-01-07T16:00:00Z
    Set aside 1 of 3 standing quotes: 0 excluded, 1 overtaken.

    EUR/JPY bid 163.6500000000 ask 163.7345600000 oldest 2027-01-07T09:05:00Z
      250000.00 EUR: sell for 40912500.00 JPY, buy for 40933640.00 JPY
      EUR > USD  EUR/USD 1.0910 1.0912  2027-01-07T15:00:00Z  desk@cedar.example
      USD > JPY  USD/JPY 150.00 150.05  2027-01-07T09:05:00Z  rates@birch.example

    """
  options = "--as-of 2027-01-07T16:00:00Z --overtaken-after 10m --amount 250000.00"
  with_tool(() => {
    expect run_command("- EUR/JPY {options}", input: input) == CommandResult {
      exit_code: 3,
      stdout: expected,
      stderr: warning(4, "ops@dogwood.example", "rates.csv, line 2", "the bid is above the ask"),
    }
  })
}

test "what an amount comes to doesn't depend on how the rate is rounded" with scenarios {
  // The exact values are 6141213.7716 and 6144393.2412, to four places.
  line = "  1000000000.00 JPY: sell for 6141213.77 EUR, buy for 6144393.25 EUR"
  rate_places = each(0, 2, 10, 30)
  with_tool(() => {
    ran = run_command("- JPY/EUR --amount 1000000000 --places {rate_places}", input: euro_to_yen())
    expect ran.stdout.lines()[1] == line
  })
}

test "an amount that's badly written is a wrong command, even beside a sound one" with scenarios {
  amount = each("0", "0.00", "-5", "+5", "1.005", "1.000", "1,000", "1e6", "1.", ".5", "''")
  before = each("", " --amount 1")
  with_tool(() => {
    ran = run_command("- EUR/JPY{before} --amount {amount}", input: euro_to_yen())
    expect ran.exit_code == 2 and ran.stdout == "" and ran.stderr.starts_with("crossrate: --amount")
  })
}

test "an amount adds a line under each rate, and changes nothing else" (seed: u64, less_one: u32)
    with scenarios {
  set_time_limit(120s)
  var rng = random.new(seed)
  var input = model.mail_of(List.filled_by(rng.below(20), _ => model.draw_row(edit rng)))
  if rng.below(2) == 0 {
    input += mailbox([rates_from(alder, "09:10", ["EUR/USD,0,1,09:00:00"])])
  }

  pairs = ["EUR/USD", "JPY/GBP", "CHF/EUR", "EUR/USD"][..1 + rng.below(4)].join(" ")
  command =
    "- {pairs} --places {rng.below(4)}{model.options_of(model.draw_choice(edit rng)).join("")}"
  cents = Int(less_one) + 1
  with_tool(() => {
    without = run_command(command, input: input)
    expect run_command("{command} --amount {amount_model.money(cents)}", input: input)
      == CommandResult { ..without, stdout: amount_model.with_amount(without.stdout, cents) }
  })
}
