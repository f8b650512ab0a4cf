// Runs the real main on a simulated machine, for the examples, loops and the command line. Other
// subjects have their whole runs beside their other tests, and share the helpers at the top.
import server/scenarios { CommandResult, run_command }
import ./sample_mail { alder, attached, birch, cedar, mailbox, message, rates_from }

const example: Str = embed "../examples/day.mbox"
const drifting_example: Str = embed "../examples/drifting.mbox"

pub fn with_tool(scene: fn()) {
  scenarios.run(main, autostart: false, files: [("day.mbox", example), ("notes", "hello\n")], scene)
}

// What's printed, to four places, for a pair whose path is one quote of 7 January.
pub fn direct_rate(pair: Str, bid: Str, ask: Str, time: Str, dealer: Str = alder) -> Text {
  "{pair} bid {bid} ask {ask} oldest 2027-01-07T{time}Z\n"
    + "  {pair.replace("/", " > ")}  {pair} {bid} {ask}  2027-01-07T{time}Z  {dealer}\n"
}

// What's printed, to four places, for `alder_euro` and `birch_yen`.
pub const afternoon_euro_to_yen = """
  EUR/JPY bid 164.2500 ask 164.3348 oldest 2027-01-07T15:00:00Z
    EUR > USD  EUR/USD 1.0950 1.0952  2027-01-07T15:00:00Z  fx@alder.example
    USD > JPY  USD/JPY 150.00 150.05  2027-01-07T15:02:00Z  rates@birch.example

  """

// The warning that a message was skipped, or else what's at this place inside it.
pub fn warning(number: Int, from: Str, inside: Str?, reason: Str) -> Text {
  place = if inside is some(part) { ", {part}" } else { "" }
  "crossrate: skipped message {number} from {from}{place}: {reason}\n"
}

test "the example's loop, rates and missing rates" with scenarios {
  expected = """
    Arbitrage loop gains 84.01 bp
      TRY > USD  USD/TRY 32.10 32.14  2027-01-07T09:03:00Z  fx@alder.example
      USD > TRY  USD/TRY 32.41 32.45  2027-01-07T10:31:00Z  rates@birch.example
    2 quotes are left out of every path.

    EUR/JPY bid 162.1765080000 ask 162.2932800000 oldest 2027-01-07T10:20:00Z
      EUR > GBP  EUR/GBP 0.8541 0.8544  2027-01-07T10:30:00Z  rates@birch.example
      GBP > JPY  GBP/JPY 189.88 189.95  2027-01-07T10:20:00Z  rates@birch.example
    EUR/TRY no rate: every path uses a quote from an arbitrage loop
    EUR/CHF no rate: no quotes link these currencies
    MXN/JPY bid 8.7300011678 ask 8.7348130842 oldest 2027-01-07T09:02:00Z
      MXN > USD  USD/MXN 17.120 17.126  2027-01-07T09:02:00Z  fx@alder.example
      USD > JPY  USD/JPY 149.51 149.54  2027-01-07T09:04:00Z  fx@alder.example

    """
  with_tool(() => {
    expect run_command("day.mbox EUR/JPY EUR/TRY eurchf MXN/JPY")
      == CommandResult { exit_code: 1, stdout: expected }
  })
}

fn on_drifting_day(arguments: Str) -> CommandResult {
  run_command("- {arguments} --places 4", input: drifting_example)
}

test "the drifting example has no rates until its early quotes give way" with scenarios {
  with_tool(() => {
    expect on_drifting_day("EUR/TRY").exit_code == 1 and on_drifting_day("EUR/JPY").exit_code == 1
    expect on_drifting_day("EUR/TRY --overtaken-after 10m").stdout == """
      Set aside 4 of 7 standing quotes: 0 excluded, 4 overtaken.

      EUR/TRY bid 35.0211 ask 35.0712 oldest 2027-01-07T09:00:00Z
        EUR > USD  EUR/USD 1.0910 1.0912  2027-01-07T17:00:00Z  desk@cedar.example
        USD > TRY  USD/TRY 32.10 32.14  2027-01-07T09:00:00Z  fx@alder.example

      """
  })
}

test "the drifting example's fresh typo sets a rate, unless it's excluded or too late"
    with scenarios {
  command = "EUR/JPY --overtaken-after 10m"
  with_tool(() => {
    expect on_drifting_day(command).stdout.contains("EUR/JPY bid 114.9914 ")
    expect on_drifting_day("{command} --exclude {cedar}:USD/JPY").stdout == """
      Set aside 4 of 7 standing quotes: 1 excluded, 3 overtaken.

      EUR/JPY bid 163.7591 ask 163.8219 oldest 2027-01-07T15:00:00Z
        EUR > USD  EUR/USD 1.0910 1.0912  2027-01-07T17:00:00Z  desk@cedar.example
        USD > JPY  USD/JPY 150.10 150.13  2027-01-07T15:00:00Z  rates@birch.example

      """
    expect on_drifting_day("{command} --as-of 2027-01-07T16:00:00Z").stdout == """
      As of 2027-01-07T16:00:00Z
      Set aside 2 of 5 standing quotes: 0 excluded, 2 overtaken.

      EUR/JPY bid 163.4589 ask 163.5216 oldest 2027-01-07T15:00:00Z
        EUR > USD  EUR/USD 1.0890 1.0892  2027-01-07T15:00:00Z  rates@birch.example
        USD > JPY  USD/JPY 150.10 150.13  2027-01-07T15:00:00Z  rates@birch.example

      """
  })
}

test "the drifting example says what an amount comes to" with scenarios {
  command = "- EUR/USD --places 2 --overtaken-after 10m --amount 2500.5"
  with_tool(() => {
    expect run_command(command, input: drifting_example).stdout == """
      Set aside 4 of 7 standing quotes: 0 excluded, 4 overtaken.

      EUR/USD bid 1.09 ask 1.10 oldest 2027-01-07T17:00:00Z
        2500.50 EUR: sell for 2728.04 USD, buy for 2728.55 USD
        EUR > USD  EUR/USD 1.0910 1.0912  2027-01-07T17:00:00Z  desk@cedar.example

      """
  })
}

test "the tolerance and the places can be set" with scenarios {
  expected = """
    TRY/USD bid 0.030 ask 0.031 oldest 2027-01-07T10:31:00Z
      TRY > USD  USD/TRY 32.41 32.45  2027-01-07T10:31:00Z  rates@birch.example

    """
  with_tool(() => {
    expect run_command("day.mbox TRY/USD --tolerance-bp 84.01 --places 3")
      == CommandResult { stdout: expected }
    expect run_command("day.mbox TRY/USD --tolerance-bp 84").exit_code == 1
  })
}

test "a moving market isn't arbitrage, and a skipped row changes the exit code" with scenarios {
  input = mailbox([
    rates_from("ann@x", "12:00", ["EUR/USD,1.20,1.21,11:00:00"]),
    rates_from("ANN@x", "12:00", ["EUR/USD,1.08,1.09,09:00:00", "GBP/USD,1.3,1.2,09:00:00"]),
  ])

  with_tool(() => {
    expect run_command("- EUR/USD --places 1", input: input) == CommandResult {
      exit_code: 3,
      stdout: "EUR/USD bid 1.2 ask 1.3 oldest 2027-01-07T11:00:00Z\n"
        + "  EUR > USD  EUR/USD 1.20 1.21  2027-01-07T11:00:00Z  ann@x\n",
      stderr: warning(2, "ann@x", "rates.csv, line 3", "the bid is above the ask"),
    }

    expect run_command("- GBP/USD", input: input).exit_code == 1
  })
}

test "the quote that most loops share is pointed out" with scenarios {
  input = mailbox([
    rates_from("ann@x", "12:00", ["EUR/USD,1.08,1.09,09:00:00"]),
    rates_from("bob@x", "12:00", ["EUR/USD,1.08,1.09,09:00:00"]),
    rates_from("cy@x", "12:00", ["EUR/USD,1.8,1.9,09:00:00"]),
  ])

  summary = """
    3 quotes are left out of every path.
    This one is in 2 of the 2 loops: EUR/USD 1.8 1.9  2027-01-07T09:00:00Z  cy@x
    """
  with_tool(() => {
    expect run_command("- EUR/USD", input: input).stdout.contains(summary)
  })
}

test "a wrong quote takes two sound ones with it, and is pointed out" with scenarios {
  input = mailbox([
    rates_from(cedar, "18:00", ["EUR/USD,1.1850,1.1852,09:02:00"]),
    rates_from(alder, "18:00", ["EUR/USD,1.0850,1.0852,09:00:00"]),
    rates_from(birch, "18:00", [
      "EUR/USD,1.0849,1.0853,09:01:00", "USD/JPY,150.00,150.05,09:01:00",
    ]),
  ])

  expected = """
    Arbitrage loop gains 919.65 bp
      EUR > USD  EUR/USD 1.1850 1.1852  2027-01-07T09:02:00Z  desk@cedar.example
      USD > EUR  EUR/USD 1.0850 1.0852  2027-01-07T09:00:00Z  fx@alder.example
    Arbitrage loop gains 918.65 bp
      USD > EUR  EUR/USD 1.0849 1.0853  2027-01-07T09:01:00Z  rates@birch.example
      EUR > USD  EUR/USD 1.1850 1.1852  2027-01-07T09:02:00Z  desk@cedar.example
    3 quotes are left out of every path.
    This one is in 2 of the 2 loops: EUR/USD 1.1850 1.1852  2027-01-07T09:02:00Z  desk@cedar.example

    EUR/JPY no rate: every path uses a quote from an arbitrage loop
    USD/JPY bid 150.0000 ask 150.0500 oldest 2027-01-07T09:01:00Z
      USD > JPY  USD/JPY 150.00 150.05  2027-01-07T09:01:00Z  rates@birch.example

    """
  with_tool(() => {
    expect run_command("- EUR/JPY USD/JPY --places 4", input: input)
      == CommandResult { exit_code: 1, stdout: expected }
  })
}

test "a loop that gains exactly the tolerance stands, and ties go by legs and then spread"
    with scenarios {
  input = mailbox([
    rates_from(alder, "18:00", [
      "USD/TRY,31.96,32.00,09:00:00", "EUR/USD,1.0850,1.0851,09:00:00",
      "USD/JPY,150.00,150.01,09:30:00",
    ]),
    rates_from(birch, "18:00", ["USD/TRY,32.08,32.10,09:00:00", "EUR/JPY,162.60,162.90,09:00:00"]),
  ])

  expected = """
    USD/TRY bid 32.0800 ask 32.1000 oldest 2027-01-07T09:00:00Z
      USD > TRY  USD/TRY 32.08 32.10  2027-01-07T09:00:00Z  rates@birch.example
    EUR/JPY bid 162.6000 ask 162.9000 oldest 2027-01-07T09:00:00Z
      EUR > JPY  EUR/JPY 162.60 162.90  2027-01-07T09:00:00Z  rates@birch.example

    """
  with_tool(() => {
    expect run_command("- USD/TRY EUR/JPY --places 4 --tolerance-bp 25", input: input)
      == CommandResult { stdout: expected }
  })
}

test "a sender can't put control characters on the terminal" with scenarios {
  input = mailbox([message("<a\u{1b}c@x>", [attached("EUR/USD,1,1,2027-01-07T09:00:00Z\nbad")])])
  with_tool(() => {
    ran = run_command("- EUR/USD", input: input)
    expect ran.exit_code == 3 and not (ran.stdout + ran.stderr).contains("\u{1b}")
  })
}

test "an empty mailbox gives no rates" with scenarios {
  with_tool(() => {
    expect run_command("- EUR/USD", input: "") == CommandResult {
      exit_code: 1,
      stdout: "EUR/USD no rate: no quotes link these currencies\n",
    }
  })
}

table Mistake  | arguments: Str                                    | complaint: Str {
  no_file      | "x EUR/USD"                                       | "can't read the mailbox: \"x\": no such file or folder"
  not_mail     | "notes EUR/USD"                                   | "the file isn't an mbox"
  no_pair      | "day.mbox"                                        | "too few arguments"
  one_currency | "day.mbox USD/USD"                                | "PAIR must be two different currencies"
  tolerance    | "day.mbox EUR/USD --tolerance-bp -1"              | "must be a decimal number"
  places       | "day.mbox EUR/USD --places 5001"                  | "--places"
  limit        | "day.mbox EUR/USD --search-limit 0s"              | "--search-limit"
  no_zone      | "day.mbox EUR/USD --as-of 2027-01-07T16:00:00"    | "--as-of"
  no_time      | "day.mbox EUR/USD --as-of 2027-01-07"             | "--as-of"
  no_date      | "day.mbox EUR/USD --as-of 1600"                   | "--as-of"
  two_times    | "day.mbox EUR/USD --as-of 2027-01-07T16:00:00Z --as-of 2027-01-07T10:00:00Z" | "two different values"
  no_dealer    | "day.mbox EUR/USD --exclude :EUR/USD"             | "--exclude must be a dealer's address"
  half_a_pair  | "day.mbox EUR/USD --exclude fx@alder.example:EUR" | "--exclude fx@alder.example:EUR matches no quote"
  negative     | "day.mbox EUR/USD --overtaken-after -1s"          | "--overtaken-after"
  no_unit      | "day.mbox EUR/USD --overtaken-after 10"           | "--overtaken-after"
  two_leads    | "day.mbox EUR/USD --overtaken-after 1m --overtaken-after 2m" | "two different values"
  tolerances   | "day.mbox EUR/JPY --tolerance-bp 5 --tolerance-bp 50" | "--tolerance-bp: two different values"
  point        | "day.mbox EUR/USD --places 10 --places 10.0"      | "--places has to be an integer"
}

test "a mistake in the command prints no rates, and exits with 2" with scenarios {
  mistake = each(Mistake.all)
  with_tool(() => {
    ran = run_command(mistake.arguments)
    expect ran.exit_code == 2 and ran.stdout == "" and ran.stderr.contains(mistake.complaint)
  })
}

table Repeat   | option: Str         | value: Str             | same: Str                   | other: Str {
  tolerance    | "--tolerance-bp"    | "10"                   | "10.0"                      | "1.0"
  no_tolerance | "--tolerance-bp"    | "0"                    | "0.00"                      | "0.01"
  places       | "--places"          | "4"                    | "04"                        | "10"
  limit        | "--search-limit"    | "1m"                   | "60s"                       | "61s"
  as_of        | "--as-of"           | "2027-01-07T10:00:00Z" | "2027-01-07T11:00:00+01:00" | "2027-01-07T11:00:00Z"
  lead         | "--overtaken-after" | "1h"                   | "60m"                       | "1m"
  amount       | "--amount"          | "100"                  | "100.00"                    | "1.00"
}

fn run_with_each(option: Str, values: [Str]) -> CommandResult {
  run_command("day.mbox EUR/JPY" + values.map(value => " {option} {value}").join(""))
}

test "the same value twice is as good as once, however it's written" with scenarios {
  repeat = each(Repeat.all)
  (option, value, same) = (repeat.option, repeat.value, repeat.same)
  with_tool(() => {
    once = run_with_each(option, [value])
    expect once.exit_code == 0
    expect run_with_each(option, [value, value]) == once
    expect run_with_each(option, [value, same]) == once
    expect run_with_each(option, [same, value]) == once
  })
}

test "two different values are a wrong command, wherever the odd one is" with scenarios {
  repeat = each(Repeat.all)
  (option, value, other) = (repeat.option, repeat.value, repeat.other)
  refused = CommandResult {
    exit_code: 2,
    stderr: "crossrate: {option}: two different values were given (see --help)\n",
  }

  with_tool(() => {
    expect run_with_each(option, [value, other]) == refused
    expect run_with_each(option, [other, value]) == refused
    expect run_with_each(option, [value, other, value]) == refused
    expect run_with_each(option, [value, value, other]) == refused
  })
}

test "several options may be repeated at once" with scenarios {
  expected = """
    EUR/USD bid 1.0850 ask 1.0852 oldest 2027-01-07T09:00:00Z
      100.00 EUR: sell for 108.50 USD, buy for 108.52 USD
      EUR > USD  EUR/USD 1.0850 1.0852  2027-01-07T09:00:00Z  fx@alder.example

    """
  options =
    "--tolerance-bp 10 --places 4 --amount 100.00 --tolerance-bp 10.0 --places 4 --amount 100"
  input = mailbox([
    rates_from(alder, "18:00", ["EUR/USD,1.0850,1.0852,09:00:00"]),
    rates_from(birch, "18:00", ["USD/JPY,150.00,150.05,09:05:00"]),
  ])
  with_tool(() => {
    expect run_command("- EUR/USD {options}", input: input) == CommandResult { stdout: expected }
  })
}
