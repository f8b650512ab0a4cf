// Whole runs with --as-of, --exclude and --overtaken-after.
import random
import server/scenarios { CommandResult, run_command }
import ./choice_model as model
import ./main { warning, with_tool }
import ./sample_mail { alder, attached, birch, cedar, mailbox, message, rates_from }

test "a quote after the as-of time was never sent, and one at that time counts" with scenarios {
  input = mailbox([
    rates_from(alder, "09:02", [
      "EUR/USD,1.0850,1.0852,09:00:00", "USD/JPY,149.50,149.53,09:00:00",
    ]),
    rates_from(alder, "16:32", [
      "EUR/USD,1.0900,1.0902,16:00:01", "USD/JPY,150.10,150.13,16:00:00",
      "USD/TRY,32.10,32.14,16:30:00",
    ]),
  ])

  expected = """
    As of 2027-01-07T16:00:00Z

    EUR/JPY bid 162.8585 ask 162.9211 oldest 2027-01-07T09:00:00Z
      EUR > USD  EUR/USD 1.0850 1.0852  2027-01-07T09:00:00Z  fx@alder.example
      USD > JPY  USD/JPY 150.10 150.13  2027-01-07T16:00:00Z  fx@alder.example
    EUR/TRY no rate: no quotes link these currencies

    """

  // Each of these is a way that a sheet may write the same time.
  time = each(
    "2027-01-07T17:00:00+01:00",
    "2027-01-07T17:00:00+0100",
    "2027-01-07T11:00:00-05",
    "2027-01-07t16:00:00z",
    "'2027-01-07 16:00:00Z'",
    "2027-01-07T16:00:00.0000009Z",
    "2027-01-07T16:00:00Z --as-of 2027-01-07T17:00:00+01:00",
  )
  with_tool(() => {
    expect run_command("- EUR/JPY EUR/TRY --places 4 --as-of {time}", input: input)
      == CommandResult { exit_code: 1, stdout: expected }
  })
}

test "the as-of time is kept to the microsecond" with scenarios {
  input = mailbox([
    rates_from(alder, "16:00", ["EUR/USD,1,1,16:00:00.000001", "EUR/USD,2,2,16:00:00.000002"]),
  ])
  with_tool(() => {
    expect run_command("- EUR/USD --as-of 2027-01-07T16:00:00.000001Z", input: input).stdout
      .starts_with("As of 2027-01-07T16:00:00.000001Z\n\nEUR/USD bid 1.0")
  })
}

test "excluding a mistyped quote doesn't bring back the one that it replaced" with scenarios {
  input = mailbox([
    rates_from(alder, "09:02", ["EUR/USD,1.0850,1.0852,09:00:00"]),
    rates_from(alder, "09:06", [
      "EUR/USD,1.0950,1.0952,09:04:00", "USD/JPY,149.50,149.53,09:04:00",
    ]),
    rates_from(birch, "09:00", [
      "EUR/USD,1.0849,1.0853,08:58:00", "EUR/JPY,162.15,162.30,08:55:00",
    ]),
  ])

  expected = """
    Set aside 1 of 4 standing quotes: 1 excluded, 0 overtaken.

    EUR/JPY bid 162.1925 ask 162.2850 oldest 2027-01-07T08:58:00Z
      EUR > USD  EUR/USD 1.0849 1.0853  2027-01-07T08:58:00Z  rates@birch.example
      USD > JPY  USD/JPY 149.50 149.53  2027-01-07T09:04:00Z  fx@alder.example

    """
  with_tool(() => {
    expect run_command("- EUR/JPY --places 4 --exclude FX@Alder.example:usdeur", input: input)
      == CommandResult { stdout: expected }
  })
}

test "exclusions may overlap, and a pair that they unlink says so" with scenarios {
  input = mailbox([
    rates_from(alder, "09:02", ["EUR/USD,1.0850,1.0852,09:00:00"]),
    rates_from(birch, "09:05", ["EUR/USD,1.0950,1.0952,09:03:00", "USD/TRY,32.10,32.14,09:03:00"]),
    rates_from(cedar, "09:03", ["USD/MXN,17.20,17.22,09:01:00", "USD/JPY,149.50,149.53,09:01:00"]),
  ])

  expected = """
    Set aside 3 of 5 standing quotes: 3 excluded, 0 overtaken.

    EUR/JPY bid 162.2075 ask 162.2700 oldest 2027-01-07T09:00:00Z
      EUR > USD  EUR/USD 1.0850 1.0852  2027-01-07T09:00:00Z  fx@alder.example
      USD > JPY  USD/JPY 149.50 149.53  2027-01-07T09:01:00Z  desk@cedar.example
    EUR/TRY no rate: every path uses an excluded quote
    EUR/CHF no rate: no quotes link these currencies

    """
  options = "--exclude {birch} --exclude {birch}:USD/TRY --exclude {cedar}:USD/MXN"
  with_tool(() => {
    expect run_command("- EUR/JPY EUR/TRY EUR/CHF --places 4 {options}", input: input)
      == CommandResult { exit_code: 1, stdout: expected }
  })
}

fn no_match(typed: Str) -> Text {
  "crossrate: --exclude {typed} matches no quote that was read\n"
}

test "an exclusion that matches no quote is named, and nothing is printed" with scenarios {
  input = mailbox([
    rates_from(alder, "09:02", [
      "EUR/USD,1.0850,1.0852,09:00:00", "USD/JPY,149.50,149.53,09:00:00",
      "USD/TRY,32.10,32.14,09:00:00",
    ]),
    rates_from(birch, "09:04", ["EUR/USD,1.0849,1.0853,09:02:00"]),
  ])

  options = "--exclude {alder} --exclude {birch}:USD/JPY"
  with_tool(() => {
    expect run_command("- EUR/USD --places 4 {options}", input: input)
      == CommandResult { exit_code: 2, stderr: no_match("{birch}:USD/JPY") }
  })
}

test "a skipped row is no match, and unmatched exclusions are named after the skips"
    with scenarios {
  input = mailbox([
    rates_from(alder, "09:02", ["EUR/USD,1.0850,1.0852,09:00:00", "USD/CHF,0,1,09:00:00"]),
  ])
  with_tool(() => {
    expect run_command("- EUR/USD --exclude {alder}:usdchf --exclude FX@Adler", input: input)
      == CommandResult {
        exit_code: 2,
        stderr: warning(1, alder, "rates.csv, line 3", "a rate is zero")
          + no_match("{alder}:usdchf")
          + no_match("FX@Adler"),
      }
  })
}

test "an exclusion may match only after the as-of time, and then sets nothing aside"
    with scenarios {
  input = mailbox([rates_from(alder, "16:32", ["EUR/USD,1.0900,1.0902,16:30:00"])])
  expected = """
    As of 2027-01-07T16:00:00Z
    Set aside 0 of 0 standing quotes: 0 excluded, 0 overtaken.

    EUR/USD no rate: no quotes link these currencies

    """
  named = each("{alder}", "{alder}:USD/EUR")
  with_tool(() => {
    expect run_command("- EUR/USD --exclude {named} --as-of 2027-01-07T16:00:00Z", input: input)
      == CommandResult { exit_code: 1, stdout: expected }
  })
}

test "the morning's quotes give way, unless nothing newer links their currencies" with scenarios {
  morning = rates_from(alder, "09:02", [
    "EUR/USD,1.0850,1.0852,09:00:00",
    "USD/JPY,149.50,149.53,09:00:00",
    "USD/TRY,32.10,32.14,09:00:00",
  ])
  input = mailbox([
    morning,
    morning,
    rates_from(birch, "15:03", [
      "EUR/GBP,0.8541,0.8544,15:00:00", "GBP/USD,1.2750,1.2753,15:00:00",
      "USD/JPY,150.10,150.13,15:01:00",
    ]),
  ])

  expected = """
    Set aside 2 of 6 standing quotes: 0 excluded, 2 overtaken.

    EUR/JPY bid 163.4555 ask 163.5841 oldest 2027-01-07T15:00:00Z
      EUR > GBP  EUR/GBP 0.8541 0.8544  2027-01-07T15:00:00Z  rates@birch.example
      GBP > USD  GBP/USD 1.2750 1.2753  2027-01-07T15:00:00Z  rates@birch.example
      USD > JPY  USD/JPY 150.10 150.13  2027-01-07T15:01:00Z  rates@birch.example
    EUR/TRY bid 34.9561 ask 35.0203 oldest 2027-01-07T09:00:00Z
      EUR > GBP  EUR/GBP 0.8541 0.8544  2027-01-07T15:00:00Z  rates@birch.example
      GBP > USD  GBP/USD 1.2750 1.2753  2027-01-07T15:00:00Z  rates@birch.example
      USD > TRY  USD/TRY 32.10 32.14  2027-01-07T09:00:00Z  fx@alder.example

    """
  with_tool(() => {
    expect run_command("- EUR/JPY EUR/TRY --places 4 --overtaken-after 10m", input: input)
      == CommandResult { stdout: expected }
  })
}

test "quotes that are exactly the duration newer overtake nothing" with scenarios {
  input = mailbox([
    rates_from(alder, "09:02", [
      "USD/TRY,32.10,32.14,09:00:00", "USD/CHF,0.8850,0.8853,09:00:00",
      "EUR/USD,1.0850,1.0852,09:00:00",
    ]),
    rates_from(birch, "09:32", [
      "USD/TRY,32.41,32.45,09:10:00", "CHF/USD,1.1350,1.1354,09:10:01",
      "EUR/GBP,0.8541,0.8544,09:10:00", "GBP/USD,1.2701,1.2704,09:30:00",
    ]),
  ])

  expected = """
    Set aside 1 of 7 standing quotes: 0 excluded, 1 overtaken.

    Arbitrage loop gains 84.01 bp
      TRY > USD  USD/TRY 32.10 32.14  2027-01-07T09:00:00Z  fx@alder.example
      USD > TRY  USD/TRY 32.41 32.45  2027-01-07T09:10:00Z  rates@birch.example
    2 quotes are left out of every path.

    USD/TRY no rate: every path uses a quote from an arbitrage loop
    USD/CHF bid 0.8807 ask 0.8811 oldest 2027-01-07T09:10:01Z
      USD > CHF  CHF/USD 1.1350 1.1354  2027-01-07T09:10:01Z  rates@birch.example
    EUR/USD bid 1.0847 ask 1.0855 oldest 2027-01-07T09:10:00Z
      EUR > GBP  EUR/GBP 0.8541 0.8544  2027-01-07T09:10:00Z  rates@birch.example
      GBP > USD  GBP/USD 1.2701 1.2704  2027-01-07T09:30:00Z  rates@birch.example

    """
  with_tool(() => {
    expect run_command("- USD/TRY USD/CHF EUR/USD --places 4 --overtaken-after 10m", input: input)
      == CommandResult { exit_code: 1, stdout: expected }
  })
}

test "an overtaken quote stays out when those that overtook it are rejected" with scenarios {
  input = mailbox([
    rates_from(alder, "09:02", ["EUR/USD,1.0850,1.0852,09:00:00"]),
    rates_from(birch, "15:02", [
      "EUR/GBP,0.8541,0.8544,15:00:00", "GBP/USD,1.2701,1.2704,15:00:00",
    ]),
    rates_from(cedar, "15:02", ["GBP/USD,1.2801,1.2804,15:00:00"]),
  ])

  expected = """
    Set aside 1 of 4 standing quotes: 0 excluded, 1 overtaken.

    Arbitrage loop gains 76.36 bp
      GBP > USD  GBP/USD 1.2801 1.2804  2027-01-07T15:00:00Z  desk@cedar.example
      USD > GBP  GBP/USD 1.2701 1.2704  2027-01-07T15:00:00Z  rates@birch.example
    2 quotes are left out of every path.

    EUR/USD no rate: every path uses a quote from an arbitrage loop
    EUR/GBP bid 0.8541 ask 0.8544 oldest 2027-01-07T15:00:00Z
      EUR > GBP  EUR/GBP 0.8541 0.8544  2027-01-07T15:00:00Z  rates@birch.example

    """
  with_tool(() => {
    expect run_command("- EUR/USD EUR/GBP --places 4 --overtaken-after 0s", input: input)
      == CommandResult { exit_code: 1, stdout: expected }
  })
}

test "an excluded or later quote overtakes nothing, but its mail's skips count" with scenarios {
  input = mailbox([
    rates_from(alder, "09:02", [
      "EUR/USD,1.0850,1.0852,09:00:00", "USD/JPY,149.50,149.53,09:00:00",
      "USD/TRY,32.10,32.14,09:00:00",
    ]),
    rates_from(birch, "15:02", [
      "EUR/USD,1.0990,1.0992,15:00:00", "GBP/USD,1.2704,1.2701,15:00:00",
    ]),
    rates_from(cedar, "15:32", ["USD/JPY,150.10,150.13,15:30:00"]),
    rates_from(cedar, "16:32", ["USD/TRY,32.41,32.45,16:30:00", "USD/CHF,0.8850,0.8853,16:30:00"]),
  ])

  expected = """
    As of 2027-01-07T16:00:00Z
    Set aside 2 of 5 standing quotes: 1 excluded, 1 overtaken.

    EUR/JPY bid 162.8585 ask 162.9211 oldest 2027-01-07T09:00:00Z
      EUR > USD  EUR/USD 1.0850 1.0852  2027-01-07T09:00:00Z  fx@alder.example
      USD > JPY  USD/JPY 150.10 150.13  2027-01-07T15:30:00Z  desk@cedar.example
    EUR/TRY bid 34.8285 ask 34.8784 oldest 2027-01-07T09:00:00Z
      EUR > USD  EUR/USD 1.0850 1.0852  2027-01-07T09:00:00Z  fx@alder.example
      USD > TRY  USD/TRY 32.10 32.14  2027-01-07T09:00:00Z  fx@alder.example

    """
  options = "--overtaken-after 10m --exclude {birch} --as-of 2027-01-07T16:00:00Z "
    + "--exclude {cedar}:USD/CHF"
  with_tool(() => {
    expect run_command("- EUR/JPY EUR/TRY --places 4 {options}", input: input) == CommandResult {
      exit_code: 3,
      stdout: expected,
      stderr: warning(2, birch, "rates.csv, line 3", "the bid is above the ask"),
    }
  })
}

test "the first year that a sheet can name is overtaken by the last" with scenarios {
  rows = "EUR/USD,1,1,0000-01-01T00:00:00Z\nUSD/EUR,1,1,9999-12-31T23:59:59Z"
  input = mailbox([message("ann@x", [attached(rows)], date: "")])
  with_tool(() => {
    expect run_command("- EUR/USD --overtaken-after 2000000h", input: input).stdout
      .starts_with("Set aside 1 of 2 standing quotes: 0 excluded, 1 overtaken.\n")
  })
}

fn heading_of(choice: model.Choice, stages: model.Stages) -> Text {
  var text = ""
  if choice.as_of is some(minute) { text += "As of 2027-01-07T09:0{minute}:00Z\n" }
  if choice.excluded.size > 0 or choice.overtaken_after is not none {
    (standing, kept, remaining) = (stages.standing.size, stages.kept.size, stages.remaining.size)
    text += "Set aside {standing - remaining} of {standing} standing quotes: "
    text += "{standing - kept} excluded, {kept - remaining} overtaken.\n"
  }

  if text == "" { text } else { text + "\n" }
}

test "the options give what editing the mailbox would, in any order" (seed: u64) with scenarios {
  set_time_limit(120s)
  var rng = random.new(seed)
  rows = List.filled_by(rng.below(20), _ => model.draw_row(edit rng))
  choice = model.draw_choice(edit rng)
  stages = model.choose(rows, choice)
  command = "- EUR/USD USD/JPY JPY/GBP GBP/CHF CHF/EUR"
  with_tool(() => {
    options = model.options_of(choice)
    ran = run_command(command + options.join(""), input: model.mail_of(rows))
    if choice.excluded.any(named => not rows.any(row => named.has(row))) {
      expect ran.exit_code == 2 and ran.stdout == "" and ran.stderr.contains("matches no quote")
      return
    }

    expect run_command(command + options.reversed().join(""), input: model.mail_of(rows.reversed()))
      == ran

    var edited = run_command(command, input: model.mail_of(stages.remaining))
    for pair in command.words().list()[1..] {
      if model.links(stages.standing, pair[..3], pair[4..]) {
        edited.stdout = edited.stdout.replace(
          "{pair} no rate: no quotes link these currencies",
          "{pair} no rate: every path uses an excluded quote",
        )
      }
    }

    expect ran == CommandResult { ..edited, stdout: heading_of(choice, stages) + edited.stdout }
  })
}
