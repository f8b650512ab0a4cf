# crossrate

crossrate is a command for a treasurer who needs a rate for a pair of currencies that no dealer
quotes directly. It reads the day's mail from the dealers, and works the rate out from their quotes.

Each dealer attaches a **rate sheet** to their mail. It's a table with a **quote** in each row:

    pair,bid,ask,time
    EUR/USD,1.0850,1.0852,2027-01-07T09:00:00Z

EUR/USD is the price of a euro in dollars. At that time, the dealer would buy a euro from you at the bid,
and sell you one at the ask. A quote **stands** until its dealer sends a later one for the same pair.

A **path** is a chain of quotes from one currency to another, such as from EUR to GBP and on to JPY. For
each pair that you ask for, crossrate chooses the path whose oldest quote is the most recent. It multiplies
the prices along it exactly, and rounds once, against you: down for the bid, and up for the ask.

A **loop** is a path that comes back to where it began, and visits no currency twice on the way. If trading
around one would gain more than a set tolerance, that's arbitrage, and one of its quotes is probably wrong
or stale. So crossrate flags the loop, and rejects its quotes: no path may use them.

## Running it

In examples/day.mbox, two dealers have sent a sheet each. From the top of the project, build the command,
and ask it for two pairs:

    stet build
    tmp/main examples/day.mbox EUR/JPY EUR/TRY --places 4

It prints:

    Arbitrage loop gains 84.01 bp
      TRY > USD  USD/TRY 32.10 32.14  2027-01-07T09:03:00Z  fx@alder.example
      USD > TRY  USD/TRY 32.41 32.45  2027-01-07T10:31:00Z  rates@birch.example
    2 quotes are left out of every path.

    EUR/JPY bid 162.1765 ask 162.2933 oldest 2027-01-07T10:20:00Z
      EUR > GBP  EUR/GBP 0.8541 0.8544  2027-01-07T10:30:00Z  rates@birch.example
      GBP > JPY  GBP/JPY 189.88 189.95  2027-01-07T10:20:00Z  rates@birch.example
    EUR/TRY no rate: every path uses a quote from an arbitrage loop

You could buy a dollar from Alder for 32.14 lira, and sell it to Birch for 32.41. That loop gains 84 basis
points (bp), so both quotes are rejected, and nothing else leads to the lira. EUR/JPY goes through the
pound, whose quotes are over an hour fresher than those through the dollar. Each indented line is one
step, with the quote that it uses and the dealer who sent it.

The first argument is an mbox file, or `-` for standard input. The pairs follow, and then any options.

| Option | Default | Meaning |
|-|-|-|
| `--tolerance-bp N` | 10 | How much a loop may gain, in basis points (10 is 0.1%) |
| `--places N` | 10 | The decimal places that a rate is rounded to, up to 5,000 |
| `--search-limit TIME` | 60s | How long to search for loops before giving up with no rates |
| `--as-of TIME` | | Treat quotes that are stamped after this time as never sent |
| `--exclude DEALER[:PAIR]` | | Set aside a dealer's quotes, or those for one pair. It may be repeated |
| `--overtaken-after DURATION` | | Set aside a quote if ones that are over this much newer link its currencies |
| `--amount N` | | Say what this much of each pair's first currency comes to in its second |

Two different values for any option but `--exclude` are a wrong command. The same value twice is fine,
as in `--tolerance-bp 10 --tolerance-bp 10.0`.

| Exit code | Meaning |
|-|-|
| 0 | Every pair has a rate |
| 1 | Some pair has no rate |
| 2 | A wrong command, an `--exclude` that matches no quote, an unreadable mailbox, lost output, or a search that gave up |
| 3 | Every pair has a rate, but some mail was skipped. Standard error says what and why |

Five thousand quotes in 170 currencies are usually searched in a second or two. But the search is
exact, and can reach its limit when many currencies are quoted against each other and the tolerance,
even the default one, is close to what the best loop gains. Another tolerance then helps.

## What an amount comes to

With `--amount`, the command also says what you'd get for selling that much, and pay for buying it. This
example needs `--overtaken-after` too, which the next section explains.

    tmp/main examples/drifting.mbox EUR/USD --places 2 --overtaken-after 10m --amount 2500.5

It prints:

    Set aside 4 of 7 standing quotes: 0 excluded, 4 overtaken.

    EUR/USD bid 1.09 ask 1.10 oldest 2027-01-07T17:00:00Z
      2500.50 EUR: sell for 2728.04 USD, buy for 2728.55 USD
      EUR > USD  EUR/USD 1.0910 1.0912  2027-01-07T17:00:00Z  desk@cedar.example

Each pair that gets a rate gets such a line. The amount is above zero, and is written like a rate on a
sheet, with at most two digits after the point.

It's multiplied exactly along the pair's path, and rounded once, against you: down for a sale, and up
for a purchase. So `--places` has no effect on it, and it can differ from the amount times the printed
rate, as it does here.

## Choosing which quotes count

Three options apply in this order, before loops are looked for.

1. `--as-of` takes a time as a sheet writes it. A quote that's stamped later was never sent, so its
   dealer's earlier one stands again. One that's stamped exactly then counts, whenever it was mailed.
2. `--exclude` sets aside standing quotes, and no earlier one comes back. The address may be in any
   case, and the pair either way around. If it matches no quote that was read, before or after the
   as-of time, it's named on standard error, nothing is printed, and the exit code is 2.
3. `--overtaken-after` takes a duration such as `10m` or `0s`. A quote is set aside if its two
   currencies are linked by a quote, or a chain of them, each more than that much newer. Only standing
   quotes that aren't excluded take part. It stays out even if those are then rejected for a loop.

In examples/drifting.mbox, dealers send sheets at 09:00, 15:00 and 17:00. The market's drift between
them looks like arbitrage, so with no options EUR/TRY and EUR/JPY get no rate. Let the early quotes give
way, and the morning's only USD/TRY still counts:

    tmp/main examples/drifting.mbox EUR/TRY --places 4 --overtaken-after 10m

It prints:

    Set aside 4 of 7 standing quotes: 0 excluded, 4 overtaken.

    EUR/TRY bid 35.0211 ask 35.0712 oldest 2027-01-07T09:00:00Z
      EUR > USD  EUR/USD 1.0910 1.0912  2027-01-07T17:00:00Z  desk@cedar.example
      USD > TRY  USD/TRY 32.10 32.14  2027-01-07T09:00:00Z  fx@alder.example

But the 17:00 sheet has USD/JPY at 105.40 for 150.40, and that would go unchecked into EUR/JPY. Exclude
it, and it overtakes nothing:

    tmp/main examples/drifting.mbox EUR/JPY --places 4 --overtaken-after 10m --exclude desk@cedar.example:USD/JPY

It prints:

    Set aside 4 of 7 standing quotes: 1 excluded, 3 overtaken.

    EUR/JPY bid 163.7591 ask 163.8219 oldest 2027-01-07T15:00:00Z
      EUR > USD  EUR/USD 1.0910 1.0912  2027-01-07T17:00:00Z  desk@cedar.example
      USD > JPY  USD/JPY 150.10 150.13  2027-01-07T15:00:00Z  rates@birch.example

Or ask for the rates of 16:00:

    tmp/main examples/drifting.mbox EUR/JPY --places 4 --overtaken-after 10m --as-of 2027-01-07T16:00:00Z

It prints:

    As of 2027-01-07T16:00:00Z
    Set aside 2 of 5 standing quotes: 0 excluded, 2 overtaken.

    EUR/JPY bid 163.4589 ask 163.5216 oldest 2027-01-07T15:00:00Z
      EUR > USD  EUR/USD 1.0890 1.0892  2027-01-07T15:00:00Z  rates@birch.example
      USD > JPY  USD/JPY 150.10 150.13  2027-01-07T15:00:00Z  rates@birch.example

A pair with no rate gets the first reason that fits:

| If | The reason is |
|-|-|
| The remaining quotes link it | every path uses a quote from an arbitrage loop |
| The standing quotes link it | every path uses an excluded quote |
| Neither do | no quotes link these currencies |

Setting a quote aside doesn't itself change the exit code. Skipped mail is still reported, and still
changes it, even from an excluded dealer or after the as-of time.

## Rate sheets

A sheet is a CSV attachment, separated by commas, semicolons, tabs or bars. Its first row that isn't
blank is its header, so a title there gets the sheet skipped. The header names the columns `pair`, `bid`,
`ask` and `time`, in any order or case.

A rate has a decimal point and up to 5,000 digits. A time is in RFC 3339 form, with its zone.

If there's a column named `tenor`, only rows whose tenor is `SP` or `SPOT`, in any case, are quotes.
Any other row is skipped, even if its tenor is blank, and two such columns skip the sheet. In that
heading, only the letters A to Z and digits count, so `Tenor:` names the column too.

A row is skipped if its time is more than 15 minutes after its mail's Date. A Date whose zone or time
of day isn't known counts as the latest that it could be.

A zip, gzip, 7z or rar attachment is reported as skipped, and isn't opened.

An attached message is read by the same rules as any other, however it's attached, and inside as many as
100 others. Its sheets belong to its own sender, and are held to its own Date. If it's malformed, cut off
or deeper than that, nothing outside it is skipped.

[NOTES.md](NOTES.md) has the finer rules.

## Limits

- The quotes of every loop beyond the tolerance are rejected. So one mistyped quote can take nearly all
  the others with it, until its dealer sends a later one or you exclude it. The report names the
  likeliest culprit.
- With `--overtaken-after`, a typo in a fresh quote isn't checked against the quotes that it overtakes.
  It's caught only if it makes a loop with those that remain.
- A search that gives up gives no rates.
- Pricing is slow on a very large day whose spreads keep widening. On 100,000 rows it can take 14 s a
  pair, and `--search-limit` doesn't cover it.
- Amounts have two decimal places in every currency, even the yen, which has no such coins.
- A later quote replaces its dealer's earlier one for that pair. A correction with the same time, or
  written the other way around, stands beside it, and the two can form a loop.
- With no readable Date, every stamp is trusted, even if the message is attached to one that has a Date.
  The Date itself isn't checked, so one that's a year ahead admits stamps that are too.
- These are passed over in silence:
  - Rates in a PDF, an HTML table, the message's own text, or a text file with a title and columns that
    are lined up by spaces.
  - Files such as .tar, .bz2, .xz, .asc, .rpmsg and .numbers, and a saved message in Base64 that has
    neither a message's type nor .eml in its name.
  - An archive or a workbook whose name and type don't say what it is, even by a space after `.zip`.
- Other columns are ignored, including a tenor under another name. So is an amount, even with `--amount`.
- A quoted cell may span rows, so two ditto marks (`"`) in a column swallow the rows between them.
- A sheet is one table. The rows of a second are read under the first header, even if its title says
  that they're forwards.
- A From with no address counts as a dealer, so two banks that both write `FX Desk` replace each other.
  `Alder fx@alder.example`, with no angle brackets, isn't the dealer fx@alder.example, even to `--exclude`.
- Reports have no limit on their size, and each repeats its attachment's name.
- A Mac's resource fork has its sheet's name, and is reported as skipped though the sheet was read.
- The mailbox is trusted as it's written, so none of these is reported:
  - Deleted mail is read until the mail program compacts the file.
  - From isn't authenticated. Sheets that a colleague sends on count as theirs, unless they're inside
    the dealer's attached message.
  - A forged Content-Length can hide the next message, and so can a message that's cut in the middle of
    a line, if the next is added straight after it.
  - A message of one part that's cut at a row's end loses the rows after it. So does an attached one
    that's cut in a last column that's ignored.
  - Text after a message's end is lost, as with `cat day.mbox update.eml`, or when a mailbox that begins
    with a byte-order mark is joined to another.

## What's proved, and what's tested

These commands run the proofs, and then the tests. Together they take a few minutes.

    stet prove --thorough
    stet test --thorough --scripts

`--scripts` also runs the scripts in test/, which need Python 3 and give the built command its largest
inputs. Use it only with `--thorough`. Without that, the command is built to warn of a long computation on
standard error, and test/large_day.py fails on the warning. While you work, a plain `stet test` is quick.

A module's tests are in the .tests file beside it, along with the whole runs of the command on that subject.
They write their mail with the helpers in src/sample_mail.tests.

### Proved

These hold for any run that finishes.
- **Reading.** In a sheet that's read, each row that isn't blank gives a quote or a report. A sheet
  that's refused gives a report and no quotes. No quote or report is lost afterwards, and every message
  that's found is handed on to be read. Finding the messages, and the sheets in each, is only tested. So
  is reporting a message or an archive that's skipped.
- **Spot rates only.** If a column is headed `tenor`, a row gives no quote unless it says spot there.
  That's any heading that spells tenor, in any case, once all but the letters A to Z and digits is left out.
- **Future stamps.** A sheet gives no quote that's stamped over 15 minutes after its mail was sent.
  This needs a readable Date, and reading it is only tested.
- **Standing quotes.** A quote stands unless it's stamped after the as-of time, or is replaced. It's
  replaced just when its dealer has a later one, not after the as-of time, for the same pair written
  the same way around.
- **Setting aside.** A standing quote is excluded just when an `--exclude` matches it. If an `--exclude`
  matches no quote that was read, no pair gets a rate. Among the quotes that aren't excluded, one is
  overtaken just when its currencies are linked by others, each newer by more than `--overtaken-after`.
  Overtaking never unlinks two currencies. Rates come only from the quotes that remain, with the
  tolerance and places that you gave.
- **Loops.** A quote is rejected if, and only if, it's on a loop of remaining quotes that gains more
  than the tolerance. Each flagged loop is such a loop: it closes, and visits no currency twice. This
  holds for any number of currencies and digits.
- **Paths.** The chosen path links the pair, and uses no rejected quote. If any such path exists, the
  pair gets a rate, and no such path has a more recent oldest quote.
- **Rounding.** The bid is the path's exact product rounded down to the last place, and the ask is
  rounded up. The bid never exceeds the ask.
- **Digits.** A quote's bid and ask are the numbers that their cells spell, and any plain decimal of
  up to 5,000 digits is read as a number. A rate's line spells exactly the rounded bid and ask.
- **Amounts.** Your amount is converted along the same path as its pair's rate. The sale is the exact
  product rounded down to two places, and the purchase is rounded up. A purchase is never free, and
  never costs less than the sale brings. The line spells exactly your amount, the sale and the
  purchase, and it's all that `--amount` adds to that pair's text.

The rule for loops rests on three checks that are made on every run. Each is proved to be enough:
- A loop is followed around, and multiplied out exactly, before it's flagged.
- The quotes are searched in groups, after a check that no loop can cross from one to another.
- A part of the search is dropped only after a check that no loop in it gains enough.

If either of the last two ever failed, the command would exit with 2 and give no rates.

### Only tested

- **The search for loops.** Tests show that it finishes, how fast it is, and that its last two checks pass.
  They compare it with trying every loop, on markets of up to 40 currencies with long decimals, at
  tolerances on either side of what a loop gains.
- **Mail.** Tests show that attachments are found and decoded, and that each sheet gets its own mail's
  sender and Date. They show that mail which is cut off is noticed, attached or not, and that damage to an
  attached message costs nothing outside it.
- **Sheets.** Tests cover finding the header below any blank rows, splitting out the rows and cells, and
  reading a pair, a time and a sender. They show that a sound sheet or row isn't refused, and cover the
  other reasons for which one is.
- **Options.** Tests show that each value is read as it's meant, that a sound `--exclude` isn't refused,
  and that repeats of an option are refused just when their values differ.
- **Choosing which quotes count.** Runs with `--as-of`, `--exclude` and `--overtaken-after` are compared with
  editing the mailbox by a plain model, and are timed on a day of 100,000 rows. That covers the counts and
  the reason for no rate, and shows that the order of the mail and of the options doesn't matter.
- **Amounts.** Whole runs with `--amount` are compared with runs without it, to show that it changes no
  other line, and not the exit code.
- **The output.** Tests show that every pair you ask for is answered. They also cover how ties are settled,
  the order of the loops, the rest of the text that's printed, writing it out, and the exit codes.
