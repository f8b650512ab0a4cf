# Notes

## Open questions
None.

## Rules that must always hold
1. My rate comes from the freshest path: no other accepted path for the pair has a more recent
   oldest quote. If any accepted path exists, I get a rate.
2. Of the quotes that remain after my options, every one on a loop that gains more than the tolerance is
   rejected, and no other is. My rate never uses a rejected quote.
3. A rate, or what an amount comes to, is exact until one final rounding, which goes against me: down
   for a bid or a sale, up for an ask or a purchase.
4. A cross rate's bid never exceeds its ask.
5. A row, a sheet or a message that can't be read is never guessed at. I'm told of each skip, and it
   never stops the rest from being read. That holds for a message that's attached to another too. If it's
   cut off, attaching it never lets a shortened rate through, and never hides the skip. Damage that's
   confined to it never costs me a quote from outside it.
6. No row ever sets a rate, joins a loop or replaces a quote if its time is over 15 minutes after its
   mail's Date, or if its tenor isn't spot, even with something invisible around the tenor's heading.
7. A quote that's excluded, or after my as-of time, has no effect on any rate or loop. An overtaken one
   never sets a rate or joins a loop, and overtaking never unlinks two currencies. No other standing
   quote is set aside.
8. The order of the mail and of the options never changes the rates.
9. An amount is converted along the same path as its pair's rate. A well-written `--amount` only adds
   its lines, and never changes another line or the exit code.

## Other rules
These are the rules that neither SPEC.md nor README.md gives.

### Loops, paths and amounts
- A loop trades at the dealers' prices, so it pays each spread.
- Not every loop is printed, since there can be billions. Every rejected quote is in at least one
  that is, and the shorter ones come first. A flagged loop doesn't change the exit code.
- A direct quote is a path too, and can lose to a fresher one.
- Among equally fresh paths, the fewest legs win, and then the narrowest spread.
- A bid below the last decimal place is printed as zero, and so is a sale that brings under 0.01.
- An amount's places are counted as they're written, so 1.500 is refused. Like a rate, it may have
  zeros in front.

### Options
- Repeats of an option are compared by value, so 60s and 1m agree. Each has to be well written by
  itself, so `--places 10.0` is a wrong command, even beside `--places 10`.
- Times are cut to the microsecond, both on a sheet and in `--as-of`.
- Every `--exclude` that matches no quote is named as it was typed, after the skips are reported. A row
  that was skipped isn't a quote, so it's no match.
- An address may have a colon. So if no pair follows the last one in an `--exclude`, all of it is taken
  for the address.
- For the counts, a quote was sent twice if its dealer, pair, time and digits are the same. So 1.085 and
  1.0850 make two quotes, and so does a pair that's written both ways around.
- A dealer's own newer quotes can overtake their older one.

### Senders and Dates
- A dealer is the From address. There and in an `--exclude`, only the letters A to Z may differ in case.
  A sheet with no sender, or with several, is skipped.
- A Date may be in ISO 8601 form too. Seconds or minutes that its time leaves out count as zero. One
  whose day or time is garbled is unreadable.
- A Date's zone is unknown if it's missing or ambiguous, as IST is, or if what follows the day and any
  time can't all be read, as with GMT+9 or Asia/Tokyo. An unknown zone is taken to be UTC-12, and a
  missing time of day to be 23:59:59.

### Attachments
- An attachment is a sheet if its name or type says CSV or TSV, if any line of it is a sheet's header,
  or if it's plain text that's damaged or has the words bid and ask in its first line that isn't a blank row.
- A workbook, such as .xlsx, is reported as skipped. So is mail that's packed or encrypted: winmail.dat,
  S/MIME, PGP/MIME, or an attached .pgp, .gpg, .msg or .mbox file.
- An archive's name ends in .zip, .zipx, .gz, .gzip, .tgz, .7z or .rar. One that has an archive's type
  is reported even if it's named rates.csv.

### Sheets
- A currency is any three letters. A pair may be written EUR/USD or EURUSD, in either case.
- A row whose cells are all blank is passed over in silence, even in a sheet with a tenor column. Above
  the header, each such row may have any of the separators, and counts in the reports' line numbers.
- A bad row is skipped alone, such as one with a zero rate, a missing side or a bid above its ask. A
  bad header, broken quoting or a damaged encoding skips the sheet.

### Mail that's malformed or cut off
- Such a message is skipped whole. One that's empty, or has only a header with no blank line after it,
  counts as cut off.
- A message is malformed if it has a type such as multipart/x-zip with no boundary. It's also malformed
  if one that's attached to it has the same boundary, since their parts can't be told apart.
- A message of one part doesn't show where it ends. So if its sheet's last column is the bid, the ask
  or the tenor, a last row with no line end is skipped, since that cell may have lost its end. So is
  one that ends in an offset with no minutes, such as +05.
- A missing last line end costs an attached message only such a row. But a cut inside quotes, or between
  a CR and its LF, skips the sheet.
- The report of an attached message names its own sender, if that can be read. The header that introduces
  it, with its type and file name, is the outer message's.
