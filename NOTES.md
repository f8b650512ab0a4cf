# Notes

## Open questions
None.

## Rules that must always hold
1. My rate comes from the freshest path: no other accepted path for the pair has a more recent
   oldest quote. If any accepted path exists, I get a rate.
2. My rate never uses a quote that belongs to a rejected loop.
3. Of the quotes that remain after my options, every one on a loop that gains more than the tolerance is
   rejected, and no other is.
4. A rate, or what an amount comes to, is exact until one final rounding, which goes against me: down
   for a bid or a sale, up for an ask or a purchase.
5. A cross rate's bid never exceeds its ask.
6. A sheet or a row that can't be read is never guessed at, and I'm told that it was skipped.
7. No row whose tenor isn't spot, or whose time is over 15 minutes after its mail's Date, ever sets a
   rate, joins a loop or replaces a quote.
8. Skipping a row, a sheet or a message never stops the rest from being read, and I'm told of each skip.
9. A quote that's excluded, or after my as-of time, has no effect on any rate or loop. An overtaken one
   never sets a rate or joins a loop.
10. No other standing quote is set aside, and overtaking never unlinks two currencies.
11. The order of the mail and of the options never changes the rates.
12. An amount is converted along the same path as its pair's rate.
13. A well-written `--amount` only adds its lines. It never changes another line, or the exit code.
14. Attaching a cut-off message to another never lets a shortened rate through, and never hides the skip.
15. Nothing invisible around a tenor's heading ever lets a forward set my rate.
16. Damage that's confined to one attached message never costs me a quote from outside it.

## Other rules
- A loop visits no currency twice, and trades at the dealers' prices, so it pays each spread. Two
  dealers' quotes for one pair can make a loop. A gain of exactly the tolerance is allowed.
- Not every loop is printed, since there can be billions. Every rejected quote is in at least one
  that is, and the shorter ones come first. A flagged loop doesn't change the exit code.
- The bid and the ask come from the same path. A direct quote is a path too, and can lose to a
  fresher one.
- Among equally fresh paths, the fewest legs win, and then the narrowest spread. The order of the mail
  never matters. Times are compared to the microsecond.
- A mail's Date may be in ISO 8601 form too. If its zone is missing or unknown, such as IST, it's taken
  to be UTC-12. If it has no time of day, that's taken to be 23:59:59. Seconds or minutes that a time
  leaves out count as zero. A forwarded sheet is held to its own message's Date.
- If what follows a Date's day and time can't all be read, as with GMT+9 or Asia/Tokyo, its zone is
  unknown. The same goes for a day with no time. A Date whose day or time is garbled is unreadable.
- A bid below the last decimal place is printed as zero, and so is a sale that brings under 0.01.
- An amount's places are counted as they're written, so 1.500 is refused. Like a rate, it may have
  zeros in front, and up to 5,000 digits.
- A dealer is the From address, in any case. A message that's forwarded as an attachment belongs to its
  own sender. A sheet with no sender, or with several, is skipped.
- A currency is any three letters. A pair may be written EUR/USD or EURUSD, in either case.
- An attachment is a sheet if its name or type says CSV or TSV, if any line of it is a sheet's header,
  or if it's plain text that's damaged or has the words bid and ask in its first line that isn't a blank row.
- Any number of blank rows may come above the header, each with any of the separators. They count in the
  reports' line numbers. A title there gets the sheet skipped.
- A workbook, such as .xlsx, is reported as skipped. So is mail that's packed or encrypted: winmail.dat,
  S/MIME, PGP/MIME, or an attached .pgp, .gpg, .msg or .mbox file.
- An archive's name ends in .zip, .zipx, .gz, .gzip, .tgz, .7z or .rar. One that has an archive's type
  is reported even if it's named rates.csv. A type such as multipart/x-zip, with no boundary, makes its
  message malformed.
- A row whose cells are all blank is passed over in silence, even in a sheet with a tenor column.
- A bad row is skipped alone, such as one with a zero rate, a missing side or a bid above its ask. A
  bad header, broken quoting or a damaged encoding skips the sheet. A message that's malformed or cut
  off is skipped whole. One that has only a header, with no blank line after it, counts as cut off.
- A message of one part doesn't show where it ends. So if its sheet's last column is the bid, the ask
  or the tenor, a last row with no line end is skipped, since that cell may have lost its end. So is
  one that ends in an offset with no minutes, such as +05.
- Those rules for mail that's cut off hold for an attached message too, however it's attached and however
  deep, and an empty one is reported. A missing last line end costs it only the row that they name, but
  a cut inside quotes, or between a CR and its LF, skips the sheet.
- An attached message that's malformed or cut off is skipped alone, and its report names its own sender
  if that can be read. The header that introduces it, with its type and file name, is the outer message's.
- A message is malformed if one that's attached to it has the same boundary, since their parts can't be
  told apart.
- Repeats of an option are compared by value, so 60s and 1m agree. Each has to be well written by
  itself, so `--places 10.0` is a wrong command, even beside `--places 10`.
- The as-of time is cut to the microsecond, as a sheet's times are.
- Every `--exclude` that matches no quote is named, as it was typed, after the skips are reported. A row
  that was skipped isn't a quote, so it's no match.
- An address may have a colon. So if no pair follows the last one in an `--exclude`, all of it is taken
  for the address. As in From, only the letters A to Z may differ in case.
- For the counts, a quote was sent twice if its dealer, pair, time and digits are the same. So 1.085 and
  1.0850 make two quotes, and so does a pair that's written both ways around.
- A dealer's own newer quotes can overtake their older one.
