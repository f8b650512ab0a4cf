# Reviews

The bugs in reading the mail that these two reviews found have since been fixed. The owner chose to leave
the slow pricing, and each behavior that they ask about, as it is. README.md gives those as limits.

## 2027-01-07, of e2778dc

Five bugs were found. Four are in reading the mail, and one is in speed. None is in the arithmetic.

### What was tried
All of it went through the built program.
- 3,000 random days with `--amount` and mixes of the other options, against a model in exact fractions
  that tries every path and loop. Each was run again, shuffled and with a message repeated. The rates,
  amounts, ties, counts of rejected quotes, reasons for no rate and exit codes all agreed.
- About 150 kinds of mail: nested and forwarded parts, encodings, byte-order marks, archives, and odd
  senders, Dates and separator lines. A mailbox cut at every byte, and 3,000 damaged ones. No panics.
- Odd and repeated option values, 5,000 and 5,001 digits, a link, a folder, a full disk, and the
  program's own output as its mailbox.
- Days of up to 100,800 rows in 170 currencies: calm, noisy, with a typo, and with changing spreads.

### Bugs, worst first

#### 1. A forward is priced as spot if the tenor's heading ends in a no-break space
A heading that's pasted from a web page can have one, and it can't be seen. Ask for EUR/USD from this
sheet, in UTF-8, with U+00A0 straight after `Tenor`:

    pair,bid,ask,time,Tenor
    EUR/USD,1.0950,1.0952,2027-01-07T15:00:00Z,SPOT
    EUR/USD,1.1950,1.1952,2027-01-07T15:01:00Z,3M

- **Right:** a bid of 1.0950 with the 3M row reported, as with a plain space there. Or else the sheet is
  reported, as with U+00A0 after `bid`. By rule 7 of NOTES.md, a forward never sets a rate. README.md
  excuses a tenor under another name, but anyone who opens this sheet sees a column named Tenor.
- **Seen:** a bid of 1.1950, no warning, and exit code 0. U+200B does the same.

#### 2. A rate that's cut short is used if its message is attached to another
The dealer's message was cut off before it was forwarded. Its bid was 1.0950. Ask for EUR/USD:

    From colleague@us.example
    From: colleague@us.example
    Content-Type: multipart/mixed; boundary=b

    --b
    Content-Type: message/rfc822

    From: fx@alder.example
    Content-Type: text/csv

    pair,time,ask,bid
    EUR/USD,2027-01-07T15:00:00Z,1.0952,1.0
    --b--

- **Right:** the row is skipped and reported. NOTES.md says so of a last row with no line end, in a
  message of one part whose last column is the bid. (The line end before `--b--` is the boundary's.) The
  same message is reported when it isn't attached, and so is an attached one of several parts that's cut.
- **Seen:** `EUR/USD bid 1.0000000000`, no warning, and exit code 0. A Base64 .eml file does the same.

#### 3. Rates take minutes on a large day whose spreads widen as it goes on
This writes 100,800 rows, from 300 dealers, with no loops. Ask for 20 pairs: AAA against BAB to BAF, BBB
to BBF, BCB to BCF and BDB to BDF.

    import itertools
    names = ["".join(c) for c in itertools.product("ABCDEFG", repeat=3)][:168]
    for d in range(300):
        stamp = f"2027-01-07T{9 + d // 60:02}:{d % 60:02}:00Z"
        half = 0.0006 + 0.0003 * d / 300
        print(f"From d{d}@x.example\nFrom: d{d}@x.example\nContent-Type: text/csv\n\npair,bid,ask,time")
        for hub, name in itertools.product(["USD", "EUR"], names):
            print(f"{hub}/{name},{2 - half:.6f},{2 + half:.6f},{stamp}")
        print()

- **Right:** seconds. With `0.0006 - 0.0003`, so that the spreads narrow, the same command takes 2.2 s.
- **Seen:** 279 s, with nothing printed until the end. `--search-limit 10s` doesn't stop it. One pair
  takes 14 s. A smaller day shows it too: with 30 dealers, 10,000 rows and a stamp for each row, 170
  pairs took 69 s when the spreads widened steadily, and 4 s when they were random.

#### 4. One malformed attached message loses the sound sheets beside it
The last message's subject is badly folded. Ask for EUR/USD:

    From colleague@us.example
    From: colleague@us.example
    Content-Type: multipart/mixed; boundary=b

    --b
    Content-Type: message/rfc822

    From: fx@alder.example
    Content-Type: text/csv

    pair,bid,ask,time
    EUR/USD,1.0950,1.0952,2027-01-07T15:00:00Z

    --b
    Content-Type: message/rfc822

    From: news@birch.example
    Subject: Outlook for
    Thursday

    Hello.
    --b--

- **Right:** Alder's rate, with just Birch's message reported. By rule 8 of NOTES.md, skipping a message
  never stops the rest from being read. That's what happens if Birch's is attached as a Base64 .eml file.
- **Seen:** no rate, and exit code 1. The report blames the colleague's message, which is sound. With an
  earlier sheet from Alder in the mailbox, its stale rate is given, with exit code 3.

#### 5. A blank row above the header gets the sheet skipped
A spreadsheet writes an empty top row as commas. Ask for EUR/USD from this sheet:

    ,,,
    pair,bid,ask,time
    EUR/USD,1.0950,1.0952,2027-01-07T15:00:00Z

- **Right:** the rate, and exit code 0. NOTES.md says that blank lines above the header are allowed, and
  that a row whose cells are all blank is passed over in silence.
- **Seen:** the sheet is skipped with "its first row needs one column named pair", so the dealer's
  earlier rate is given, with exit code 3. A line of spaces does the same. An empty line is fine.

### For the owner to decide
Each of these was seen to give a wrong or stale answer with exit code 0, unless it says otherwise.

Not in README.md's limits:
- **Should more of what isn't read be reported?** An update is passed over in silence if it comes as
  .tar, .bz2, .xz, .asc, .rpmsg, .numbers or an HTML table, or as a .txt file with a title and columns
  lined up by spaces. So is a saved message in Base64 with neither a message's type nor .eml in its name.
- **Should text after a message's end be reported?** `cat day.mbox update.eml` loses the update. So does
  joining two mailboxes if the second begins with a byte-order mark.
- **Should a cell be allowed to span rows?** Two ditto marks (`"`) in a notes column are valid quoting, so
  the rows from the first to the second become one, and the later quotes are lost.
- **Should a second table in a sheet be read?** Under a title "3M forwards" and a repeated header, a
  forward set the rate. Only the title and the header were reported, with exit code 3.
- **Should a Date be checked?** If the Date and the stamps are both a year ahead, that sheet beats its
  dealer's real ones. With the zone IST, Indian time that's marked Z does too.

Already in README.md's limits. Earlier tickets accepted most of them, so only the first is a new question:
- **Should `--amount` heed a sheet's amount column?** That column was agreed to be ignored before the
  option existed. With a price for 100,000 and a wider one for 50,000,000, `--amount 50000000` uses the
  narrower, and overstates the sale by 50,000 USD.
- A forward sets the rate if its column is named `term`. With no Date, a mistyped year wins.
- A mistake can beat its correction, if they have the same time and the mistake's spread is narrower.
- With `--overtaken-after`, a fresh typo sets the rate. Without it, one typo left 20 pairs of 20 with
  no rate (exit code 1).
- An update in a PDF or in the message's own text is passed over. Deleted mail sets a rate. Two dealers'
  sheets that a colleague sends on replace each other.
- A forged Content-Length, or a cut in the middle of a line, hides the next message. A cut at a row's
  end loses the rows after it.

## 2027-01-07, of e6464d9

Two more bugs were found, both in reading the mail. Each gives a stale rate with exit code 0. The code is
the same as in the review above, so its five bugs still stand, and aren't repeated here.

### What was tried
All of it went through the built program.
- 2,000 random mailboxes whose quotes were known, written by Python's mail library, with nested forwards,
  mixed charsets and encodings, and awkward notes. Some were piped in a few bytes at a time. Every quote
  came out right, under its own dealer.
- Attached messages that are cut early, about 70 forms of Date, odd file names and senders, byte-order
  marks that contradict the charset, and times and durations at the ends of their ranges.
- A slow, full or closed standard error. The slow one got all of 200,000 reports, and the others still
  gave exit code 3.
- About 400 markets for the loop search, many of them close to the tolerance, with up to 100,000 quotes.
  The slowest of those that were left to finish took 47 s, near the default limit. Others gave up at a
  limit of 10 s, with exit code 2.
- Large input: a million quotes (10 s), 100,000 messages, 270 MB of PDFs, forwards 40 deep, a ring of 170
  rates with nearly 5,000 digits each, and 1,560 pairs in one run (20 s).

### Bugs, worst first

#### 1. A mistyped year wins if the Date's zone is written in an unknown way
The morning's stamp says 2028. Ask for EUR/USD:

    From fx@alder.example
    From: fx@alder.example
    Date: 2027-01-07 09:05:00 IST
    Content-Type: text/csv

    pair,bid,ask,time
    EUR/USD,1.0850,1.0852,2028-01-07T09:00:00Z

    From fx@alder.example
    From: fx@alder.example
    Date: Thu, 7 Jan 2027 15:05:00 +0000
    Content-Type: text/csv

    pair,bid,ask,time
    EUR/USD,1.0950,1.0952,2027-01-07T15:00:00Z

- **Right:** a bid of 1.0950, with the 2028 row reported, and exit code 3. NOTES.md says that a Date may be
  in ISO 8601 form, and that a missing or unknown zone, such as IST, is taken to be UTC-12. That's what
  happens with `2027-01-07 09:05:00`, and with `Thu, 7 Jan 2027 09:05:00 IST`. README.md excuses a Date
  that can't be read, but here only the zone is in doubt.
- **Seen:** a bid of 1.0850, no warning, and exit code 0. `UTC` in place of `IST` does the same. So does
  `Thu, 7 Jan 2027 09:05:00` followed by `GMT+9`, `+530`, `Asia/Tokyo` or `India Standard Time`.

#### 2. An attached message that's cut off in its header isn't reported
Alder's afternoon update was cut off before it was forwarded. Ask for EUR/USD:

    From fx@alder.example
    From: fx@alder.example
    Content-Type: text/csv

    pair,bid,ask,time
    EUR/USD,1.0850,1.0852,2027-01-07T09:00:00Z

    From colleague@us.example
    From: colleague@us.example
    Content-Type: multipart/mixed; boundary=b

    --b
    Content-Type: message/rfc822

    From: fx@alder.example
    Date: Thu, 7 Jan 2027 15:05:00 +0000
    Subject: Afternoon rates
    --b--

- **Right:** the morning's rate, with the attached message reported, and exit code 3. NOTES.md says that a
  message with only a header, and no blank line after it, counts as cut off, and by its rule 8 each skip
  is told. The same message is reported when it isn't attached, or is its outer message's only part.
- **Seen:** the morning's rate, no warning, and exit code 0. A Base64 .eml file does the same, and an empty
  one isn't reported either. This is akin to bug 2 above, so check them together.

### For the owner to decide
None of these is in README.md's limits.
- **Should a From with no address count as a dealer?** Two banks that both write `From: FX Desk` replace
  each other's quotes, with exit code 0. Under their own addresses, the same quotes were flagged as a loop
  of 911 bp. And a sheet from `Alder fx@alder.example`, with no angle brackets, still sets the rate under
  `--exclude fx@alder.example`, if Alder has also sent one in the usual way.
- **Should an archive or a workbook be known by its contents too?** With the type
  application/octet-stream, a zipped update is passed over, with exit code 0, if it has no name, has a
  space after `.zip`, has its name in a rare charset such as VISCII, or is rates.zip in its Content-Type
  but ATT00001 in its Content-Disposition. So is a workbook with a space after `.xlsx`.
- **Should a forwarded message with no Date be held to the outer message's?** It can't have been sent any
  later, yet its stamp from a year ahead is trusted, with exit code 0.
- **Should the reports be limited in size?** Each repeats its attachment's name. So a hostile message of
  77 KB, with a name of 50,000 letters and 10,000 bad rows, took 500 MB of memory and wrote as much to
  standard error. The rate was right.
- **Should a Mac's resource fork be passed over?** In multipart/appledouble it has the sheet's name, so
  rates.csv is reported as skipped, with exit code 3, though the sheet itself was read.
