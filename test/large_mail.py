#!/usr/bin/env python3
"""Runs the built program on mail that would take hours if reading any part of it were quadratic."""
import os
import subprocess

SHEET = "pair,bid,ask,time\nEUR/USD,1.0950,1.0952,2027-01-07T15:00:00Z\n"
RATE = "EUR/USD bid 1.0950 ask 1.0952 oldest 2027-01-07T15:00:00Z"
MALFORMED = "From: news@birch.example\nSubject: Outlook for\nThursday\n\nHello.\n"


def one_part(sheet, date="7 Jan 2027 15:05 +0000"):
    return f"From: fx@alder.example\nDate: {date}\nContent-Type: text/csv\n\n{sheet}"


def holding(messages, boundary="b"):
    parts = "".join(f"--{boundary}\nContent-Type: message/rfc822\n\n{mail}\n" for mail in messages)
    return f"From: desk@us.example\nContent-Type: multipart/mixed; boundary={boundary}\n\n{parts}--{boundary}--\n"


def check(message, report, count=1):
    """Expects Alder's rate, and this many reports that each have these words."""
    ran = subprocess.run([os.environ["PROGRAM"], "-", "EUR/USD", "--places", "4"], timeout=60, text=True,
                         input=f"From x Thu Jan  7 18:00:00 2027\n{message}", capture_output=True)
    assert (ran.returncode, ran.stdout.splitlines()[0]) == (3, RATE), ran.stdout
    assert [report in line for line in ran.stderr.splitlines()] == [True] * count, ran.stderr[:500]


check(one_part(',,,\n||\n \n\n"";""\n' * 200_000 + SHEET + "bad\n"), "line 1000003: ")

mistyped = "EUR/USD,1.0850,1.0852,2028-01-07T09:00:00Z\n"
check(one_part(SHEET + mistyped, date="7 Jan 2027 15:05 " + "a1 " * 300_000), "line 3: the time is more")

check(holding([MALFORMED] * 4_000 + [one_part(SHEET)]), "from news@birch.example: ", count=4_000)

deepest = holding([MALFORMED + "Hello.\n" * 100_000, one_part(SHEET)])
for level in range(99):
    deepest = holding([deepest], boundary=f"level-{level}")
check(deepest, "from news@birch.example: ")
