#!/usr/bin/env python3
"""Runs the built program on a large day's mail, and checks what it prints with Python's fractions.

Ten dealers each send five sheets that cover 170 currencies, with every cross among 30 of them.
"""
import itertools
import mailbox
import math
import os
import random
import resource
import string
import subprocess
import sys
from collections import namedtuple
from email.message import EmailMessage
from fractions import Fraction

Quote = namedtuple("Quote", "pair bid ask time dealer")
PLACES = 24
rng = random.Random(1)
currencies = ["X" + a + b for a, b in itertools.product(string.ascii_uppercase, repeat=2)][:170]
worth = {currency: math.exp(rng.uniform(-5, 3)) for currency in currencies}
pairs = [(a, b) for i, a in enumerate(currencies) for j, b in enumerate(currencies)
         if i < j and (i < 2 or j < 30)]


def make_sheet(dealer, hour, noise, drift=1):
    sheet = []
    for a, b in pairs:
        mid = worth[a] / worth[b] * drift * (1 + rng.uniform(-noise, noise))
        time = f"2027-01-07T{hour}:{rng.randrange(60):02}:{rng.randrange(60):02}Z"
        sheet.append(Quote(f"{a}/{b}", f"{mid * 0.9998:.18f}", f"{mid * 1.0002:.18f}", time, dealer))
    return sheet


def write_mailbox(name, sheets):
    box = mailbox.mbox(name)
    for sheet in rng.sample(sheets, len(sheets)):
        message = EmailMessage()
        message["From"] = sheet[0].dealer
        message["Date"] = "Thu, 07 Jan 2027 15:00:00 +0000"
        message.set_content("From our desk, today's rates.")
        text = "pair,bid,ask,time\r\n" + "".join(",".join(quote[:4]) + "\r\n" for quote in sheet)
        message.add_attachment(text.encode(), "text", "csv", filename="rates.csv")
        box.add(message)
    box.close()


def make_day(name, noise):
    """Writes a mailbox, and returns the quotes of each dealer's last sheet."""
    sheets = [make_sheet(f"fx@bank{n}.example", hour, noise) for hour in range(10, 15) for n in range(10)]
    write_mailbox(name, sheets)
    return {quote for sheet in sheets[-10:] for quote in sheet}


def run(name, wanted, exit_code, places=PLACES):
    """Returns the words of each heading that was printed, with the words of its legs."""
    ran = subprocess.run([os.environ["PROGRAM"], name, *wanted, "--places", str(places)],
                         capture_output=True, text=True)
    assert (ran.returncode, ran.stderr) == (exit_code, ""), (ran.returncode, ran.stderr)
    sections = []
    for line in filter(None, ran.stdout.splitlines()):
        if line.startswith("  "):
            sections[-1][1].append(line.split())
        else:
            sections.append((line.split(), []))
    return sections


def follow(legs, quotes):
    """Returns the currencies along printed legs, their quotes, and the exact bid and ask."""
    stops, used, bid, ask = [legs[0][0]], [], Fraction(1), Fraction(1)
    for start, _, end, *fields in legs:
        quote = Quote(*fields)
        assert start == stops[-1] and quote in quotes
        if quote.pair == f"{start}/{end}":
            bid, ask = bid * Fraction(quote.bid), ask * Fraction(quote.ask)
        else:
            assert quote.pair == f"{end}/{start}"
            bid, ask = bid / Fraction(quote.ask), ask / Fraction(quote.bid)
        stops.append(end)
        used.append(quote)
    return stops, used, bid, ask


def check_amount(name, wanted, sections, quotes, amount, places=PLACES):
    """Runs again with an amount, which adds its line to each of these sections, and nothing else."""
    def money(cents):
        return f"{cents // 100}.{cents % 100:02}"

    cents, expected = Fraction(amount) * 100, []
    for heading, legs in sections:
        stops, _, bid, ask = follow(legs, quotes)
        line = (f"{money(int(cents))} {stops[0]}: sell for {money(math.floor(cents * bid))} {stops[-1]}, "
                f"buy for {money(math.ceil(cents * ask))} {stops[-1]}")
        expected.append((heading, [line.split(), *legs]))
    assert run(name, [*wanted, "--amount", amount], exit_code=0, places=places) == expected


def freshest_link(quotes, a, b):
    """Joins currencies by the newest quotes first, and returns the time that joins these two."""
    group = {currency: {currency} for currency in currencies}
    for quote in sorted(quotes, key=lambda quote: quote.time, reverse=True):
        joined = group[quote.pair[:3]] | group[quote.pair[4:]]
        group.update((currency, joined) for currency in joined)
        if b in group[a]:
            return quote.time


def check_calm_day():
    quotes = make_day("calm", noise=0.0001)
    wanted = ["/".join(rng.sample(currencies, 2)) for _ in range(50)]
    sections = run("calm", wanted, exit_code=0)
    assert [heading[0] for heading, _ in sections] == wanted
    for (pair, _, bid, _, ask, _, oldest), legs in sections:
        stops, used, exact_bid, exact_ask = follow(legs, quotes)
        assert f"{stops[0]}/{stops[-1]}" == pair
        assert Fraction(bid) * 10**PLACES == math.floor(exact_bid * 10**PLACES)
        assert Fraction(ask) * 10**PLACES == math.ceil(exact_ask * 10**PLACES)
        assert oldest == min(quote.time for quote in used) == freshest_link(quotes, stops[0], stops[-1])
    check_amount("calm", wanted, sections, quotes, "123456789012345678901234567890.1")


def check_wild_day():
    """The dealers disagree by so much that every quote is on some loop."""
    quotes = make_day("wild", noise=0.001)
    rejected = set()
    sections = run("wild", ["XAA/XAB"], exit_code=1)
    for heading, legs in sections:
        if heading[0] == "Arbitrage":
            stops, used, returned, _ = follow(legs, quotes)
            assert stops[0] == stops[-1] and len(set(stops)) == len(used)
            assert returned > Fraction("1.001")
            assert Fraction(heading[3]) * 100 == math.ceil((returned - 1) * 10**6)
            rejected.update(used)
    assert rejected == quotes
    assert " ".join(sections[-1][0]) == "XAA/XAB no rate: every path uses a quote from an arbitrage loop"


def seconds(quote):
    return sum(int(part) * unit for part, unit in zip(quote.time[11:19].split(":"), (3600, 60, 1)))


def not_overtaken(quotes, lead):
    """Finds when each two currencies were last linked, and keeps the quotes within `lead` of that."""
    group, linked_at = {currency: {currency} for currency in currencies}, {}
    for quote in sorted(quotes, key=seconds, reverse=True):
        left, right = group[quote.pair[:3]], group[quote.pair[4:]]
        if left is not right:
            for a, b in itertools.product(left, right):
                linked_at[f"{a}/{b}"] = linked_at[f"{b}/{a}"] = seconds(quote)
            joined = left | right
            group.update((currency, joined) for currency in joined)
    return {quote for quote in quotes if linked_at[quote.pair] - seconds(quote) <= lead}


def timed_run(name, words):
    """Returns what a run printed, and the processor time that it took."""
    before = resource.getrusage(resource.RUSAGE_CHILDREN).ru_utime
    sections = run(name, words, exit_code=0)
    return sections, resource.getrusage(resource.RUSAGE_CHILDREN).ru_utime - before


def check_drifting_day():
    """140 dealers send a sheet each, so over 100,000 quotes stand. Those before 13:00 are far off."""
    hours = [10 + n % 5 for n in range(140)]
    sheets = [make_sheet(f"fx@bank{n}.example", hour, 0.0001, drift=1.01 if hour < 13 else 1)
              for n, hour in enumerate(hours)]
    write_mailbox("drifting", sheets)
    standing = {quote for sheet in sheets for quote in sheet if quote.time <= "2027-01-07T14:30:00Z"}
    kept = {quote for quote in standing if quote.dealer != "fx@bank4.example"
            and (quote.dealer, quote.pair) != ("fx@bank3.example", "XAA/XAB")}
    remaining = not_overtaken(kept, lead=600)

    wanted = ["/".join(rng.sample(currencies, 2)) for _ in range(3)]
    options = ["--as-of", "2027-01-07T14:30:00Z", "--overtaken-after", "10m",
               "--exclude", "fx@bank4.example", "--exclude", "fx@bank3.example:XAB/XAA"]
    (_, (counts, _), *rates), took = timed_run("drifting", wanted + options)
    assert " ".join(counts) == (
        f"Set aside {len(standing - remaining)} of {len(standing)} standing quotes: "
        f"{len(standing - kept)} excluded, {len(kept - remaining)} overtaken.")
    assert [heading[0] for heading, _ in rates] == wanted
    for heading, legs in rates:
        stops, _, _, _ = follow(legs, remaining)
        assert heading[-1] == freshest_link(remaining, stops[0], stops[-1])

    # Without the options, it takes a vast tolerance to get rates from this day.
    _, took_without = timed_run("drifting", wanted + ["--tolerance-bp", "1000000"])
    assert took < 2 * took_without, (took, took_without)


def check_longest_rates():
    """Each rate has all 5,000 digits that it may, and the cross is printed to 5,000 places."""
    sheet = []
    for pair, point in ("XAA/XAB", 1), ("XAC/XAB", 2500), ("XAC/XAD", 4999):
        low, high = sorted("".join(rng.choices(string.digits[1:], k=5000)) for _ in range(2))
        bid, ask = (f"{digits[:point]}.{digits[point:]}" for digits in (low, high))
        sheet.append(Quote(pair, bid, ask, "2027-01-07T10:00:00Z", "fx@bank.example"))
    write_mailbox("long", [sheet])
    wanted = ["XAA/XAD", "XAD/XAA"]
    sections = run("long", wanted, exit_code=0, places=5000)
    assert len(sections) == 2
    for (_, _, bid, _, ask, _, _), legs in sections:
        _, _, exact_bid, exact_ask = follow(legs, sheet)
        assert len(bid.split(".")[1]) == len(ask.split(".")[1]) == 5000
        assert Fraction(bid) * 10**5000 == math.floor(exact_bid * 10**5000)
        assert Fraction(ask) * 10**5000 == math.ceil(exact_ask * 10**5000)
    for amount in "0.01", "9" * 5000, "9" * 4998 + ".99":
        check_amount("long", wanted, sections, sheet, amount, places=5000)


if hasattr(sys, "set_int_max_str_digits"):
    sys.set_int_max_str_digits(0)

check_calm_day()
check_wild_day()
check_longest_rates()
check_drifting_day()
