#!/usr/bin/env python3
"""Checks that the built program, $PROGRAM, says the same of whole schools on either clock."""
import re
from datetime import datetime
from functools import cache

from program import START, period, run
from schools import typical

TIME_24 = re.compile(r"(\d\d):(\d\d)-(\d\d):(\d\d)")
TIME_12 = re.compile(r"([1-9]\d?:\d\d)( [ap]m)?-([1-9]\d?:\d\d)( [ap]m)")


def moved(file, start):
    """Moves every time in a school's file, so that its evening begins at `start`."""
    def move(match):
        times = [60 * int(match[at]) + int(match[at + 1]) for at in (1, 3)]
        return period(*(time + start - START for time in times))

    return TIME_24.sub(move, file)


@cache
def minutes(text):
    time = datetime.strptime(text, "%I:%M %p")
    return 60 * time.hour + time.minute


def on_24_hour_clock(output):
    """Reads each time as Python's library does."""
    def convert(match):
        start, start_half, end, end_half = match.groups()
        assert start_half != end_half, match[0]
        return period(minutes(start + (start_half or end_half)), minutes(end + end_half) or 24 * 60)

    converted, count = TIME_12.subn(convert, output)
    assert count == len(TIME_24.findall(converted)), "a time is still on the 24-hour clock"
    return converted


def expect_same(file, *options):
    options = ["--work", "100000", *options]  # A longer search shows no more.
    twelve = run("--clock", "12", *options, input=file).output
    twenty_four = run(*options, input=file).output
    assert re.sub("  +", "  ", on_24_hour_clock(twelve)) == re.sub("  +", "  ", twenty_four)
    return twelve


# The evenings begin at midnight, end at midnight and run through noon.
for families, teachers, start in [(600, 90, 0), (600, 90, 24 * 60 - 320), (20_000, 2_000, 9 * 60 + 3)]:
    file = moved(typical(families, teachers, slots=64).file(), start).replace("meeting,4", "meeting,5")
    expect_same(file)
    table = expect_same(file, "--csv")
    with open("sent.csv", "w") as sent:
        sent.write(table)
    assert expect_same(file, "--keep", "sent.csv", "--csv") == table
    assert "\nCHANGES\n  none\n" in expect_same(file, "--keep", "sent.csv")

    # With longer slots, most of the sent times are lost.
    assert "  was " in expect_same(file.replace("slot,5", "slot,6"), "--keep", "sent.csv")
