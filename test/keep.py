#!/usr/bin/env python3
"""Saves whole schools' timetables with the built program, $PROGRAM, and keeps them through changes."""
import re

from program import START, run
from schools import check, typical


def save(school, *options):
    table = run("--csv", *options, input=school.file()).output
    with open("sent.csv", "w") as file:
        file.write(table)
    return table


def bookings(table):
    """Gives the time and building of each family and teacher's meeting. These schools have no twins."""
    rows = [line.split(",") for line in table.splitlines()[1:]]
    return {(f, t): f"{when} in {building}" for f, t, building, when in rows if when != "unplaced"}


def rerun(school, table):
    """Checks the rules, and that just the differences are listed. Returns the meetings that differ."""
    report = run("--keep", "sent.csv", input=school.file()).output
    section = re.search(r"^CHANGES\n(.*?)\n\n", report, re.M | re.S)
    check(school, report.replace(section[0], ""), has_kept=True)
    old, new = bookings(table), bookings(run("--keep", "sent.csv", "--csv", input=school.file()).output)
    changed = [key for key in {**old, **new} if old.get(key) != new.get(key)]
    expected = [
        [*key, f"was {old.get(key, 'not booked')}", f"now {new.get(key, 'not booked')}"]
        for key in changed
    ]
    assert [re.split("  +", row.strip()) for row in section[1].splitlines()] == (expected or [["none"]])
    return changed


for families, teachers, slots in [(600, 90, 42), (20_000, 2_000, 64)]:
    school = typical(families, teachers, slots)

    # Even a poor timetable stays as it is, with no limit on the work.
    table = save(school, "--work", "0")
    assert run("--keep", "sent.csv", "--csv", "--work", str(10**15), input=school.file()).output == table
    assert rerun(school, table) == []

    table = save(school)
    late = next(("F1", t) for t in reversed(school.teachers) if ("F1", t) not in school.requests)
    school.requests.insert(0, late)
    assert rerun(school, table) == [late], "a late request should move nobody"

    # A teacher has to come an hour late, which can only move their own meetings in that hour.
    name = f"T{teachers // 2}"
    school.teachers[name] = (START + 60, school.hours[1])
    lost = {key for key, when in bookings(table).items() if key[1] == name and when < "17:00"}
    assert lost and lost == {key for key in rerun(school, table) if key in bookings(table)}
