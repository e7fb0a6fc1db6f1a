#!/usr/bin/env python3
"""Runs the built program, $PROGRAM, on whole schools, and checks what it prints against the rules."""
import random
import re
from collections import Counter, defaultdict

from program import START, period, run

SLOT, MEETING = 5, 4
WALKS = [1, 3, 6, 8]  # The buildings stand in a row, and these are by how far apart two are.


class School:
    """A school whose people can all come all evening, and have no requests yet."""

    def __init__(self, families, teachers, slots):
        self.rng = random.Random(1)
        self.starts = [START + SLOT * slot for slot in range(slots)]
        self.hours = (START, START + SLOT * slots)
        self.families = {f"F{n}": self.hours for n in range(families)}
        self.teachers = {f"T{n}": self.hours for n in range(teachers)}
        self.building = {name: self.rng.randrange(4) for name in self.teachers}
        self.requests = []

    def walk(self, origin, destination):
        """Gives the minutes from one teacher to another."""
        if origin == destination:
            return 0
        return WALKS[abs(self.building[origin] - self.building[destination])]

    def file(self):
        rows = [f"evening,{period(*self.hours)}", f"slot,{SLOT}", f"meeting,{MEETING}"]
        used = sorted(set(self.building.values()))
        rows += [f"walk,B{a},B{b},{WALKS[abs(a - b)]}" for a in used for b in used]
        rows += [f"teacher,{t},B{self.building[t]},{period(*h)}" for t, h in self.teachers.items()]
        rows += [f"family,{name},{period(*hours)}" for name, hours in self.families.items()]
        rows += [f"request,{family},{teacher}" for family, teacher in self.requests]
        return "\n".join(rows)

    def shortage(self):
        """Counts the requests that teachers have no slots for. No timetable leaves fewer out."""
        demand = Counter(teacher for _, teacher in self.requests)
        return sum(
            max(0, demand[teacher] - sum(start >= hours[0] for start in self.starts))
            for teacher, hours in self.teachers.items()
        )

    def can_make(self, meetings):
        """Says whether a family has time for these (start, teacher) pairs."""
        ordered = sorted(meetings)
        return all(
            start + MEETING + self.walk(origin, destination) <= next_start
            for (start, origin), (next_start, destination) in zip(ordered, ordered[1:])
        )

    def can_come(self, family, teacher, start):
        both = (self.families[family], self.teachers[teacher])
        return start in self.starts and all(a <= start and start + MEETING <= b for a, b in both)


def typical(families, teachers, slots):
    """Half of the families can only come for an hour, and some teachers are in great demand."""
    school = School(families, teachers, slots)
    rng, names = school.rng, list(school.teachers)
    for teacher in names[::7]:
        school.teachers[teacher] = (START + 30, school.hours[1])
    for family in school.families:
        if rng.random() < 0.5:
            arrival = rng.randrange(START, school.hours[1] - 59, 15)
            school.families[family] = (arrival, arrival + 60)
        wanted = {int(teachers * rng.random() ** 1.2) for _ in range(rng.randint(3, 7))}
        school.requests += [(family, names[n]) for n in sorted(wanted)]
    return school


def packed(families, teachers, slots):
    """Every request can be booked, but only by filling nearly every slot of every teacher."""
    school = School(families, teachers, slots)
    rng, names, hidden = school.rng, list(school.families), defaultdict(list)
    arrival = {name: rng.randrange(START - 45, school.hours[1] - 15) for name in names}
    for start in school.starts:
        here = [name for name in names if arrival[name] <= start < arrival[name] + 60]
        for teacher in school.teachers:
            for family in rng.sample(here, len(here)):
                if school.can_make(hidden[family] + [(start, teacher)]):
                    hidden[family].append((start, teacher))
                    school.requests.append((family, teacher))
                    break
    for name in names:
        school.families[name] = (arrival[name], arrival[name] + 60 + MEETING)
    rng.shuffle(school.requests)
    return school


def chained(teachers, slots):
    """Each family asks for two neighboring teachers, so that one slot changing hands leads to all."""
    school = School((teachers - 1) * slots, teachers, slots)
    school.building = dict.fromkeys(school.teachers, 0)
    for n, family in enumerate(school.families):
        school.requests += [(family, f"T{n // slots}"), (family, f"T{n // slots + 1}")]
    return school


def read_timetables(section):
    """Returns an (owner, start, other person) for each line of a meeting."""
    found = []
    for block in section.strip().split("\n\n"):
        for hour, minute, end, other in re.findall(r"^  (\d\d):(\d\d)-(\S+) +(\S+)", block, re.M):
            start = 60 * int(hour) + int(minute)
            assert period(start, start + MEETING).endswith(end), block
            found.append((block.split()[0], start, other))
    return found


def check(school, output, has_kept=False):
    """Checks every rule, and returns the number that are unplaced and the minutes of waiting."""
    families, teachers = output.removeprefix("FAMILIES\n").split("\nTEACHERS\n")
    teachers, _, rest = teachers.partition("\nUNPLACED\n")
    booked = read_timetables(families)
    unplaced = re.findall(r"^  (\S+) +(\S+)", rest, re.M)
    assert sorted(booked) == sorted((f, start, t) for t, start, f in read_timetables(teachers))
    assert Counter([(f, t) for f, _, t in booked] + unplaced) == Counter(school.requests)

    taken = {(teacher, start) for _, start, teacher in booked}
    assert len(taken) == len(booked), "a teacher is booked twice"
    diaries = defaultdict(list)
    for family, start, teacher in booked:
        assert school.can_come(family, teacher, start), (family, teacher)
        diaries[family].append((start, teacher))
    assert all(school.can_make(meetings) for meetings in diaries.values())
    for family, teacher in unplaced:
        for start in school.starts:
            if (teacher, start) not in taken and school.can_come(family, teacher, start):
                assert not school.can_make(diaries[family] + [(start, teacher)]), (family, teacher)

    # Leaving the slot aside, the family with fewer meetings comes first, and then the earlier request.
    order = {request: at for at, request in enumerate(school.requests)}
    holders = defaultdict(list)
    for family, start, teacher in booked:
        holders[teacher].append((family, start))
    for family, teacher in [] if has_kept else unplaced:
        rank = (len(diaries[family]), order[family, teacher])
        for other, start in holders[teacher]:
            if other != family and rank < (len(diaries[other]) - 1, order[other, teacher]):
                assert not (
                    school.can_come(family, teacher, start)
                    and school.can_make(diaries[family] + [(start, teacher)])
                    and school.can_make([each for each in diaries[other] if each[0] != start])
                ), (family, teacher, other)

    wait = sum(
        next_start - start - MEETING - school.walk(origin, destination)
        for meetings in diaries.values()
        for (start, origin), (next_start, destination) in zip(meetings, meetings[1:])
    )
    assert (f"wait {wait:,} minute" if wait else "No family waits") in output
    return len(unplaced), wait


def run_and_check(name, school):
    result = run(input=school.file())
    unplaced, wait = check(school, result.output)
    print(f"{name}: {len(school.requests)} requests, {unplaced} unplaced,", end=" ")
    print(f"{wait / len(school.families):.1f} minutes' wait a family, {result.seconds:.2f} s")
    return unplaced, wait


if __name__ == "__main__":
    for name, school in [
        ("typical", typical(families=600, teachers=90, slots=42)),
        ("packed", packed(families=500, teachers=60, slots=42)),
        ("overbooked", typical(families=900, teachers=60, slots=64)),
        ("huge", typical(families=20_000, teachers=2_000, slots=64)),
        ("chained", chained(teachers=30_000, slots=3)),
    ]:
        unplaced, wait = run_and_check(name, school)
        assert unplaced == school.shortage(), "every request that could be booked should be"
        assert wait < 6 * len(school.families), "the waits should be short"
