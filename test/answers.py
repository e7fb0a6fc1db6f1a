#!/usr/bin/env python3
"""Checks that tuning hasn't changed a byte of what the built program, $PROGRAM, prints.

`answers.py NAME` prints one school's file instead, to time the program on.
"""
import hashlib
import random
import sys

from program import START, period, run


def school(seed, families=900, teachers=140, buildings=4, slots=48, asks=(4, 8), walks=(4, 7),
           has_twins=False, surname="Family"):
    """By default, this is a large secondary school, where some teachers are overbooked."""
    rng, end = random.Random(seed), START + 5 * slots

    def between(low, high):  # Only `random` gives the same numbers in every version of Python.
        return low + int(rng.random() * (high - low + 1))

    rows = [f"evening, {period(START, end)}", "slot, 5", "meeting, 4"]
    for a in range(buildings):
        rows += [f"walk, Block {a}, Block {b}, {between(*walks)}" for b in range(a)]
    for n in range(teachers):
        rest = START + 5 * between(6, slots - 10)
        times = f", {period(START, rest)}, {period(rest + 20, end)}" if rng.random() < 0.8 else ""
        rows.append(f"teacher, Teacher {n}, Block {n // 3 % buildings}{times}")
    by_demand = [*range(teachers), *range(0, teachers, 8)]
    for n in range(families):
        length = between(12, 24)
        arrival = START + 5 * between(0, slots - length)
        times = f", {period(arrival, arrival + 5 * length)}" if rng.random() < 0.5 else ""
        wanted, count = [], between(*asks)
        while len(wanted) < count:
            teacher = f"Teacher {by_demand[between(0, len(by_demand) - 1)]}"
            if has_twins or teacher not in wanted:
                wanted.append(teacher)
        rows += [f"family, {surname} {n}{times}", f"request, {surname} {n}, {', '.join(wanted)}"]
    return "\n".join(rows) + "\n"


# A digest should only change when a rule does.
SCHOOLS = {
    "secondary": (school(1), "a7dfefb517aab6a3"),
    "secondary-2": (school(2), "d8253391782e1be7"),
    "long-search": (school(17), "ab54355868dfe713"),
    "tiny": (school(3, families=6, teachers=9, buildings=2, slots=24), "20c5f8efdbcc73de"),
    "twins": (school(4, families=60, teachers=12, has_twins=True, surname="Öz 李"), "d5752c09f5fa5861"),
    "many-asks": (school(5, families=20, teachers=90, slots=64, asks=(1, 70)), "50aa0a1eaf6db368"),
    "far-apart": (school(6, families=150, teachers=120, buildings=40, walks=(0, 60)), "eece96c59f29095f"),
}

if __name__ == "__main__" and len(sys.argv) > 1:
    sys.stdout.buffer.write(SCHOOLS[sys.argv[1]][0].encode())
elif __name__ == "__main__":
    for name, (file, digest) in SCHOOLS.items():
        result = run(input=file)
        print(f"{name}: {result.seconds:.3f} s")
        found = hashlib.sha256(result.output.encode()).hexdigest()[:16]
        assert found == digest, f"{name}'s timetable has changed"
