# Parent Evening in Masks

Schedules a school's parent-teacher meetings. It reads the requests, everyone's available times and
the walks between buildings, and prints a timetable for each family and each teacher, with any
requests that it couldn't place and why.

    stet build -o tmp/parent-evening
    tmp/parent-evening examples/evening.csv

That prints, among the rest:

    Adams
      17:10-17:18  Coach Díaz    Gym
      17:30-17:38  Ms Okafor     Main     after a 7-minute walk
      17:40-17:48  Mr Lindqvist  Science  after a 2-minute walk

    UNPLACED
      Banerjee  Coach Díaz  the teacher is booked whenever the family can come

With no file, it reads standard input. `--work STEPS` limits each of its two searches: more steps
may book more and shorten waits further, and 0 skips both. The default is 10,000 for each request,
up to 20 million. The same file and limit always give the same timetable.

It exits with 0 even if some requests are unplaced, 1 for a mistake in the file, 2 for a wrong option
or a file that can't be read, and 3 if the output couldn't be written.

## The file
It's CSV in UTF-8, as a spreadsheet saves it. Rows can come in any order. Empty cells, and lines that
begin with `#`, are skipped. Put quotes around a name that has a comma.

| Row | Meaning |
|-|-|
| `evening, 17:00-20:00` | When meetings can be held, on the 24-hour clock. |
| `slot, 10` | The minutes from one meeting's start to the next. An evening can have up to 64 slots. |
| `meeting, 8` | Optional. The minutes that a meeting lasts, leaving the rest of its slot for walking. By default it's the whole slot. |
| `teacher, Ms Okafor, Main, 17:00-18:30, 19:00-20:00` | A teacher, their building and their times. No times means all evening. |
| `family, Adams, 17:30-19:00` | A family and its times. No times means all evening. |
| `walk, Main, Gym, 7` | The minutes between two buildings, which every pair needs. It holds both ways unless the way back has its own row. `walk, Main, Main, 1` gives a time within one, which is otherwise 0. |
| `request, Adams, Ms Okafor, Mr Lindqvist` | A family asks for a meeting with each of these teachers. |

## How it works
| File in src/ | Its job |
|-|-|
| masks.stet, clashes.stet, board.stet | A set of slots is one 64-bit word. A meeting's clashes, walks included, are two shifted masks. |
| first_pass.stet | Books the request with the fewest possible slots, shrinks the others' words, and repeats. |
| backtrack.stet | Makes room for unplaced requests by moving others, and undoes each dead end. |
| shorten.stet | Moves meetings to shorten the waits. Nearly all of the time goes here. |
| packed.stet, lanes.stet | Hold the meetings for that, with up to eight of a family's slots in one word. |
| schedule.stet, rules.stet | Runs those, fills any slot that's still legal, and checks the result. |

On one core, 900 families with 5,400 requests take about 0.45 seconds and 2 MB, or up to 0.7 seconds
if the backtracking uses all of its steps. `test/answers.py secondary` writes that school's file. A
family with over eight meetings, or two with one teacher, takes a slower path. A million requests take
about 6 seconds and 200 MB.

## What's proved, checked and tested
**Checked on every run,** before anything is printed:
- No teacher or family is booked twice at once.
- Every walk from one meeting to the next has enough time.
- Nobody is booked outside the evening or their own times.
- Each request has exactly one entry, a slot or unplaced.
- No unplaced request has a legal slot.

**Proved:** that check accepts exactly the timetables that keep those rules, and the scheduler
returns no other. It would panic instead. Also, for any walking times, the shifted masks for a meeting
cover exactly its own slot and those that leave too little time to walk.

**Only tested:** reading the file, printing the timetables, that the search always passes the check,
and that shortening the waits unbooks nobody. The searches aren't sure to find the best timetable.
They're compared with trying every timetable on small evenings, and test/schools.py checks what the
built program prints for four schools of up to 100,000 requests. The first pass and both searches are
also compared with the plain versions in src/plain_*.tests, and have to give the same timetables.
test/answers.py pins every byte that's printed for seven schools.
