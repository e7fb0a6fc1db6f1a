# Parent Evening in Masks

Schedules a school's parent-teacher meetings. It reads the requests, everyone's available times and
the walks between buildings, and prints a timetable for each family and each teacher, with any
requests that it couldn't place and why.

    stet build -o tmp/parent-evening
    tmp/parent-evening examples/evening.csv

That prints, among the rest:

    Adams
      17:10-17:18  Coach Díaz    Gym
      17:30-17:38  Ms Okafor     Main     after a 7-minute walk
      17:40-17:48  Mr Lindqvist  Science  after a 2-minute walk

    UNPLACED
      Banerjee  Coach Díaz  the teacher is booked whenever the family can come

With no file, it reads standard input. `--work STEPS` limits each of its two searches: more steps
may book more and shorten waits further, and 0 skips both. The default is 10,000 for each request,
up to 20 million. The same file and limit always give the same timetable.

It exits with 0 even if some requests are unplaced, 1 for a mistake in the file, 2 for a wrong option
or a file that can't be read, and 3 if the output couldn't be written.

## The file
It's CSV in UTF-8, as a spreadsheet saves it. Rows can come in any order. Empty cells, and lines that
begin with `#`, are skipped, but a name can't be left blank. Put quotes around a name that has a
comma.

| Row | Meaning |
|-|-|
| `evening, 17:00-20:00` | When meetings can be held, on the 24-hour clock. |
| `slot, 10` | The minutes from one meeting's start to the next. An evening can have up to 64 slots. |
| `meeting, 8` | Optional. The minutes that a meeting lasts, leaving the rest of its slot for walking. By default it's the whole slot. |
| `teacher, Ms Okafor, Main, 17:00-18:30, 19:00-20:00` | A teacher, their building and their times. No times means all evening. |
| `family, Adams, 17:30-19:00` | A family and its times. No times means all evening. |
| `walk, Main, Gym, 7` | The minutes between two buildings, which every pair needs. It holds both ways unless the way back has its own row. `walk, Main, Main, 1` gives a time between two teachers in one, which is otherwise 0. Two meetings with the same teacher need no walk. |
| `request, Adams, Ms Okafor, Mr Lindqvist` | A family asks for a meeting with each of these teachers. |

## How it works
| File in src/ | Its job |
|-|-|
| masks.stet, clashes.stet, board.stet | A set of slots is one 64-bit word. A meeting's clashes, walks included, are two shifted masks. |
| first_pass.stet | Books the request with the fewest possible slots, shrinks the others' words, and repeats. |
| backtrack.stet | Makes room for unplaced requests by moving others, and undoes each dead end. |
| shorten.stet | Moves meetings to shorten the waits. Nearly all of the time goes here. |
| packed.stet, lanes.stet | Hold the meetings for that, with up to eight of a family's slots in one word. |
| schedule.stet, rules.stet | Runs those, fills any slot that's still legal, and checks the result. |
| spacing.stet, proofs/ | Hold what the searches keep true, and the lemmas. None of that runs. |

On one core, 900 families with 5,400 requests take about 0.45 seconds and 2 MB, or up to 0.7 seconds
if the backtracking uses all of its steps. `test/answers.py secondary` writes that school's file. A
family with over eight meetings, or two with one teacher, takes a slower path. A million requests
take about 6 seconds and 200 MB.

## What's proved and what's tested
`stet prove` proves the following for every input. It takes the claims of Stet's own libraries as
given.

**The timetable.** For any evening and any `--work`, the scheduler comes to an end, and in its
answer:
- No teacher or family is booked twice at once.
- Every walk from one meeting to the next has enough time.
- Nobody is booked outside the evening or their own times.
- Each request has exactly one entry, a slot or unplaced.
- No unplaced request has a legal slot.
- A family that asks for just one teacher is only turned away if that teacher is booked whenever
  both can come.

src/rules.stet states those in minutes. They're proved of the searches themselves, including the
shifted masks, the lanes and each booking's stored view. Every run still checks them before it
prints, but that check is proved to pass.

**What the searches keep.** Backtracking never ends with fewer requests booked than it began with.
Shortening the waits leaves just the same requests booked, and never raises its own score for
people's empty slots. The last pass only adds meetings, but it may find fewer to add than it would
have before the shortening. NOTES.md has an example.

**Reading.** If a file is accepted, the evening has each request on its `request` rows and no other,
for the family and the teacher with those names. No two families, or two teachers, have the same
name. That proof starts from each line's cells, without the empty ones. Splitting a line into cells,
reading the times, buildings and walks, noticing a name that was left blank, and that a good file is
accepted, are only tested.

**Printing.** The report is of the evening that was read. Each booked request gets one row under its
family and one under its teacher, both with its slot's time and the other person's name. Each
unplaced request gets one row under UNPLACED, and there are no other rows. That proof stops at the
rows of each section. Laying them out as text and writing that, the notes on walks, the reasons and
the totals are only tested.

**Panics.** No index, conversion, sum or `require` in src/ can fail. That leaves out the libraries,
running out of memory, and two things that are checked as it runs: that a counter doesn't overflow,
and that the stack has room for the backtracking's chains of up to 48 moves.

**Only tested,** besides those:
- That the searches do any good, and take only seconds. They aren't sure to find the best timetable.
  They're compared with trying every timetable on 400 small evenings, and book fewer on ten.
- That the first pass and both searches give the same timetables as the plain versions in
  src/plain_*.tests.
- The way from the file to the page. Generated evenings are written as files and read back, and
  their reports are compared word for word with a plain version's. test/schools.py checks what the
  built program prints against the rules, for four schools of up to 100,000 requests, and
  test/answers.py pins every byte that's printed for seven.
