# Parent Evening in Masks

Schedules a school's parent-teacher meetings. It reads the requests, everyone's available times and
the walks between buildings, and prints a timetable for each family and each teacher, with any
requests that it couldn't place and why.

    stet build -o tmp/parent-evening
    tmp/parent-evening examples/evening.csv

That prints, among the rest:

    Adams
      17:10-17:18  Coach Díaz    Gym
      17:30-17:38  Ms Okafor     Main     after a 7-minute walk
      17:40-17:48  Mr Lindqvist  Science  after a 2-minute walk

    UNPLACED
      Banerjee  Coach Díaz  the teacher is booked whenever the family can come

With no file, it reads standard input. `--work STEPS` limits each of its searches: more steps
may book more and shorten waits further, and 0 skips them. The default is 10,000 for each request,
up to 20 million. The same file and limit always give the same timetable.

When a teacher has too few slots, kept meetings come first, and then requests that lost a sent time
(see below). Next comes the family with fewer other meetings, and the order of requests in the file
breaks ties. That holds at any `--work`.

`--clock 12` prints every meeting's time on the 12-hour clock, in the timetables, under CHANGES and
in `--csv`. A time looks like `5:10-5:18 pm`, or `11:55 am-12:03 pm` if its two ends differ. Noon is
`12:00 pm`, and midnight is `12:00 am`. The same meetings are booked either way. `--clock 24` is the
default, and the evening's file is always on the 24-hour clock.

It exits with 0 even if some requests are unplaced, 1 for a mistake in a file, 2 for a wrong option
or a file that can't be read, and 3 if the output couldn't be written.

## The file
It's CSV in UTF-8, as a spreadsheet saves it. Rows can come in any order. Empty cells, and lines that
begin with `#`, are skipped, but a name can't be left blank. Put quotes around a name that has a
comma.

| Row | Meaning |
|-|-|
| `evening, 17:00-20:00` | When meetings can be held, on the 24-hour clock. |
| `slot, 10` | The minutes from one meeting's start to the next. An evening can have up to 64 slots. |
| `meeting, 8` | Optional. The minutes that a meeting lasts, leaving the rest of its slot for walking. By default it's the whole slot. |
| `teacher, Ms Okafor, Main, 17:00-18:30, 19:00-20:00` | A teacher, their building and their times. No times means all evening. |
| `family, Adams, 17:30-19:00` | A family and its times. No times means all evening. |
| `walk, Main, Gym, 7` | The minutes between two buildings, which every pair needs. It holds both ways unless the way back has its own row. `walk, Main, Main, 1` gives a time between two teachers in one, which is otherwise 0. Two meetings with the same teacher need no walk. |
| `request, Adams, Ms Okafor, Mr Lindqvist` | A family asks for a meeting with each of these teachers. |

A time such as `5:30` may be meant for the afternoon. So a family's, a teacher's or a sent period is a
mistake if all of these hold, and the message says to write its start as `17:30` or `05:30`:
- Its start has a one-digit hour, and it has no `am` or `pm`.
- That start is before the evening's start.
- Twelve hours after that start is before the evening's end.

The limit is that every other period is read as it's written. In an evening of 17:00-23:00,
`05:30-18:00` and `10:00-11:00` still start in the morning, and so does `1:00-2:00` in one of
0:30-14:00. The `evening` row itself isn't checked, so `5:00-8:00` there is a morning.

Names match whatever their case, here and in a sent table. So that Turkish capitals do too, `I`, `i`,
`İ` and `ı` count as one letter. The limit is that `Akın` and `Akin` are one name, as `Weiß` and
`Weiss` are, so it's a mistake to declare both. Add something to tell them apart.

## Keeping the times that have gone out
Save the timetable as a table before you send it. After a change to the evening, keep that table:

    tmp/parent-evening --csv evening.csv > sent.csv
    tmp/parent-evening --keep sent.csv evening.csv
    tmp/parent-evening --keep sent.csv --csv evening.csv > sent-2.csv

Give the new table a new name, since the shell empties a file before the program can read it.

`--csv` prints the header `family,teacher,building,time`, and then a row for each request, whose time
is like `17:10-17:18`, or `unplaced`. `--keep` reads such a table, which may have been sorted or
edited. It's read like the evening's file, but nothing in it is a comment, and its times may be on
either clock, whatever `--clock` says. A time with no `am` or `pm` is on the 24-hour clock. Rows with
the same family, teacher, building and time count once, whatever their case or clock.

Names are written exactly as declared, and a spreadsheet may alter one: it can turn `007` into `7`,
or take `=Lee` for a formula. `--keep` reads an altered name as someone who's gone. So import the
columns as text, or keep the table as it was first saved.

A sent meeting keeps its start if it's still asked for, a slot still starts then, both can come, and
it leaves room for the earlier kept meetings and the walk from the last. Of two that clash, the
earlier is kept, or else the first in the table. The other requests are placed around those, and the
ones that lost a time choose first. None of those is left out while only meetings that had no sent
time are in its way. The report then says whom to tell, just before its totals:

    CHANGES
      Chen   Oak  was 17:10-17:20 in Main  now not booked
      Baker  Oak  was 17:20-17:30 in Main  now 17:10-17:20 in Main
      Adams  Elm  was not booked           now 17:30-17:40 in Main

## How it works
| File in src/ | Its job |
|-|-|
| masks.stet, clashes.stet, board.stet | A set of slots is one 64-bit word. A meeting's clashes, walks included, are two shifted masks. |
| first_pass.stet | Books the request with the fewest possible slots, shrinks the others' words, and repeats. |
| backtrack.stet | Makes room for unplaced requests by moving others, and undoes each dead end. |
| shorten.stet | Moves meetings to shorten the waits. Nearly all of the time goes here. |
| packed.stet, lanes.stet | Hold the meetings for that, with up to eight of a family's slots in one word. |
| handover.stet | Passes slots to requests with more right to them, between rounds of shortening. |
| regroup.stet | Books a family's meetings again from nothing, if that gives it more of them. |
| settle.stet, way.stet | Last of all, give each unplaced request any slot that's legal or that it has a right to. |
| matching.stet | Says when two names are the same. |
| sent.stet, keep.stet, changes.stet | Write and read the table, decide which of its times stand, and list what differs. |
| draft.stet | Pins the kept meetings, and takes their slots and walks out of the other requests' words. |
| schedule.stet, rules.stet | Runs those, and checks the result. |
| spacing.stet, proofs/ | Hold what the searches keep true, and the lemmas. None of that runs. |

On one core, 900 families with 5,400 requests take about 0.45 seconds and 2 MB, or up to 0.7 seconds
if the backtracking uses all of its steps. `test/answers.py secondary` writes that school's file. A
family with over eight meetings, or two with one teacher, takes a slower path. A million requests
take about 7 seconds and 230 MB. With `--keep` they take 5 seconds and 440 MB if nothing has changed,
and 11 seconds and 800 MB if every meeting has. With under 64 steps for each request, as at that
size, there's no work to spare after a slot changes hands, so an overbooked school waits longer.

## What's proved and what's tested
`stet prove` proves the following for every input. It takes the claims of Stet's own libraries as
given.

**The timetable.** For any evening, any sent rows and any `--work`, the scheduler comes to an end,
and in its answer:
- No teacher or family is booked twice at once.
- Every walk from one meeting to the next has enough time.
- Nobody is booked outside the evening or their own times.
- Each request has exactly one entry, a slot or unplaced.
- No unplaced request has a legal slot.
- A family that asks for just one teacher is only turned away if that teacher is booked whenever
  both can come.

src/rules.stet states those in minutes. They're proved of the searches themselves, and every run
checks them again before it prints.

**Who is left out.** These are proved of the same answer, and src/schedule.stet states them.
- A request that lost its time is never unplaced if it could be booked, within the rules, by
  unbooking only meetings that had no sent time.
- No unplaced request could legally take a slot from a later request for its teacher whose family
  has more meetings, from any whose family has at least two more, or from its own later twin. That
  leaves out a meeting that's kept, and one that lost a time when the unplaced request didn't.

**What the searches keep.**
- Backtracking never ends with fewer requests booked than it began with.
- Each round of shortening the waits leaves just the same requests booked. Its result is checked on
  every run, and dropped if it's worse by its own score for people's empty slots.
- Filling the slots that are still legal only adds meetings, but it may find fewer to add than before
  the shortening.
- Regrouping either books more, or leaves the timetable as it was.

**Keeping.** These proofs start from the table's rows, once they're read and their names are matched.
Each covers one step, and passing one step's answer to the next is only tested.
- A row that's kept is booked at its own start, for its own family and teacher.
- A row is only dropped if it has no request left, no slot starts then, someone can't come or has a
  kept meeting then, or the family would be late from its last kept meeting. Which of two rows that
  start together is kept is only tested.
- If the kept meetings leave no request a legal slot, they're the whole answer, at any `--work`. That
  an evening's own table reads back, from either clock, and is all kept is only tested.
- Finding which requests lost a time is only tested.
- CHANGES misses nothing. It has each sent time that no longer holds in the same building, and each
  booking that differs from what was sent. No change has the same old and new time and building.
  That it lists nothing else, its order, and which old time goes with which new one are only tested.

**Reading.** If a file is accepted, the evening has each request on its `request` rows and no other,
for the family and the teacher with those names. No two families, or two teachers, have the same
name. That proof starts from each line's cells, without the empty ones. Splitting a line into cells,
reading the times, buildings and walks, noticing a name that was left blank or a time that may be
meant for the afternoon, which spellings are the same name, and that a good file is accepted, are
only tested. So is reading the sent table, and counting its repeated rows once.

**Printing.** The report and the `--csv` table are of the evening that was read.
- Each booked request gets one row under its family and one under its teacher, both with its time and
  the other person's name. Each unplaced request gets one row under UNPLACED. Those parts have no
  other rows.
- Each change gets one row under CHANGES, with its two names and its old and new time and building.
- After its header, the `--csv` table has one row for each request, in order, with its names, its
  building and its time or `unplaced`.
- Each of those times is on the clock that was asked for, and names the right minute and the right
  half of the day.

Those proofs stop at each row's cells. Laying the cells out, quoting and writing them, reading
`--clock`, the notes on walks, the reasons and the totals are only tested.

**Panics.** No index, conversion, sum or `require` in src/ can fail. That leaves out the libraries,
running out of memory, and two things that are checked as it runs: that a counter doesn't overflow,
and that the stack has room for the backtracking's chains of up to 48 moves.

**Only tested,** besides those:
- That the searches do any good, and take only seconds. They aren't sure to find the best timetable.
  They're compared with trying every timetable on 400 small evenings, and book one fewer on four.
- That handing slots over costs no meetings, and leaves the waits short.
- That the first pass, the backtracking, the shortening, the kept rows and the changes are the same
  as the plain versions' in src/plain_*.tests.
- The way from the file to the page. Generated evenings are written as files and read back, and
  their reports are compared word for word with a plain version's. test/schools.py checks what the
  built program prints against the rules, for five schools of up to 180,000 requests, and
  test/answers.py pins every byte that's printed for seven. test/keep.py saves two schools, changes
  them and keeps their tables.
- That the same meetings are booked on either clock. The scheduler isn't told the clock, and
  test/clock.py compares the two on three schools, through noon and both midnights. Every period of
  the day is written on the 12-hour clock and read back.
