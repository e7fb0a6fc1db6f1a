# Parent Evening in Masks

This command schedules a school's parent-teacher meetings. The school office gives it a file of the
families' requests, everyone's available times and the walks between buildings. Within seconds it
prints a timetable for each family and each teacher, and lists any requests that it couldn't place,
with the reasons. It books as many meetings as it can, and then shortens the waits between them.

## A first run
From the top of this project, build the program and give it the example evening:

    stet build -o tmp/parent-evening
    tmp/parent-evening examples/evening.csv

The report begins with each family's timetable:

    FAMILIES

    Adams
      17:10-17:18  Coach Díaz    Gym
      17:30-17:38  Ms Okafor     Main     after a 7-minute walk
      17:40-17:48  Mr Lindqvist  Science  after a 2-minute walk

The teachers' timetables come next, and the report ends with what couldn't be booked:

    UNPLACED
      Banerjee  Coach Díaz  the teacher is booked whenever the family can come

    Booked 7 of 8 requests.
    Families wait 22 minutes in all, and none more than 17.

For your own school, copy [examples/evening.csv](examples/evening.csv) and change its rows.

## The evening's file
The file is CSV in UTF-8, as a spreadsheet saves it. Rows can come in any order. Empty cells, and
lines that begin with `#`, are skipped, but a name can't be left blank. Names match whatever their
case. Put quotes around a name that has a comma.

| Row | Meaning |
|-|-|
| `evening, 17:00-20:00` | Meetings are held between these times. The whole file is on the 24-hour clock. |
| `slot, 10` | The evening is cut into slots of this many minutes, and each meeting takes one. There can be up to 64. |
| `meeting, 8` | A meeting lasts this many minutes, which leaves the rest of its slot for walking. Without this row, it lasts the whole slot. |
| `teacher, Ms Okafor, Main, 17:00-18:30, 19:00-20:00` | This teacher is in this building at these times. With no times, they're there all evening. |
| `family, Adams, 17:30-19:00` | This family can come at these times. With no times, it can come all evening. |
| `walk, Main, Gym, 7` | The walk between two buildings takes this many minutes. Every pair needs a row, which holds both ways unless the way back has its own. `walk, Main, Main, 1` gives a time between two teachers in one building, which is otherwise 0. Two meetings with the same teacher need no walk. |
| `request, Adams, Ms Okafor, Mr Lindqvist` | This family asks for a meeting with each of these teachers. Asking for one twice, as for twins, makes two meetings. |

## Keeping the times that have gone out
Before you send the times to families, save them as a table with `--csv`. If the evening then
changes, give that table to `--keep`, and the meetings that can stay where they are will do so. In
this example, Adams can no longer come at 17:30, and Chen has asked for one more teacher:

    tmp/parent-evening --csv examples/evening.csv > tmp/sent.csv
    tmp/parent-evening --keep tmp/sent.csv examples/evening-changed.csv

Just before its totals, the report now says whom you have to tell:

    CHANGES
      Adams      Ms Okafor  was 17:30-17:38 in Main  now 17:50-17:58 in Main
      Chen, Mei  Ms Okafor  was not booked           now 17:40-17:48 in Main

Save the new table for next time. Give it a new name, since the shell empties a file before the
program can read it:

    tmp/parent-evening --keep tmp/sent.csv --csv examples/evening-changed.csv > tmp/sent-2.csv

## Options
With no file, the program reads standard input. The same input and options always give the same
timetable.

| Option | What it does |
|-|-|
| `--csv` | It prints a table in place of the report. After the header `family,teacher,building,time`, each request has a row, whose time is like `17:10-17:18`, or is `unplaced`. |
| `--keep SENT` | It keeps the times in that table where it can, and lists the changes. |
| `--clock 12` | It prints every meeting's time like `5:10-5:18 pm`, or `11:55 am-12:03 pm` if the two ends differ. Noon is `12:00 pm`, and midnight is `12:00 am`. The default is `--clock 24`. |
| `--work STEPS` | It limits each search for a better timetable. More steps may book more and shorten the waits, and 0 skips the searches. The default is 10,000 for each request, up to 20 million. |

The program exits with 0 even if some requests are unplaced, 1 for a mistake in a file, 2 for a wrong
option or a file that can't be read, and 3 if the output couldn't be written.

## The fine print
**Who gets a slot.** When a teacher has too few slots, kept meetings come first, and then requests
that lost a sent time. Next comes the family with fewer other meetings, and the order of requests in
the file breaks ties. [NOTES.md](NOTES.md) has the exact rules.

**Which times are kept.** A sent meeting keeps its start if it's still asked for, a slot still starts
then, both people can come, and it leaves room for the earlier kept meetings and the walk from the
last of those. Of two that clash, the earlier is kept, or else the first in the table.

**Editing the sent table.** You can sort or edit it. It's read like the evening's file, but nothing
in it is a comment, and its times may be on either clock, whatever `--clock` says. A time with no `am`
or `pm` is on the 24-hour clock. Rows with the same family, teacher, building and time count once.

**Afternoon times.** A time such as `5:30` may be meant for the afternoon. So a family's, a teacher's
or a sent period is a mistake if all of these hold, and you're asked to write `17:30` or `05:30`:
- Its start has a one-digit hour, and it has no `am` or `pm`.
- That start is before the evening's start.
- Twelve hours after that start is before the evening's end.

## Limits
- The most meetings possible aren't promised, and nor are the shortest waits. A family can wait an
  hour in an empty school if its teachers have breaks, and more `--work` may mend that. With
  `--keep`, a rebooked meeting can leave a wait of hours.
- A sent table that's cut short is accepted, and the meetings in its missing rows may move.
- A spreadsheet may alter a name in the sent table, by turning `007` into `7` or taking `=Lee` for a
  formula. `--keep` reads that as someone who's gone, so import the columns as text.
- In the evening's file, a row whose first cell a spreadsheet has turned into `#REF!` is a comment.
  Only LF or CR LF ends a line or a comment, so the Unicode line separator U+2028 doesn't.
- Any other period than those refused above is read as it's written. In an evening of 17:00-23:00,
  `10:00-11:00` is in the morning. The `evening` row isn't checked, so `5:00-8:00` there is too.
- So that Turkish capitals match, `I`, `i`, `İ` and `ı` count as one letter. That makes `Akın` and
  `Akin` one name, as `Weiß` and `Weiss` are. To declare both, add something that tells them apart.

## What's proved and what's tested
A proof covers every possible input, where a test only tries some. `stet prove` checks the proofs,
which trust Stet's own libraries, and `stet test --scripts` runs the tests.

**The timetable is proved to keep these rules,** for any evening, any sent times and any `--work`.
The scheduling is also proved to finish.
- No teacher or family is booked twice at once, outside the evening, or when they can't come.
- Every walk from one meeting to the next has enough time.
- Each request is either booked once or unplaced, and no unplaced request could be added without
  breaking those rules.
- A request that lost its sent time isn't left out if it could be booked, within those rules, by
  unbooking only meetings that had no sent time.
- No unplaced request could, within those rules, take the place of another for the same teacher that
  has less right to it. The other has less right if its family has at least two more meetings, or if
  it was made later by the same family or by one with one more meeting. That leaves out a kept
  meeting, and one that lost a sent time when the unplaced request didn't.

**The steps around it are proved in part.**

| Step | What's proved | What's only tested |
|-|-|-|
| Reading | Once an accepted file's lines are split into cells, the evening has exactly their requests, for the people that they name. No two families, or two teachers, share a name. | Tests cover splitting the lines, reading times, buildings and walks, which spellings match, which files are refused, and all reading of the sent table. |
| Keeping | A sent meeting that's kept has its own start, family and teacher. One is only dropped for a reason given under "Which times are kept". | Tests cover which of two that start together is kept, finding the requests that lost a time, passing all of that on to the scheduling, and that an unchanged evening's table comes back unchanged. |
| Listing changes | CHANGES misses no sent time that's now wrong, and no booking that differs from what was sent. | Tests cover that it lists nothing else, its order, and which old time goes with which new one. |
| Printing | Each request and each change gets its own rows, with the right names, and the right times on the clock that was asked for. | Tests cover laying those rows out, reading `--clock`, the notes on walks, the reasons and the totals. |

**The program's own code is proved not to crash,** unless memory or the stack runs out, or a counter
overflows.

**How good a timetable is, and how fast it comes, are only tested.** On 400 small evenings, the
program books as many as trying every timetable does on all but four, where it books one fewer. The
fast code is compared with slow, plain versions, and the built program's reports are checked against
the rules for schools of up to 180,000 requests. It's also only tested that the same meetings are
booked on either clock.

## Speed
On one core, 900 families with 5,400 requests take about half a second and 2 MB. A million requests
take about 7 seconds and 230 MB. With `--keep` they take 5 seconds and 440 MB if nothing has changed,
and 11 seconds and 800 MB if every meeting has. At that size the default `--work` has no
steps to spare when a slot changes hands, so an overbooked school waits longer.

## Finding your way around the code
A set of slots is one 64-bit word, or mask, and a meeting's clashes are two shifted masks. Start at
`run_stages` in src/schedule.stet, which makes a timetable in four stages:

1. It books the requests that lost a sent time, around the meetings that are kept.
2. It books everyone else.
3. It shortens the waits, which takes nearly all of the time.
4. It fills any slots that are left, and settles who gets each contested one.

| Files in src/ | What they do |
|-|-|
| main.stet | It reads the options and runs the rest. |
| input.stet, evening.stet, times.stet | They read the evening's file, and hold what it says. |
| sheet.stet, matching.stet | They split lines into cells and match names, for both files. |
| sent.stet, twins.stet | They write and read the sent table, and line its rows up with the requests. |
| keep.stet, promises.stet | They decide which sent times stand, and which requests lost theirs. |
| masks.stet, clashes.stet, board.stet, groups.stet | They hold a timetable that's being worked on. |
| draft.stet | It pins the kept meetings, so that the searches work around them. |
| first_pass.stet, backtrack.stet | In stages 1 and 2, they book the request with the fewest slots first, and then move meetings to make room for the rest. |
| shorten.stet, packed.stet, lanes.stet | In stage 3, they move meetings to shorten the waits. A family with over eight meetings, or two with one teacher, takes a slower path. |
| handover.stet | Between rounds of shortening, it passes slots to requests with more right to them. |
| legal.stet, regroup.stet | In stage 4, they book what still fits, and book a family again from nothing if that gives it more. |
| settle.stet, way.stet | Last of all, they give each unplaced request any slot that it has a right to. |
| precedence.stet | It says who gives way to whom. |
| changes.stet, report.stet | They list the changes and print the report. |
| rules.stet, fairness.stet | They state what's proved of a timetable. Every run also checks the rules in rules.stet before it prints. |
| spacing.stet, proofs/ | They hold the steps of the proofs, and never run. |

A module's tests are beside it. src/main*.tests run the whole command, src/samples.tests makes sample
evenings, and src/plain*.tests are the slow versions. The scripts in test/ run the built program, and
`test/answers.py secondary` prints the file of 900 families that's timed above.
