# Reviews

## 2027-01-07, at f95f47e
Two bugs, both with `--keep`. No run double-booked or rushed anyone, mislaid a request or panicked.

### Bug 1: a request that lost its sent time is left out, and a new request gets its slot
The evening moves an hour later, Diaz can now only come at the end, and Adams also asks for Ash.

evening.csv:

    evening, 17:00-17:50
    slot, 10
    meeting, 8
    walk, Main, Gym, 15
    teacher, Ash, Main
    teacher, Elm, Gym
    teacher, Fir, Gym
    teacher, Oak, Main
    family, Adams
    family, Baker
    family, Chen
    family, Diaz, 17:40-17:50
    family, Evans
    request, Adams, Elm
    request, Chen, Oak
    request, Evans, Oak
    request, Adams, Oak
    request, Diaz, Oak
    request, Baker, Oak
    request, Adams, Ash, Fir

sent.csv, which is what `--csv` saved before the change:

    family,teacher,building,time
    Adams,Elm,Gym,16:40-16:48
    Chen,Oak,Main,16:00-16:08
    Evans,Oak,Main,16:40-16:48
    Adams,Oak,Main,16:10-16:18
    Diaz,Oak,Main,16:20-16:28
    Baker,Oak,Main,16:30-16:38
    Adams,Fir,Gym,16:50-16:58

**Right answer:** `tmp/main --keep sent.csv evening.csv` books Adams with Oak, and leaves Ash
unplaced. NOTES.md, README.md and the ticket for `--keep` all give a request that lost its time first
choice, ahead of one that had none. In the program's own timetable, Oak is free at 17:00, and only
the new request keeps Adams from coming. No other meeting would have to move.

**What it did,** by default and at each `--work` tried from 1,000 to 20 million:

    Adams  Oak  was 16:10-16:18 in Main  now not booked
    Adams  Ash  was not booked           now 17:00-17:08 in Main

It also happens between families. In a generated school of 300 whose evening moved by five minutes,
a family lost its meeting while a late family got that teacher at a time that suited the first. It's
rare: at the default `--work`, it showed in 2 of 600 changed schools.

### Bug 2 (minor): a Turkish name in capitals isn't matched, and its sent time is given up
The evening has `evening, 17:00-17:30`, `slot, 10`, `teacher, Oak, Main`, `family, Yılmaz` and
`request, Yılmaz, Oak`. The sent table's one row is `YILMAZ,Oak,Main,17:20-17:30`.

**Right answer:** 17:20 is kept, and CHANGES says `none`. NOTES.md says that names match whatever
their case, and YILMAZ is how Yılmaz is written in capitals.

**What it did:**

    YILMAZ  Oak  was 17:20-17:30 in Main  now not booked
    Yılmaz  Oak  was not booked           now 17:00-17:10 in Main

In the evening's file, `request, YILMAZ, Oak` is refused with "there's no family called YILMAZ".

### For the owner to decide
Each of these follows the rules as they're written, and exits with 0, but could hurt a user.
- **A sent row that's there twice looks like a cancellation.** With `Adams,Oak,Main,17:20-17:30`
  twice and one request, CHANGES has just `Adams  Oak  was 17:20-17:30 in Main  now not booked`. That
  meeting still stands, so the office could tell the family not to come.
- **A sent time with no `pm` is taken for the morning.** `5:20-5:30`, in a table that was edited by
  hand, is read as 05:20. The meeting then moved from 17:20 to 17:00, which CHANGES did list.
- **A sent table that's cut short after a row is accepted.** The meetings in the missing rows may
  move, and are listed as `was not booked`, so nobody is told that their old time is wrong.
- **A name that a spreadsheet alters loses its time,** as README.md warns. With `7` for `007`, the
  meeting moved from 17:20 to 17:00, and CHANGES showed one meeting lost and another new.

### What was tried
- 12,000 small random evenings against a separate model in Python: the five rules of a timetable,
  the report, both clocks, keeping an unchanged table, and which rows are kept and listed after a
  change. They had twins, one-way and indirect walks, up to 64 slots, noon and both midnights.
- First choice, on 600 changed schools of 15 to 600 families and tens of thousands of small evenings.
- 4,000 sets of odd names, with quotes, commas, CRs, byte-order marks and invisible characters. Each
  file that was accepted was saved and kept with no change.
- Blank cells, wrong and repeated options, files that were doubled, swapped, cut short, linked or
  piped back in, and a full disk.
- Nine large or lopsided files, such as a million requests, 300,000 for one teacher, 100,000 from one
  family, and 1,000 buildings. With or without `--keep`, none took over 20 seconds.

## 2027-01-07, at 60970ad
No new bug. The code is as it was at f95f47e, so the two above are still open. This review looked
mostly at who is turned away, how short the waits are, and keeping a table through several changes.

### For the owner to decide
None of these breaks a written rule, and each exits with 0, but could hurt a user.
- **An overbooked teacher turns away the families that asked earliest.** Take `evening, 17:00-21:00`,
  `slot, 10` and `teacher, Oak, Main`, with families F1 to F30 each asking for Oak, in that order.
  F2 to F7 are unplaced, by default and at a `--work` of 0, 1,000 or 20 million. With about a third
  of the families only free for two hours, each of the first seven lost in about 68% of 200 such
  classes, and none of the last 14 ever did. NOTES.md says that asking first gives no priority, but
  here it's a penalty. An office that lists replies as they come would punish the prompt ones, and
  one that sorts by name would turn away the same families each year. Schools whose families asked
  for several teachers showed no such pattern.
- **A family can wait an hour in an empty school,** when its teachers have a break:

      evening, 16:00-20:00
      slot, 10
      teacher, Oak, Main, 16:00-17:00, 19:00-20:00
      teacher, Elm, Main, 18:00-20:00
      teacher, Ash, Main, 16:00-17:00, 19:30-20:00
      family, Adams
      request, Adams, Oak, Elm, Ash

  Adams gets 16:40, 16:50 and 18:00. All three fit from 19:30 with no wait, which `--work 1000000`
  finds. The best timetable isn't promised, and this is rare in a full school: in 40 schools of 200
  families with such breaks, just one family that waited 20 minutes or more could have shortened its
  stay by using free slots.
- **An afternoon time in the evening's file is taken for the morning, with no warning.** In an
  evening of 17:00-18:00, `family, Adams, 5:30-18:00` is booked at 17:00. With `5:00-6:00, 17:50-18:00`
  the first period is dropped, and one of two requests is unplaced. The file is on the 24-hour clock
  by rule, but an office that prints with `--clock 12` will get replies on the other.
- **A spreadsheet's `#REF!` in the first column reads as a comment.** `#REF!, Adams, Oak` is
  skipped, so that request is neither booked nor listed as unplaced.
- **`Weiß` and `Weiss` count as one name.** Declaring both is refused. If only Weiß is declared,
  `request, Weiss, Oak` books Weiß.

### What was tried
- 3,000 small schools, each kept through six rounds of changes, with the table and the requests
  shuffled each time. The report's CHANGES, applied to the old table, always gave the new `--csv`
  table, and listed nothing extra. Nobody was double-booked or rushed.
- 12,000 small evenings. No family got nothing while one with two or more meetings held a slot that
  it wanted. Moving one meeting to a free slot never made room for a request or shortened a stay.
- 18 schools of 100 to 5,000 families, for sharing out a shortage. No family with nothing could have
  had a slot from one with two or more.
- Four schools of up to 3,000 families with `--keep`, after late requests, teachers leaving early or
  changing buildings, longer walks, and a later start.
- 6,000 evenings with one family, against the exact best. Two booked one meeting fewer, and 167 had a
  longer stay, by up to 160 minutes in an eight-hour evening.
- The gap that NOTES.md names, where searching costs a meeting. With walks of up to 35 minutes, the
  default booked one fewer than `--work 0` in 7 of 10,000 small evenings. With up to 12, it never did.
- Comments with quotes and line breaks, missing commas, odd numbers, bad 12-hour times in a sent
  table, and a pipe that paused for 70 seconds.
- Schools of all twins, and of families that each ask for about 60 teachers. The slowest took 6
  seconds.
