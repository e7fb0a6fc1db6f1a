# Reviews

## 2027-01-07, at f95f47e
Two bugs, both with `--keep`. No run double-booked or rushed anyone, mislaid a request or panicked.

### Bug 1: a request that lost its sent time is left out, and a new request gets its slot
The evening moves an hour later, Diaz can now only come at the end, and Adams also asks for Ash.

evening.csv:

    evening, 17:00-17:50
    slot, 10
    meeting, 8
    walk, Main, Gym, 15
    teacher, Ash, Main
    teacher, Elm, Gym
    teacher, Fir, Gym
    teacher, Oak, Main
    family, Adams
    family, Baker
    family, Chen
    family, Diaz, 17:40-17:50
    family, Evans
    request, Adams, Elm
    request, Chen, Oak
    request, Evans, Oak
    request, Adams, Oak
    request, Diaz, Oak
    request, Baker, Oak
    request, Adams, Ash, Fir

sent.csv, which is what `--csv` saved before the change:

    family,teacher,building,time
    Adams,Elm,Gym,16:40-16:48
    Chen,Oak,Main,16:00-16:08
    Evans,Oak,Main,16:40-16:48
    Adams,Oak,Main,16:10-16:18
    Diaz,Oak,Main,16:20-16:28
    Baker,Oak,Main,16:30-16:38
    Adams,Fir,Gym,16:50-16:58

**Right answer:** `tmp/main --keep sent.csv evening.csv` books Adams with Oak, and leaves Ash
unplaced. NOTES.md, README.md and the ticket for `--keep` all give a request that lost its time first
choice, ahead of one that had none. In the program's own timetable, Oak is free at 17:00, and only
the new request keeps Adams from coming. No other meeting would have to move.

**What it did,** by default and at each `--work` tried from 1,000 to 20 million:

    Adams  Oak  was 16:10-16:18 in Main  now not booked
    Adams  Ash  was not booked           now 17:00-17:08 in Main

It also happens between families. In a generated school of 300 whose evening moved by five minutes,
a family lost its meeting while a late family got that teacher at a time that suited the first. It's
rare: at the default `--work`, it showed in 2 of 600 changed schools.

### Bug 2 (minor): a Turkish name in capitals isn't matched, and its sent time is given up
The evening has `evening, 17:00-17:30`, `slot, 10`, `teacher, Oak, Main`, `family, Yılmaz` and
`request, Yılmaz, Oak`. The sent table's one row is `YILMAZ,Oak,Main,17:20-17:30`.

**Right answer:** 17:20 is kept, and CHANGES says `none`. NOTES.md says that names match whatever
their case, and YILMAZ is how Yılmaz is written in capitals.

**What it did:**

    YILMAZ  Oak  was 17:20-17:30 in Main  now not booked
    Yılmaz  Oak  was not booked           now 17:00-17:10 in Main

In the evening's file, `request, YILMAZ, Oak` is refused with "there's no family called YILMAZ".

### For the owner to decide
Each of these follows the rules as they're written, and exits with 0, but could hurt a user.
- **A sent row that's there twice looks like a cancellation.** With `Adams,Oak,Main,17:20-17:30`
  twice and one request, CHANGES has just `Adams  Oak  was 17:20-17:30 in Main  now not booked`. That
  meeting still stands, so the office could tell the family not to come.
- **A sent time with no `pm` is taken for the morning.** `5:20-5:30`, in a table that was edited by
  hand, is read as 05:20. The meeting then moved from 17:20 to 17:00, which CHANGES did list.
- **A sent table that's cut short after a row is accepted.** The meetings in the missing rows may
  move, and are listed as `was not booked`, so nobody is told that their old time is wrong.
- **A name that a spreadsheet alters loses its time,** as README.md warns. With `7` for `007`, the
  meeting moved from 17:20 to 17:00, and CHANGES showed one meeting lost and another new.

### What was tried
- 12,000 small random evenings against a separate model in Python: the five rules of a timetable,
  the report, both clocks, keeping an unchanged table, and which rows are kept and listed after a
  change. They had twins, one-way and indirect walks, up to 64 slots, noon and both midnights.
- First choice, on 600 changed schools of 15 to 600 families and tens of thousands of small evenings.
- 4,000 sets of odd names, with quotes, commas, CRs, byte-order marks and invisible characters. Each
  file that was accepted was saved and kept with no change.
- Blank cells, wrong and repeated options, files that were doubled, swapped, cut short, linked or
  piped back in, and a full disk.
- Nine large or lopsided files, such as a million requests, 300,000 for one teacher, 100,000 from one
  family, and 1,000 buildings. With or without `--keep`, none took over 20 seconds.
