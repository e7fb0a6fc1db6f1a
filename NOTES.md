# Notes

## Rules that must always hold
Rules 1 to 5 hold whatever the sent table has in it, and all of them hold at any `--work`.

1. No teacher or family is booked twice at once.
2. Every walk, from one of a family's meetings to its next, has enough time.
3. Nobody is booked outside the evening, or at a time when they said that they can't come.
4. Each request appears exactly once, as booked or unplaced.
5. A request is never left unplaced while a legal slot for it remains open.
6. Nobody loses a meeting that's already booked so that someone's wait can be shorter.
7. A sent meeting that can be kept keeps its start, and every difference from what was sent is
   listed.
8. Rerunning an unchanged evening on its own table changes nothing, whichever clock the table or the
   rerun is on.
9. The same meetings are booked, at the same times, on either clock.
10. Every printed time names the right minute and the right half of the day.
11. A request that lost its sent time is never left unplaced while only meetings that had no sent
    time stand in its way. The exception is such a meeting that another sent one needs, to break up
    a long walk. It stays, since unbooking it would break rule 2 or cost the sent meeting.
12. A request isn't left unplaced while it could legally replace another for the same teacher, whose
    family has at least two more meetings, or has one more and asked later. Of twins, the earlier
    request is booked first. Kept meetings, and then lost times, come before all of that. Between
    two requests that lost their times, it counts all of their families' meetings.
13. Repeating a row further down the sent table changes nothing that's printed. The exception is a
    table that has just one row for each request, in order, which looks like one that was saved.
    Rule 8 wins there. So if a family asks for one teacher three times or more, a repeated
    `unplaced` row can change which of those requests has the time.

## Other rules

### The evening's file
- Minutes at the end of the evening that don't make a whole slot aren't used. They do count toward
  its end when deciding whether a time such as `5:30` is in doubt.
- A person's periods that touch or overlap count as one. Any part outside the evening is ignored.
- A walk that names a building with no teacher is a mistake, since a misspelling could otherwise
  leave a walk too short.
- An empty cell isn't skipped if that could change what a row means. So a name can't be a period on
  the 24-hour clock, and a request can't have an empty cell before its family if a teacher has the
  same name.
- A file with over 500 million teachers, families or requests is a mistake.

### The sent table
- Its header is its first row that isn't empty. A second header is a mistake, since an old table may
  have been pasted with a new one.
- A time on the 12-hour clock needs `am` or `pm` after its end, in any case, and hours from 1 to 12.
  Its start may repeat that, an hour may have a leading zero, and the space is optional. `12:00 am`
  is 00:00 as a start, and 24:00 as an end.

### Mistakes in either file
- A file that isn't UTF-8 is a mistake. So is a CR in the middle of a line, even in a comment, where
  it could hide a row. A quoted cell may have one.
- Only the first mistake that's found is reported, and then no timetable is printed. The evening's
  file is read before the sent table.

### Booking
- Teachers stay in their buildings. No time is set aside for a family to arrive or to leave.
- Walking times are used as given, and a quicker way through a third building isn't assumed. If one
  walk takes longer than two others with a meeting between them, the searches leave time for the
  long walk. The slots that this wastes are only filled afterward.
- Shortening the waits shortens a family's whole stay, walks included. It weighs long waits more
  than short ones, and teachers' gaps least.
- A move that shortens a wait can take a slot that would have been filled afterward. It can also put
  a slot within reach of a request with more right to it, which then takes it. If slots change
  hands, the shortening can take three eighths more steps than `--work`.
- Near the end, a family's meetings are booked again from nothing if that gives it more. Its waits
  aren't shortened after that. A family with a kept meeting or a lost time is left alone.
- Requests that lost a time are booked before the rest, with half of the backtracking's steps, so
  they can't count on one of the rest to break up a long walk. They may then move to make room or to
  shorten a wait, but are never unbooked for a request that had no time.
- If such a request is still unplaced at the end, it takes the slot that costs the fewest meetings
  that had no time, or the earliest of those. If one of them broke up a long walk, the meetings that
  needed it go too.

### What's printed
- Families, teachers and unplaced requests are in the file's order, and meetings are by time.
- Names are printed as they were declared. Control characters in them are printed as U+FFFD, and the
  invisible marks of right-to-left text are left out.
- A family's wait is the time between its meetings, less its walks.
- On the 12-hour clock, a meeting from 11:00 to 24:00 is `11:00-12:00 am`, since both ends are `am`.
- CHANGES lists a kept meeting whose end or building has changed. A repeated request's other old and
  new times pair off earliest first, and a pair with the same time and building isn't listed.
