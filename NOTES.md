# Notes

## Open questions about the spec
- **Is a new meeting all that's in the way, if a sent one can't be reached without it?** That only
  arises where one walk is longer than two others with a meeting between them. Unbooking the new
  meeting would break rule 2, or cost another request that lost its time. So the sent meeting counts
  as in the way too, and rule 11 leaves both alone.
- **Rules 8 and 13 clash for a family that asks for one teacher three times or more.** A saved table
  can have the same `unplaced` row twice, and then a time. That's also a repeat, but the time has to
  come back in the third row. So rule 8 wins where a table has just one row for each request, in
  order. There a repeated `unplaced` row can change which of those requests has the time.

## Rules that must always hold
1. No teacher or family is booked twice at once.
2. Every walk, from one of a family's meetings to its next, has enough time.
3. Nobody is booked outside the evening, or at a time when they said that they can't come.
4. Each request appears exactly once, as booked or unplaced.
5. A request is never left unplaced while a legal slot for it remains open.
6. Nobody loses a meeting that's already booked so that someone's wait can be shorter.
7. A sent meeting that can be kept keeps its start, and every difference from what was sent is
   listed.
8. Rerunning an unchanged evening on its own table changes nothing, at any `--work`, and whichever
   clock the table or the rerun is on.
9. The same meetings are booked, at the same times, on either clock.
10. Every printed time names the right minute and the right half of the day.
11. A request that lost its sent time is never left unplaced while only meetings that had no sent
    time stand in its way, at any `--work`.
12. Asking earlier never loses a tie for a teacher's slot, at any `--work`. A request isn't left
    unplaced while it could legally replace a later one for the same teacher, whose family has more
    meetings than its own. Kept meetings, first choice and sharing out a shortage come before that.
13. Repeating a row further down the sent table changes nothing that's printed.

Rules 1 to 5 hold whatever the sent table has in it.

## Other rules
- When a teacher has more requests than slots, the program tries to book as many as it can, and to
  pass slots from families with many meetings to those with few. At any `--work`, a request replaces
  even an earlier one, if it legally can and that family has at least two more meetings.
- Rule 12 and that sharing also hold between two requests that lost their times, counting all of
  their families' meetings. Of twins, the earlier request is booked first, unless the later is kept.
- If slots change hands for those reasons, shortening the waits can take three eighths more steps
  than `--work`. A move that shortens a wait can put a slot within reach of a request with more right
  to it, which then takes it.
- The most meetings possible aren't promised. Shortening the waits can also take a slot that the last
  pass would have filled.
- Near the end, a family's meetings are booked again from nothing if that gives it more. Its waits
  aren't shortened after that. A family with a kept meeting or a lost time is left alone.
- A request that's written twice is two meetings, as for twins. Each meeting takes one slot.
- Minutes at the end of the evening that don't make a whole slot aren't used. They do count toward
  its end when deciding whether a time such as `5:30` is in doubt.
- A person's periods that touch or overlap count as one. Any part outside the evening is ignored.
- Teachers stay in their buildings. No time is set aside for a family to arrive or to leave.
- Walking times are used as given, and a quicker way through a third building isn't assumed. If one
  walk takes longer than two others with a meeting between them, the rules still hold, but the
  searches leave time for the long walk, and only the last pass fills the slots that this wastes.
- A walk that names a building with no teacher is a mistake, since a misspelling could otherwise
  leave a walk too short.
- Names are printed as they were declared. Control characters in them are printed as U+FFFD, and the
  invisible marks of right-to-left text are left out.
- An empty cell is skipped, unless that could change what a row means. So a name can't be a period,
  and a request can't have an empty cell before its family if a teacher has the same name.
- Lines end with LF or CR LF. A CR in the middle of a line is a mistake unless it's in a quoted
  cell. That includes a comment, where it could hide a row.
- A file with over 500 million teachers, families or requests is refused as a mistake.
- Only the first mistake that's found is reported, and then no timetable is printed.
- Families, teachers and unplaced requests are printed in the file's order, and meetings by time.
- A family's wait is the time between its meetings, less its walks. The search shortens the whole
  stay, walks included. It weighs long waits more than short ones, and teachers' gaps least.
- Sent rows are taken by start time, then in the table's order. One keeps its start if its family
  still has a request for that teacher that no kept row has taken, a slot starts then, both can come,
  it double-books nobody, and there's time to walk from the family's last kept meeting.
- A kept meeting never moves. Requests that lost a sent time get first choice of the other slots.
  If there are any, half of the backtracking's steps are theirs alone. They choose before the rest
  are booked, so they can't count on one of those to break up a long walk. Until its new
  time has gone out, such a request may move to make room or to shorten a wait, but is never unbooked
  for one that had no time.
- If such a request is still unplaced at the end, it takes the slot that costs the fewest meetings
  that had no time, or the earliest of those. If one of them broke up a long walk, the meetings that
  needed it go too.
- A kept meeting whose end or building has changed is listed under CHANGES. A building is the same
  whatever its case.
- A repeated request's old and new times, apart from those kept, pair off earliest first. A pair with
  the same time and building isn't listed.
- The sent table's header is its first row that isn't empty, and a second header is a mistake, since
  an old table may have been pasted with a new one. A table that isn't UTF-8 is a mistake.
  The evening's file is read first, so its mistakes are reported first.
- On the 12-hour clock, `12:00 am` is 00:00 as a start, and 24:00 as an end. A meeting from 11:00 to
  24:00 is `11:00-12:00 am`, since both of its ends are `am`.
- A sent time on the 12-hour clock needs `am` or `pm` after its end, in any case, and hours from 1 to
  12. Its start may repeat that, an hour may have a leading zero, and the space is optional.
- Only a period on the 24-hour clock is refused as a name, so `5:10-5:18 pm` can be one.
