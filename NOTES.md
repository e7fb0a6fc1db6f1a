# Notes

## Open questions about the spec
- **Who loses out when a teacher has more requests than slots?** The spec doesn't say. The program
  tries to book as many requests as it can, and to pass slots from families with many meetings to
  those with few. Asking first gives no priority.
- **Should rule 6 cover a meeting that hasn't been booked yet?** Here it doesn't: shortening unbooks
  nobody, but a moved meeting can take a slot that the last pass would have filled, or free one. That
  needs a walk that's longer than two others with a meeting between them, or backtracking that ran
  out of steps. This file books all three with `--work 0`, and only two by default:

      evening, 17:00-17:40
      slot, 10
      walk, B, C, 25
      walk, B, D, 0
      walk, C, D, 2
      teacher, Ash, B, 17:00-17:20
      teacher, Elm, C
      teacher, Oak, D
      family, Adams
      request, Adams, Ash, Elm, Oak

  Of 2,000 tiny evenings with such walks, shortening cost 13 a meeting and gained 6 one. It cost none
  in 2,000 with ordinary walks, or in 200 schools of 200 families, half of them with one long walk.
  The alternative is to run the last pass before shortening too, and leave where they are all the
  meetings of a family that it helps. Those families' waits wouldn't be shortened.
- **Does it have to book the most that's possible?** The spec only asks that no legal slot is left
  open. The search can get stuck however large `--work` is: it never gives up two meetings for one,
  and two trades can undo each other for ever. It missed the best on 6 of those 2,000 tiny evenings
  with ordinary walks, and on 73 with uneven ones. The alternative is to try every timetable when
  there are few enough, which wouldn't help a whole school.
- **Is a request that's written twice a mistake?** It's taken as two meetings, as for twins.
- **Can meetings differ in length?** Here each takes one slot, so a word holds an evening of at most
  64 slots.

## Rules that must always hold
1. No teacher or family is booked twice at once.
2. Every walk, from one of a family's meetings to its next, has enough time.
3. Nobody is booked outside the evening, or at a time when they said that they can't come.
4. Each request appears exactly once, as booked or unplaced.
5. A request is never left unplaced while a legal slot for it remains open.
6. Nobody loses a meeting so that someone's wait can be shorter. For now that only covers a meeting
   that's already booked, as the question above explains.

## Other rules
- Minutes at the end of the evening that don't make a whole slot aren't used.
- A person's periods that touch or overlap count as one. Any part outside the evening is ignored.
- Teachers stay in their buildings. No time is set aside for a family to arrive or to leave.
- Walking times are used as given, and a quicker way through a third building isn't assumed. If one
  walk takes longer than two others with a meeting between them, the rules still hold, but the
  searches leave time for the long walk, and only the last pass fills the slots that this wastes.
- A walk that names a building with no teacher is a mistake, since a misspelling could otherwise
  leave a walk too short.
- Names match whatever their case, and are printed as they were declared. Control characters in them
  are printed as U+FFFD, and the invisible marks of right-to-left text are left out.
- An empty cell is skipped, unless that could change what a row means. So a name can't be a period,
  and a request can't have an empty cell before its family if a teacher has the same name.
- Lines end with LF or CR LF. A CR in the middle of a line is a mistake unless it's in a quoted
  cell. That includes a comment, where it could hide a row.
- A file with over 500 million teachers, families or requests is refused as a mistake.
- Only the first mistake that's found is reported, and then no timetable is printed.
- Families, teachers and unplaced requests are printed in the file's order, and meetings by time.
- A family's wait is the time between its meetings, less its walks. The search shortens the whole
  stay, walks included. It weighs long waits more than short ones, and teachers' gaps least.
