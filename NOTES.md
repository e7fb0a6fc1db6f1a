# Notes

## Open questions about the spec
- **Who loses out when a teacher has more requests than slots?** The spec doesn't say. The program
  books as many requests as it can, and the order of the rows gives no priority.
- **Is a request that's written twice a mistake?** It's taken as two meetings, as for twins.
- **Can meetings differ in length?** Here each takes one slot, so a word holds an evening of at most
  64 slots.

## Rules that must always hold
1. No teacher or family is booked twice at once.
2. Every walk, from one of a family's meetings to its next, has enough time.
3. Nobody is booked outside the evening, or at a time when they said that they can't come.
4. Each request appears exactly once, as booked or unplaced.
5. A request is never left unplaced while a legal slot for it remains open.
6. Nobody loses a meeting so that someone's wait can be shorter.
