// Evenings for the tests.
import random
import ./evening { Evening, Family, Grid, Request, Slot, Teacher }
import ./plain
import ./times { Minutes, Period }

// Makes a crowded evening, with uneven walks, times that ignore the slots, and repeated requests.
pub fn evening(seed: u32, slot_count: Int, people: Size, request_count: Size) -> Evening {
  var rng = random.new(seed)
  grid = Grid { start: 600, slot_count, slot_minutes: 5, meeting_minutes: rng.between(3, 5) }
  Evening {
    grid,
    buildings: ["A", "B", "C"],
    walks: List.filled_by(3, _ => List.filled_by(3, _ => walk(edit rng))),
    teachers: List.filled_by(people, n => Teacher {
      name: "T{n}",
      building: rng.below(3),
      available: periods(edit rng, grid),
    }),
    families: List.filled_by(people, n => Family {
      name: "F{n}",
      available: periods(edit rng, grid),
    }),
    requests: List.filled_by(request_count, _ => Request {
      family: rng.below(people),
      teacher: rng.below(people),
    }),
  }
}

fn walk(edit rng: random.Rng) -> Minutes { [0, 0, 0, 1, 2, 5, 6, 12, 400][rng.below(9)] }

fn periods(edit rng: random.Rng, grid: Grid) -> List<Period> {
  if rng.below(2) == 0 { return [times.all_day] }
  length = grid.slot_count * grid.slot_minutes
  times.joined(List.filled_by(2, _ => {
    start = grid.start - 5 + rng.below(length)
    Period { start, end: start + 1 + rng.below(length) }
  }))
}

// Books some of the requests in order of time, each with just enough time to walk from the last.
pub fn bookings(seed: u32, school: Evening) -> List<Slot?> {
  var rng = random.new(seed), timetable = List<Slot?>.filled(school.requests.size, none)
  for slot in 0..school.grid.slot_count {
    for request in 0..timetable.size {
      if timetable[request] is none
          and rng.below(4) == 0
          and plain.can_follow(school, timetable, request, slot) {
        timetable[request] = slot
      }
    }
  }

  timetable
}
