// Evenings for the tests.
import random
import ./evening { Evening, Family, Grid, Request, Slot, Teacher }
import ./input
import ./plain
import ./promises { Promises, no_promises }
import ./times { Minutes, Period }

// The sizes that tests draw. The fewer the people, the more often their requests clash or repeat.
pub type SlotCount = Int where 1 <= it <= 64
pub type FewPeople = Int where 1 <= it <= 6
pub type People = Int where 1 <= it <= 8
pub type ManyPeople = Int where 1 <= it <= 30
pub type FewRequests = Int where 0 <= it <= 30
pub type RequestCount = Int where 0 <= it <= 60
pub type LittleWork = Int where 0 <= it <= 1000

// Makes a crowded evening, with uneven walks, times that ignore the slots, and repeated requests.
pub fn evening(seed: u32, slot_count: Int, people: Size, request_count: Size) -> Evening {
  var rng = random.new(seed)
  grid = Grid { start: 600, slot_count, slot_minutes: 5, meeting_minutes: rng.between(3, 5) }
  Evening {
    hours: Period { start: grid.start, end: grid.start + slot_count * grid.slot_minutes },
    grid,
    buildings: ["A", "B", "C"],
    walks: List.filled_by(3, _ => List.filled_by(3, _ => walk(edit rng))),
    teachers: List.filled_by(people, n => Teacher {
      name: "T{n}",
      building: rng.below(3),
      available: periods(edit rng, grid),
    }),
    families: List.filled_by(people, n => Family {
      name: "F{n}",
      available: periods(edit rng, grid),
    }),
    requests: List.filled_by(request_count, _ => Request {
      family: rng.below(people),
      teacher: rng.below(people),
    }),
  }
}

fn walk(edit rng: random.Rng) -> Minutes { [0, 0, 0, 1, 2, 5, 6, 12, 400][rng.below(9)] }

fn periods(edit rng: random.Rng, grid: Grid) -> List<Period> {
  if rng.below(2) == 0 { return [times.all_day] }
  length = grid.slot_count * grid.slot_minutes
  times.joined(List.filled_by(2, _ => {
    start = grid.start - 5 + rng.below(length)
    Period { start, end: start + 1 + rng.below(length) }
  }))
}

// A file with no requests yet. Walking from Ash to Elm takes half an hour, or no time at all by way
// of a meeting with Oak. A teacher who's given no times is there all evening.
pub fn long_walk(hours: Str = "17:00-17:30", ash: Str = "", oak: Str = "", elm: Str = "") -> Text {
  """
    evening, {hours}
    slot, 10
    walk, Main, Hall, 0
    walk, Hall, Gym, 0
    walk, Main, Gym, 30
    teacher, Ash, Main, {ash}
    teacher, Oak, Hall, {oak}
    teacher, Elm, Gym, {elm}
    family, Adams

    """
}

// Reads the file. Nothing is kept, and the requests at these positions lost their times.
pub fn after_losing(file: Str, lost: [Int]) -> (Evening, Promises) {
  school = input.parse(file)
  has_lost = List.filled_by(school.requests.size, request => lost.has(request))
  (school, Promises { ..no_promises(school), has_lost })
}

// Books some of the requests in order of time, each with just enough time to walk from the last.
pub fn bookings(seed: u32, school: Evening) -> List<Slot?> {
  var rng = random.new(seed), timetable = List<Slot?>.filled(school.requests.size, none)
  for slot in 0..school.grid.slot_count {
    for request in 0..timetable.size {
      if timetable[request] is none
          and rng.below(4) == 0
          and plain.can_follow(school, timetable, request, slot) {
        timetable[request] = slot
      }
    }
  }

  timetable
}

// Makes a table that's been badly edited. It has clashes, people who are gone or never asked, the
// wrong buildings, and times that aren't slots.
pub fn sent_table(seed: u32, school: Evening) -> Text {
  var rng = random.new(seed), out = "family,teacher,building,time\n"
  grid = school.grid
  for _ in 0..rng.below(2 * school.requests.size + 1) {
    request = school.requests[rng.below(school.requests.size)]
    family = if rng.below(10) == 0 { rng.below(school.families.size + 1) } else { request.family }
    teacher = if rng.below(10) == 0 { rng.below(school.teachers.size + 1) } else { request.teacher }
    own_building = school.buildings[school.teachers[request.teacher].building]
    building = if rng.below(10) == 0 { ["a", "B", "Gone"][rng.below(3)] } else { own_building[..] }
    start =
      grid.start + rng.between(-1, grid.slot_count) * grid.slot_minutes + Int(rng.below(10) == 0)
    period = Period { start, end: start + grid.meeting_minutes + Int(rng.below(10) == 0) }
    time: Text = if rng.below(10) == 0 { "unplaced" } else { period.text(:twenty_four_hour) }
    out.add("f{family},T{teacher},{building},{time}\n")
  }

  out
}
