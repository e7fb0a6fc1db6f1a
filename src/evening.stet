// What the school office supplies, in minutes. Buildings, teachers, families and requests are known
// by their positions in the Evening's lists.
import ./times { Minutes, Period }

// A meeting's possible slots have to fit in one word.
pub const max_slots = 64

// The searches number things in 32 bits, and may use eight numbers for one request.
pub const max_count = 500_000_000

pub type Slot = Int where 0 <= it < max_slots

// The evening is cut into equal slots. A meeting begins with its slot, and whatever is left of the
// slot can be spent walking.
pub data Grid {
  start: Minutes,
  slot_count: Int where 1 <= it <= max_slots,
  slot_minutes: Minutes,
  meeting_minutes: Minutes,
}
  where 1 <= meeting_minutes <= slot_minutes,
    start + slot_count * slot_minutes <= times.minutes_in_a_day

// No two of a person's periods touch, so a meeting has to lie within one of them.
pub data Teacher { name: Text, building: Size, available: List<Period> }
pub data Family { name: Text, available: List<Period> }

pub data Request { family: Size, teacher: Size }

// The two people in a meeting.
pub type Side = teacher | family

pub data Evening {
  hours: Period,  // It may go on for a few minutes after the last slot.
  grid: Grid,
  buildings: List<Text>,
  walks: List<List<Minutes>>,  // walks[a][b] is the time from a room in a to another in b.
  teachers: List<Teacher>,
  families: List<Family>,
  requests: List<Request>,
}
  where max(max(buildings.size, teachers.size), max(families.size, requests.size)) <= max_count,
    walks.size == buildings.size,
    every onward in walks { onward.size == buildings.size },
    every teacher in teachers { teacher.building < buildings.size },
    every request in requests {
      request.family < families.size and request.teacher < teachers.size
    }

// Returns the time that a meeting in this slot takes up.
pub fn Grid.meeting(self, slot: Slot) -> Period {
  require slot < @slot_count

  start = @start + slot * @slot_minutes
  Period { start, end: start + @meeting_minutes }
}

// Returns the time that it takes to get from one teacher to another.
pub fn Evening.walk(self, origin: Size, destination: Size) -> Minutes {
  proved require origin < @teachers.size, destination < @teachers.size

  if origin == destination { return 0 }
  @walks[@teachers[origin].building][@teachers[destination].building]
}

test "a meeting begins with its slot, and may end before it" {
  grid = Grid { start: 17 * 60, slot_count: 6, slot_minutes: 10, meeting_minutes: 8 }
  expect grid.meeting(0).text(:twenty_four_hour) == "17:00-17:08"
    and grid.meeting(5).text(:twenty_four_hour) == "17:50-17:58"
}
