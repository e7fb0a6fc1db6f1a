// Tests of which sent times the whole command keeps, and what it lists under CHANGES.
import server/scenarios { CommandResult }
import ./main { expect_kept }

test "a kept meeting doesn't move to make room" with scenarios {
  school_file = """
    evening, 17:00-17:50
    slot, 10
    teacher, Oak, Main
    teacher, Elm, Main
    family, Adams
    family, Baker, 17:40-17:50
    request, Adams, Oak, Elm
    request, Baker, Oak
    """
  sent_file = """
    family,teacher,building,time
    Adams,Oak,Main,17:40-17:50
    """
  stdout = """
    FAMILIES

    Adams
      17:30-17:40  Elm  Main
      17:40-17:50  Oak  Main

    Baker
      no meetings

    TEACHERS

    Oak (Main)
      17:40-17:50  Adams

    Elm (Main)
      17:30-17:40  Adams

    UNPLACED
      Baker  Oak  the teacher is booked whenever the family can come

    CHANGES
      Adams  Elm  was not booked  now 17:30-17:40 in Main

    Booked 2 of 3 requests.
    No family waits between meetings.

    """
  expect_kept(school_file, sent_file, "", CommandResult { stdout })
}

test "of two sent rows that clash, the first in the table is kept" with scenarios {
  school_file = """
    evening, 17:00-17:30
    slot, 10
    teacher, Oak, Main, 17:00-17:20
    teacher, Elm, Main, 17:20-17:30
    family, Adams
    family, Baker
    request, Adams, Oak
    request, Baker, Oak, Elm
    """
  sent_file = """
    family,teacher,building,time
    Baker,Oak,Main,17:00-17:10
    Adams,Oak,Main,17:00-17:10
    Baker,Elm,Main,17:15-17:25
    """
  stdout = """
    family,teacher,building,time
    Adams,Oak,Main,17:10-17:20
    Baker,Oak,Main,17:00-17:10
    Baker,Elm,Main,17:20-17:30

    """
  expect_kept(school_file, sent_file, "--csv --work 0", CommandResult { stdout })
}

test "when a teacher changes building, the earlier meeting is kept" with scenarios {
  school_file = """
    evening, 17:00-17:40
    slot, 10
    meeting, 8
    walk, Main, Gym, 7
    teacher, Oak, Gym
    teacher, Elm, Main, 17:00-17:30
    family, Adams
    request, Adams, Elm, Oak
    """
  sent_file = """
    family,teacher,building,time
    Adams,Elm,Main,17:10-17:18
    Adams,Oak,Main,17:00-17:08
    """
  stdout = """
    FAMILIES

    Adams
      17:00-17:08  Oak  Gym
      17:20-17:28  Elm  Main  after a 7-minute walk

    TEACHERS

    Oak (Gym)
      17:00-17:08  Adams

    Elm (Main)
      17:20-17:28  Adams

    CHANGES
      Adams  Elm  was 17:10-17:18 in Main  now 17:20-17:28 in Main
      Adams  Oak  was 17:00-17:08 in Main  now 17:00-17:08 in Gym

    Booked 2 of 2 requests.
    Families wait 5 minutes in all, and none more than 5.

    """
  expect_kept(school_file, sent_file, "", CommandResult { stdout })
}

test "a withdrawn request can leave no time for a walk" with scenarios {
  school_file = """
    evening, 17:00-17:40
    slot, 10
    meeting, 8
    walk, Main, Gym, 25
    walk, Main, Hall, 2
    walk, Hall, Gym, 2
    teacher, Ash, Main
    teacher, Elm, Gym
    teacher, Oak, Hall
    family, Adams
    family, Baker
    request, Adams, Ash, Elm
    request, Baker, Oak
    """
  sent_file = """
    family,teacher,building,time
    Adams,Ash,Main,17:00-17:08
    Adams,Elm,Gym,17:20-17:28
    Adams,Oak,Hall,17:10-17:18
    Baker,Oak,Hall,17:30-17:38
    Baker,Oak,Hall,17:20-17:28
    """
  stdout = """
    FAMILIES

    Adams
      17:00-17:08  Ash  Main

    Baker
      17:20-17:28  Oak  Hall

    TEACHERS

    Ash (Main)
      17:00-17:08  Adams

    Elm (Gym)
      no meetings

    Oak (Hall)
      17:20-17:28  Baker

    UNPLACED
      Adams  Elm  the teacher's free slots clash with the family's meetings or walks

    CHANGES
      Adams  Elm  was 17:20-17:28 in Gym   now not booked
      Adams  Oak  was 17:10-17:18 in Hall  now not booked
      Baker  Oak  was 17:30-17:38 in Hall  now not booked

    Booked 2 of 3 requests.
    No family waits between meetings.

    """
  expect_kept(school_file, sent_file, "", CommandResult { stdout })
}

test "a saved table whose first two triplets are unplaced comes back as it was" with scenarios {
  school_file = """
    evening, 17:00-17:10
    slot, 10
    teacher, Oak, Main
    family, Adams
    request, Adams, Oak, Oak, Oak
    """
  sent_file = """
    family,teacher,building,time
    Adams,Oak,Main,unplaced
    Adams,Oak,Main,unplaced
    Adams,Oak,Main,17:00-17:10

    """
  expect_kept(school_file, sent_file, "--csv", CommandResult { stdout: sent_file })
}
