// Tests of whom the whole command books, when there aren't slots for everyone.
import server/scenarios { CommandResult, run_command }
import ./main { expect_kept, expect_printed, with_tool }

test "an overbooked teacher turns away the families that asked last" with scenarios {
  var school_file = "evening, 17:00-21:00\nslot, 10\nteacher, Oak, Main\n"
  for number in 1..=30 {
    school_file.add("family, F{number}\nrequest, F{number}, Oak\n")
  }

  work = each("", "--work 0", "--work 1", "--work 1000")
  with_tool(() => {
    rows = run_command("--csv {work}", input: school_file).stdout
    expect rows.lines().filter(row => row.ends_with("unplaced")).map(row => row.cut(',').0)
      == ["F25", "F26", "F27", "F28", "F29", "F30"]
  })
}

test "the order of requests breaks ties, but sharing out a shortage comes first" with scenarios {
  school_file = """
    evening, 17:00-17:40
    slot, 10
    teacher, Oak, Main, 17:00-17:30
    teacher, Elm, Main, 17:30-17:40
    family, Adams, 17:00-17:10
    family, Baker, 17:00-17:20
    family, Chen, 17:00-17:20
    family, Diaz, 17:10-17:20
    family, Evans, 17:00-17:10
    family, Gray, 17:20-17:40
    family, Hill, 17:20-17:30
    request, Gray, Oak, Elm
    request, Diaz, Oak
    request, Evans, Oak
    request, Chen, Oak
    request, Baker, Oak
    request, Adams, Oak
    request, Hill, Oak
    """
  stdout = """
    family,teacher,building,time
    Gray,Oak,Main,unplaced
    Gray,Elm,Main,17:30-17:40
    Diaz,Oak,Main,17:10-17:20
    Evans,Oak,Main,17:00-17:10
    Chen,Oak,Main,unplaced
    Baker,Oak,Main,unplaced
    Adams,Oak,Main,unplaced
    Hill,Oak,Main,17:20-17:30

    """
  expect_printed(school_file, each("--csv", "--csv --work 0"), stdout)
}

test "a lost time has first choice, and a family that's gone is listed" with scenarios {
  school_file = """
    evening, 17:00-17:40
    slot, 10
    teacher, Oak, Main, 17:00-17:20
    teacher, Elm, Main
    family, Evans
    family, Adams
    family, Baker
    request, Evans, Oak
    request, Adams, Oak
    request, Baker, Oak, Elm
    """
  sent_file = """
    family,teacher,building,time
    Evans,Oak,Main,unplaced
    Adams,Oak,Main,17:00-17:10
    Chen,Oak,Main,17:10-17:20
    Baker,Oak,Main,17:20-17:30
    Baker,Elm,Main,17:30-17:40
    """
  stdout = """
    FAMILIES

    Evans
      no meetings

    Adams
      17:00-17:10  Oak  Main

    Baker
      17:10-17:20  Oak  Main
      17:30-17:40  Elm  Main

    TEACHERS

    Oak (Main)
      17:00-17:10  Adams
      17:10-17:20  Baker

    Elm (Main)
      17:30-17:40  Baker

    UNPLACED
      Evans  Oak  the teacher is booked whenever the family can come

    CHANGES
      Chen   Oak  was 17:10-17:20 in Main  now not booked
      Baker  Oak  was 17:20-17:30 in Main  now 17:10-17:20 in Main

    Booked 3 of 4 requests.
    Families wait 10 minutes in all, and none more than 10.

    """
  expect_kept(school_file, sent_file, "", CommandResult { stdout })
}

test "a request that lost its time takes the place of one that had none" with scenarios {
  school_file = """
    evening, 17:00-17:50
    slot, 10
    meeting, 8
    walk, Main, Gym, 15
    teacher, Ash, Main, 17:00-17:10
    teacher, Elm, Gym, 17:00-17:40
    teacher, Fir, Gym
    teacher, Oak, Main
    family, Adams
    family, Baker, 17:30-17:40
    family, Chen
    family, Diaz, 17:40-17:50
    family, Evans, 17:10-17:20
    request, Chen, Oak
    request, Evans, Oak
    request, Adams, Ash, Fir
    request, Baker, Oak
    request, Diaz, Oak
    request, Adams, Elm
    request, Adams, Oak
    """
  sent_file = """
    family,teacher,building,time
    Adams,Elm,Gym,16:40-16:48
    Chen,Oak,Main,16:00-16:08
    Evans,Oak,Main,16:40-16:48
    Adams,Oak,Main,16:10-16:18
    Diaz,Oak,Main,16:20-16:28
    Baker,Oak,Main,16:30-16:38
    Adams,Fir,Gym,16:50-16:58
    """
  stdout = """
    FAMILIES

    Adams
      17:00-17:08  Oak  Main
      17:30-17:38  Elm  Gym   after a 15-minute walk
      17:40-17:48  Fir  Gym

    Baker
      17:30-17:38  Oak  Main

    Chen
      17:20-17:28  Oak  Main

    Diaz
      17:40-17:48  Oak  Main

    Evans
      17:10-17:18  Oak  Main

    TEACHERS

    Ash (Main)
      no meetings

    Elm (Gym)
      17:30-17:38  Adams

    Fir (Gym)
      17:40-17:48  Adams

    Oak (Main)
      17:00-17:08  Adams
      17:10-17:18  Evans
      17:20-17:28  Chen
      17:30-17:38  Baker
      17:40-17:48  Diaz

    UNPLACED
      Adams  Ash  the teacher's free slots clash with the family's meetings or walks

    CHANGES
      Adams  Elm  was 16:40-16:48 in Gym   now 17:30-17:38 in Gym
      Chen   Oak  was 16:00-16:08 in Main  now 17:20-17:28 in Main
      Evans  Oak  was 16:40-16:48 in Main  now 17:10-17:18 in Main
      Adams  Oak  was 16:10-16:18 in Main  now 17:00-17:08 in Main
      Diaz   Oak  was 16:20-16:28 in Main  now 17:40-17:48 in Main
      Baker  Oak  was 16:30-16:38 in Main  now 17:30-17:38 in Main
      Adams  Fir  was 16:50-16:58 in Gym   now 17:40-17:48 in Gym

    Booked 7 of 8 requests.
    Families wait 9 minutes in all, and none more than 9.

    """
  expect_kept(school_file, sent_file, "", CommandResult { stdout })
}

test "of two requests that lost their times, the earlier gets the one slot" with scenarios {
  school_file = """
    evening, 17:00-17:30
    slot, 10
    teacher, Oak, Main, 17:20-17:30
    family, Adams
    family, Baker
    family, Chen
    request, Chen, Oak
    request, Baker, Oak
    request, Adams, Oak
    """
  sent_file = """
    family,teacher,building,time
    Adams,Oak,Main,17:00-17:10
    Baker,Oak,Main,17:10-17:20
    """
  stdout = """
    FAMILIES

    Adams
      no meetings

    Baker
      17:20-17:30  Oak  Main

    Chen
      no meetings

    TEACHERS

    Oak (Main)
      17:20-17:30  Baker

    UNPLACED
      Chen   Oak  the teacher is booked whenever the family can come
      Adams  Oak  the teacher is booked whenever the family can come

    CHANGES
      Adams  Oak  was 17:00-17:10 in Main  now not booked
      Baker  Oak  was 17:10-17:20 in Main  now 17:20-17:30 in Main

    Booked 1 of 3 requests.
    No family waits between meetings.

    """
  expect_kept(school_file, sent_file, "--work 0", CommandResult { stdout })
}
