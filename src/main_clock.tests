// Tests of the whole command on the 12-hour clock.
import server/scenarios { CommandResult, run_command, write_file }
import ./main { expect_kept, expect_printed, refusal, with_tool }

const two_buildings = """
  evening, 17:00-18:00
  slot, 10
  meeting, 8
  walk, Main, Gym, 7
  teacher, Oak, Main, 17:10-17:20
  teacher, Elm, Gym, 17:00-17:40
  family, Adams
  family, Baker, 17:00-17:10
  request, Adams, Oak, Elm
  request, Baker, Elm, Oak

  """

test "--clock 12 changes the times, and not the walks, reasons or totals" with scenarios {
  stdout = """
    FAMILIES

    Adams
      5:10-5:18 pm  Oak  Main
      5:30-5:38 pm  Elm  Gym   after a 7-minute walk

    Baker
      5:00-5:08 pm  Elm  Gym

    TEACHERS

    Oak (Main)
      5:10-5:18 pm  Adams

    Elm (Gym)
      5:00-5:08 pm  Baker
      5:30-5:38 pm  Adams

    UNPLACED
      Baker  Oak  they have no slot in common

    Booked 3 of 4 requests.
    Families wait 5 minutes in all, and none more than 5.

    """
  expect_printed(two_buildings, "--clock 12", stdout)
}

test "times on the 12-hour clock stay in order, and are padded on the right" with scenarios {
  school_file = """
    evening, 09:45-13:15
    slot, 10
    meeting, 8
    teacher, Oak, Main
    family, Adams, 09:55-10:05
    family, Baker, 10:05-10:15
    family, Chen, 11:55-12:05
    family, Diaz, 12:55-13:05
    family, Evans, 13:05-13:15
    request, Evans, Oak
    request, Diaz, Oak
    request, Chen, Oak
    request, Baker, Oak
    request, Adams, Oak
    """
  stdout = """
    FAMILIES

    Adams
      9:55-10:03 am  Oak  Main

    Baker
      10:05-10:13 am  Oak  Main

    Chen
      11:55 am-12:03 pm  Oak  Main

    Diaz
      12:55-1:03 pm  Oak  Main

    Evans
      1:05-1:13 pm  Oak  Main

    TEACHERS

    Oak (Main)
      9:55-10:03 am      Adams
      10:05-10:13 am     Baker
      11:55 am-12:03 pm  Chen
      12:55-1:03 pm      Diaz
      1:05-1:13 pm       Evans

    Booked 5 of 5 requests.
    No family waits between meetings.

    """
  expect_printed(school_file, "--clock 12", stdout)
}

test "--clock 12 writes noon and both midnights in the table" with scenarios {
  school_file = """
    evening, 00:00-24:00
    slot, 30
    teacher, Oak, Main
    family, Adams, 00:00-00:30
    family, Baker, 00:30-01:00
    family, "Chen, Mei", 11:30-12:00
    family, Diaz, 12:00-12:30
    family, Evans, 23:30-24:00
    family, Flynn, 08:05-08:20
    request, Adams, Oak
    request, Baker, Oak
    request, "Chen, Mei", Oak
    request, Diaz, Oak
    request, Evans, Oak
    request, Flynn, Oak
    """
  stdout = """
    family,teacher,building,time
    Adams,Oak,Main,12:00-12:30 am
    Baker,Oak,Main,12:30-1:00 am
    "Chen, Mei",Oak,Main,11:30 am-12:00 pm
    Diaz,Oak,Main,12:00-12:30 pm
    Evans,Oak,Main,11:30 pm-12:00 am
    Flynn,Oak,Main,unplaced

    """
  expect_printed(school_file, "--csv --clock 12", stdout)
}

test "--clock 12 applies to both halves of a change" with scenarios {
  school_file = """
    evening, 12:00-13:10
    slot, 10
    teacher, Oak, Main
    family, Adams, 12:50-13:00
    family, Baker
    family, Diaz, 13:00-13:10
    request, Adams, Oak
    request, Baker, Oak
    request, Diaz, Oak
    """
  sent_file = """
    family,teacher,building,time
    Adams,Oak,Main,11:50-12:00
    Baker,Oak,Main,12:00-12:10
    Chen,Oak,Main,09:00-09:10
    """
  stdout = """
    FAMILIES

    Adams
      12:50-1:00 pm  Oak  Main

    Baker
      12:00-12:10 pm  Oak  Main

    Diaz
      1:00-1:10 pm  Oak  Main

    TEACHERS

    Oak (Main)
      12:00-12:10 pm  Baker
      12:50-1:00 pm   Adams
      1:00-1:10 pm    Diaz

    CHANGES
      Adams  Oak  was 11:50 am-12:00 pm in Main  now 12:50-1:00 pm in Main
      Chen   Oak  was 9:00-9:10 am in Main       now not booked
      Diaz   Oak  was not booked                 now 1:00-1:10 pm in Main

    Booked 3 of 3 requests.
    No family waits between meetings.

    """
  expect_kept(school_file, sent_file, "--clock 12", CommandResult { stdout })
}

test "--clock 12 leaves a name that looks like a time" with scenarios {
  school_file = """
    evening, 18:00-18:10
    slot, 10
    teacher, Oak, Hall 18:00-18:10 West
    family, Carpool 18:00-18:10
    request, Carpool 18:00-18:10, Oak
    """
  stdout = """
    FAMILIES

    Carpool 18:00-18:10
      6:00-6:10 pm  Oak  Hall 18:00-18:10 West

    TEACHERS

    Oak (Hall 18:00-18:10 West)
      6:00-6:10 pm  Carpool 18:00-18:10

    Booked 1 of 1 request.
    No family waits between meetings.

    """
  expect_printed(school_file, "--clock 12", stdout)
}

test "--clock 24 is the default" with scenarios {
  stdout = """
    family,teacher,building,time
    Adams,Oak,Main,17:10-17:18
    Adams,Elm,Gym,17:30-17:38
    Baker,Elm,Gym,17:00-17:08
    Baker,Oak,Main,unplaced

    """
  expect_printed(two_buildings, each("--clock 24 --csv", "--csv"), stdout)
}

test "any other clock, or none, is a wrong option" with scenarios {
  clock = each(" 13", " 0", " 012", " +12", " 12h", " twelve_hour", "=", " --csv", "")
  with_tool(() => {
    result = run_command("in --clock{clock}")
    expect result.exit_code == 2 and result.stdout == "" and result.stderr.contains("--clock")
  })
}

test "the evening's file and its messages stay on the 24-hour clock" with scenarios {
  school_file = two_buildings.replace("Baker, 17:00-17:10", "Baker, 5:00-5:10 pm")
  with_tool(() => {
    expect run_command("--clock 12", input: school_file)
      == refusal(1, "line 8: \"5:00-5:10 pm\" isn't a period such as 17:00-18:30")
  })
}

test "a table that's saved on either clock is kept on either" with scenarios {
  saved_on = each(12, 24)
  clock = each(12, 24)
  with_tool(() => {
    write_file("evening", two_buildings)
    write_file("sent.csv", run_command("--csv --clock {saved_on} evening").stdout)
    expect run_command("--keep sent.csv --clock {clock} evening") == CommandResult {
      stdout: run_command("--clock {clock} evening").stdout
        .replace("Booked", "CHANGES\n  none\n\nBooked"),
    }
  })
}

test "a sent time on the 12-hour clock can end at midnight, and leave out its space"
    with scenarios {
  school_file = """
    evening, 23:00-24:00
    slot, 10
    teacher, Oak, Main
    family, Adams
    family, Baker
    request, Adams, Oak
    request, Baker, Oak
    """
  sent_file = """
    family,teacher,building,time
    Adams,Oak,Main,11:50 pm-12:00 am
    Baker,Oak,Main,11:20PM-11:30PM
    """
  stdout = """
    family,teacher,building,time
    Adams,Oak,Main,23:50-24:00
    Baker,Oak,Main,23:20-23:30

    """
  expect_kept(school_file, sent_file, "--csv", CommandResult { stdout })
}
