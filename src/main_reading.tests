// Tests of how the whole command reads its two files.
import server/scenarios { CommandResult, run_command, write_file }
import ./main { expect_kept, expect_printed, refusal, with_tool }

test "a walk can differ each way, periods that touch are one, and spare minutes make no slot"
    with scenarios {
  school_file = """
    evening, 17:00-17:29
    slot, 10
    meeting, 8
    walk, Main, Gym, 9
    walk, Gym, Main, 2
    teacher, Oak, Main
    teacher, Elm, Gym
    family, Adams, 17:04-17:29, 16:00-17:04
    family, Baker, 17:20-17:29
    request, Adams, Oak, Elm
    request, Baker, Oak
    """
  stdout = """
    FAMILIES

    Adams
      17:00-17:08  Elm  Gym
      17:10-17:18  Oak  Main  after a 2-minute walk

    Baker
      no meetings

    TEACHERS

    Oak (Main)
      17:10-17:18  Adams

    Elm (Gym)
      17:00-17:08  Adams

    UNPLACED
      Baker  Oak  they have no slot in common

    Booked 2 of 3 requests.
    No family waits between meetings.

    """
  expect_printed(school_file, "", stdout)
}

test "a morning time that leaves no doubt is read as it's written" with scenarios {
  school_file = """
    evening, 9:00-15:00
    slot, 30
    teacher, Oak, Main, 8:00-15:00
    family, Adams, 3:00-9:30
    family, Baker, 01:00-10:00
    family, Chen, 9:30-10:30
    request, Adams, Oak
    request, Baker, Oak
    request, Chen, Oak
    """
  stdout = """
    family,teacher,building,time
    Adams,Oak,Main,09:00-09:30
    Baker,Oak,Main,09:30-10:00
    Chen,Oak,Main,10:00-10:30

    """
  expect_printed(school_file, "--csv", stdout)
}

test "a time that may be meant for the afternoon is refused in either file" with scenarios {
  top = "evening, 17:00-18:00\nslot, 10\nteacher, Oak, Main\n"
  doubt = "could start in the afternoon or the morning. Write its start as"
  period = each("5:30-18:00", "5:30-7:00")
  with_tool(() => {
    expect run_command("", input: top + "family, Adams, 17:00-17:10, {period}\nrequest, Adams, Oak")
      == refusal(1, "line 4: \"{period}\" {doubt} 17:30 or 05:30")
    write_file("sent.csv", "family,teacher,building,time\nAdams,Oak,Main,5:20-5:30\n")
    expect run_command("--keep sent.csv", input: top + "family, Adams\nrequest, Adams, Oak")
      == refusal(1, "sent.csv: line 2: \"5:20-5:30\" {doubt} 17:20 or 05:20")
  })
}

test "Turkish capitals match in both files" with scenarios {
  school_file = """
    evening, 17:00-17:30
    slot, 10
    teacher, Işık, Main
    family, Yılmaz
    family, İnce
    request, Yılmaz, Işık
    request, ince, ışık
    """
  sent_file = """
    family,teacher,building,time
    YILMAZ,IŞIK,MAIN,17:20-17:30
    İNCE,IŞIK,MAIN,17:10-17:20
    """
  stdout = """
    FAMILIES

    Yılmaz
      17:20-17:30  Işık  Main

    İnce
      17:10-17:20  Işık  Main

    TEACHERS

    Işık (Main)
      17:10-17:20  İnce
      17:20-17:30  Yılmaz

    CHANGES
      none

    Booked 2 of 2 requests.
    No family waits between meetings.

    """
  expect_kept(school_file, sent_file, "", CommandResult { stdout })
}

test "Akın and Akin are one name, so they can't both be declared" with scenarios {
  school_file = """
    evening, 17:00-17:30
    slot, 10
    teacher, Oak, Main
    family, Akın
    family, Akin
    """
  with_tool(() => {
    expect run_command("", input: school_file)
      == refusal(1, "line 5: there's already a family called Akin")
  })
}

test "a name that a spreadsheet has altered is someone who's gone" with scenarios {
  school_file = """
    evening, 17:00-17:30
    slot, 10
    teacher, Oak, Main
    family, 007, 17:00-17:10
    family, Baker
    family, Chen, 17:20-17:30
    request, 007, Oak
    request, Baker, Oak
    request, Chen, Oak
    """
  sent_file = """
    family,teacher,building,time
    7,Oak,Main,17:00-17:10
    Baker,Oak,Main,17:10-17:20
    """
  stdout = """
    FAMILIES

    007
      17:00-17:10  Oak  Main

    Baker
      17:10-17:20  Oak  Main

    Chen
      17:20-17:30  Oak  Main

    TEACHERS

    Oak (Main)
      17:00-17:10  007
      17:10-17:20  Baker
      17:20-17:30  Chen

    CHANGES
      7     Oak  was 17:00-17:10 in Main  now not booked
      007   Oak  was not booked           now 17:00-17:10 in Main
      Chen  Oak  was not booked           now 17:20-17:30 in Main

    Booked 3 of 3 requests.
    No family waits between meetings.

    """
  expect_kept(school_file, sent_file, "", CommandResult { stdout })
}

test "a table that's been through a spreadsheet changes nothing" with scenarios {
  school_file = """
    evening, 17:00-18:00
    slot, 10
    meeting, 8
    walk, Main, Gym, 25
    walk, Main, Hall, 2
    walk, Hall, Gym, 2
    teacher, Ash, Main
    teacher, Elm, Gym
    teacher, Oak, Hall
    family, Adams
    family, #2 Baker
    request, Adams, Ash, Elm, Oak
    request, #2 Baker, Oak, Oak
    """
  sent_file = [
    "\u{feff}Family,Teacher,Building,Time,,",
    "#2 Baker,Oak,Hall,17:50-17:58,,",
    "ADAMS,elm,gym,17:20-17:28,,",
    ",,,,,",
    "\"Adams\", Ash, Main, 17:00-17:08",
    "Adams,Oak,Hall,17:10-17:18,,",
    "#2 Baker,Oak,Hall,17:00-17:08,,",
    "",
  ].join("\r\n")
  stdout = """
    FAMILIES

    Adams
      17:00-17:08  Ash  Main
      17:10-17:18  Oak  Hall  after a 2-minute walk
      17:20-17:28  Elm  Gym   after a 2-minute walk

    #2 Baker
      17:00-17:08  Oak  Hall
      17:50-17:58  Oak  Hall

    TEACHERS

    Ash (Main)
      17:00-17:08  Adams

    Elm (Gym)
      17:20-17:28  Adams

    Oak (Hall)
      17:00-17:08  #2 Baker
      17:10-17:18  Adams
      17:50-17:58  #2 Baker

    CHANGES
      none

    Booked 5 of 5 requests.
    Families wait 42 minutes in all, and none more than 42.

    """
  expect_kept(school_file, sent_file, "", CommandResult { stdout })
}

test "a sent row that's there twice counts once" with scenarios {
  school_file = """
    evening, 17:00-17:30
    slot, 10
    teacher, Oak, Main
    family, Adams
    family, Baker, 17:00-17:10
    request, Adams, Oak
    request, Baker, Oak
    """
  sent_file = """
    family,teacher,building,time
    Adams,Oak,Main,17:20-17:30
    Baker,Oak,Main,17:10-17:20
    Adams,Oak,Main,17:20-17:30
    BAKER,oak,main,5:10-5:20 pm
    """
  stdout = """
    FAMILIES

    Adams
      17:20-17:30  Oak  Main

    Baker
      17:00-17:10  Oak  Main

    TEACHERS

    Oak (Main)
      17:00-17:10  Baker
      17:20-17:30  Adams

    CHANGES
      Baker  Oak  was 17:10-17:20 in Main  now 17:00-17:10 in Main

    Booked 2 of 2 requests.
    No family waits between meetings.

    """
  expect_kept(school_file, sent_file, "", CommandResult { stdout })
}

test "a second header in the sent table is a mistake" with scenarios {
  school_file = """
    evening, 17:00-17:30
    slot, 10
    teacher, Oak, Main
    family, Adams
    request, Adams, Oak
    """
  sent_file = """
    family,teacher,building,time
    Adams,Oak,Main,17:20-17:30
    family,teacher,building,time
    Adams,Oak,Main,17:00-17:10
    """
  message = "sent.csv: line 3: \"time\" isn't a time such as 17:10-17:18, or \"unplaced\""
  expect_kept(school_file, sent_file, "", refusal(1, message))
}

test "a mistake in the sent table exits with 1, and one that can't be read with 2" with scenarios {
  with_tool(() => {
    top = "family,teacher,building,time\nAdams,Ms Oak,Main,17:10-17:20\n"
    write_file("bad", top + "Baker,Oak,Main,ten past five\n")
    expect run_command("--keep bad in") == refusal(
      1,
      "bad: line 3: \"ten past five\" isn't a time such as 17:10-17:18, or \"unplaced\"",
    )
    write_file("short", top + "Baker,Oak,17:00-17:10\n")
    expect run_command("--keep short --csv in")
      == refusal(1, "short: line 3: expected a family, a teacher, a building and a time")
    write_file("empty", "")
    expect run_command("--keep empty in")
      == refusal(1, "empty: expected the header \"family,teacher,building,time\"")
    write_file("latin1", [u8(0xd6), 'z'])
    expect run_command("--keep latin1 in") == refusal(1, "latin1: the file isn't saved as UTF-8")
    expect run_command("--keep x in") == refusal(2, "\"x\": no such file or folder")
  })
}
