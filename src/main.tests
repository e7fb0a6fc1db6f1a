// These tests run the real main on a simulated machine. This file has the helpers, and the tests of
// the command line. The files named main_*.tests have the rest, by subject.
import server/scenarios { CommandResult, run_command, start_command, write_file }

const school = """
  evening, 17:00-17:30
  slot, 10
  teacher, Ms Oak, Main
  family, Adams, 17:10-17:20
  request, Adams, Ms Oak

  """

const timetables = """
  FAMILIES

  Adams
    17:10-17:20  Ms Oak  Main

  TEACHERS

  Ms Oak (Main)
    17:10-17:20  Adams

  Booked 1 of 1 request.
  No family waits between meetings.

  """

// The machine starts with `school` in a file called in.
pub fn with_tool(scene: fn()) {
  scenarios.run(main, autostart: false, files: [("in", school)], scene)
}

pub fn refusal(exit_code: u8, message: Str) -> CommandResult {
  CommandResult { exit_code, stderr: "parent-evening: {message}\n" }
}

pub fn expect_printed(school_file: Str, options: Str, stdout: Str) {
  with_tool(() => {
    expect run_command(options, input: school_file) == CommandResult { stdout }
  })
}

pub fn expect_kept(school_file: Str, sent_file: Str, options: Str, expected: CommandResult) {
  with_tool(() => {
    write_file("sent.csv", sent_file)
    expect run_command("--keep sent.csv {options}", input: school_file) == expected
  })
}

test "it reads a file or standard input" with scenarios {
  with_tool(() => {
    expected = CommandResult { stdout: timetables }
    expect run_command("in") == expected
    expect run_command("", input: school) == expected
    expect run_command("-", input: school) == expected
  })
}

const example: [u8] = embed "../examples/evening.csv"

test "the README's example" with scenarios {
  with_tool(() => {
    write_file("example", example)
    result = run_command("--work 2000 example")
    expect result.stdout.contains("UNPLACED\n")
      and result.stdout.contains("Booked 7 of 8 requests.")
    expect run_command("--work 2000 example") == result
  })
}

test "an unplaced request isn't a failure" with scenarios {
  with_tool(() => {
    result = run_command("", input: school + "request, Adams, Ms Oak")
    expect result.exit_code == 0 and result.stdout.contains("UNPLACED\n  Adams  Ms Oak  ")
  })
}

test "--work limits the search" with scenarios {
  // Booking Adams first, in the earliest slot, leaves only two slots for three families.
  crowded = """
    evening, 17:00-17:40
    slot, 10
    teacher, Oak, Main
    family, Adams, 17:00-17:10, 17:30-17:40
    family, Baker, 17:00-17:30
    family, Clark, 17:00-17:30
    family, Davis, 17:00-17:30
    request, Adams, Oak
    request, Baker, Oak
    request, Clark, Oak
    request, Davis, Oak
    """
  with_tool(() => {
    expect run_command("--work 0", input: crowded).stdout.contains("Booked 3 of 4")
    expect run_command("", input: crowded).stdout.contains("Booked 4 of 4")
    expect run_command("--work=-1", input: crowded).exit_code == 2
  })
}

test "a mistake exits with 1, and a file that can't be read with 2" with scenarios {
  with_tool(() => {
    expect run_command("", input: school + "request, Adams, Mr Elm")
      == refusal(1, "line 6: there's no teacher called Mr Elm")
    expect run_command("", input: "evening, 17:00-18:00")
      == refusal(1, "there's no row of the form \"slot, MINUTES\"")
    write_file("latin1", [u8(0xd6), 'z'])
    expect run_command("latin1") == refusal(1, "the file isn't saved as UTF-8")
    expect run_command("x") == refusal(2, "\"x\": no such file or folder")
  })
}

test "a reader that goes away ends the tool with 141" with scenarios {
  with_tool(() => {
    process = start_command("in")
    process.close_output()
    expect process.wait_for_exit(1m) == 141
  })
}

test "--csv prints a table in place of the report" with scenarios {
  school_file = """
    evening, 17:00-17:30
    slot, 10
    meeting, 8
    walk, Main, Gym, 7
    teacher, Ms Okafor, Main
    teacher, Coach Díaz, Gym, 17:00-17:10
    family, Adams, 17:10-17:20
    family, "Chen, Mei"
    request, "chen, mei", MS OKAFOR, Coach Díaz
    request, Adams, Coach Díaz, Ms Okafor
    """
  stdout = """
    family,teacher,building,time
    "Chen, Mei",Ms Okafor,Main,17:20-17:28
    "Chen, Mei",Coach Díaz,Gym,17:00-17:08
    Adams,Coach Díaz,Gym,unplaced
    Adams,Ms Okafor,Main,17:10-17:18

    """
  with_tool(() => {
    expect run_command("--csv", input: school_file) == CommandResult { stdout }
  })
}

test "a walk of 8, 11 or 18 minutes comes after \"an\"" with scenarios {
  school_file = """
    evening, 17:00-18:30
    slot, 10
    walk, Main, Gym, 8
    walk, Gym, Hall, 18
    walk, Hall, Main, 11
    walk, Main, Hall, 12
    teacher, Oak, Main, 17:00-17:10, 18:20-18:30
    teacher, Elm, Gym, 17:20-17:30
    teacher, Ash, Hall, 17:50-18:00
    family, Adams
    request, Adams, Oak, Elm, Ash, Oak
    """
  stdout = """
    FAMILIES

    Adams
      17:00-17:10  Oak  Main
      17:20-17:30  Elm  Gym   after an 8-minute walk
      17:50-18:00  Ash  Hall  after an 18-minute walk
      18:20-18:30  Oak  Main  after an 11-minute walk

    TEACHERS

    Oak (Main)
      17:00-17:10  Adams
      18:20-18:30  Adams

    Elm (Gym)
      17:20-17:30  Adams

    Ash (Hall)
      17:50-18:00  Adams

    Booked 4 of 4 requests.
    Families wait 13 minutes in all, and none more than 13.

    """
  expect_printed(school_file, "", stdout)
}

test "twins need no walk between them, though another teacher of that building does"
    with scenarios {
  school_file = """
    evening, 17:00-17:40
    slot, 10
    walk, Main, Main, 2
    teacher, Oak, Main, 17:00-17:20
    teacher, Elm, Main, 17:20-17:40
    family, Adams
    request, Adams, Oak, Oak, Elm
    """
  stdout = """
    FAMILIES

    Adams
      17:00-17:10  Oak  Main
      17:10-17:20  Oak  Main
      17:30-17:40  Elm  Main  after a 2-minute walk

    TEACHERS

    Oak (Main)
      17:00-17:10  Adams
      17:10-17:20  Adams

    Elm (Main)
      17:30-17:40  Adams

    Booked 3 of 3 requests.
    Families wait 8 minutes in all, and none more than 8.

    """
  expect_printed(school_file, "", stdout)
}
