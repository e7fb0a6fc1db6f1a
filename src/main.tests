// These tests run the real main on a simulated machine.
import server/scenarios { CommandResult, run_command, start_command, write_file }

const school = """
  evening, 17:00-17:30
  slot, 10
  teacher, Ms Oak, Main
  family, Adams, 17:10-17:20
  request, Adams, Ms Oak

  """

const timetables = """
  FAMILIES

  Adams
    17:10-17:20  Ms Oak  Main

  TEACHERS

  Ms Oak (Main)
    17:10-17:20  Adams

  Booked 1 of 1 request.
  No family waits between meetings.

  """

fn with_tool(scene: fn()) {
  scenarios.run(main, autostart: false, files: [("in", school)], scene)
}

fn refusal(exit_code: u8, message: Str) -> CommandResult {
  CommandResult { exit_code, stderr: "parent-evening: {message}\n" }
}

test "it reads a file or standard input" with scenarios {
  with_tool(() => {
    expected = CommandResult { stdout: timetables }
    expect run_command("in") == expected
    expect run_command("", input: school) == expected
    expect run_command("-", input: school) == expected
  })
}

const example: [u8] = embed "../examples/evening.csv"

test "the README's example" with scenarios {
  with_tool(() => {
    write_file("example", example)
    result = run_command("--work 2000 example")
    expect result.stdout.contains("UNPLACED\n")
      and result.stdout.contains("Booked 7 of 8 requests.")
    expect run_command("--work 2000 example") == result
  })
}

test "an unplaced request isn't a failure" with scenarios {
  with_tool(() => {
    result = run_command("", input: school + "request, Adams, Ms Oak")
    expect result.exit_code == 0 and result.stdout.contains("UNPLACED\n  Adams  Ms Oak  ")
  })
}

test "--work limits the search" with scenarios {
  // Booking Adams first, in the earliest slot, leaves only two slots for three families.
  crowded = """
    evening, 17:00-17:40
    slot, 10
    teacher, Oak, Main
    family, Adams, 17:00-17:10, 17:30-17:40
    family, Baker, 17:00-17:30
    family, Clark, 17:00-17:30
    family, Davis, 17:00-17:30
    request, Adams, Oak
    request, Baker, Oak
    request, Clark, Oak
    request, Davis, Oak
    """
  with_tool(() => {
    expect run_command("--work 0", input: crowded).stdout.contains("Booked 3 of 4")
    expect run_command("", input: crowded).stdout.contains("Booked 4 of 4")
    expect run_command("--work=-1", input: crowded).exit_code == 2
  })
}

test "a mistake exits with 1, and a file that can't be read with 2" with scenarios {
  with_tool(() => {
    expect run_command("", input: school + "request, Adams, Mr Elm")
      == refusal(1, "line 6: there's no teacher called Mr Elm")
    expect run_command("", input: "evening, 17:00-18:00")
      == refusal(1, "there's no row of the form \"slot, MINUTES\"")
    write_file("latin1", [u8(0xd6), 'z'])
    expect run_command("latin1") == refusal(1, "the file isn't saved as UTF-8")
    expect run_command("x") == refusal(2, "\"x\": no such file or folder")
  })
}

test "a reader that goes away ends the tool with 141" with scenarios {
  with_tool(() => {
    process = start_command("in")
    process.close_output()
    expect process.wait_for_exit(1m) == 141
  })
}

test "--csv prints a table in place of the report" with scenarios {
  school_file = """
    evening, 17:00-17:30
    slot, 10
    meeting, 8
    walk, Main, Gym, 7
    teacher, Ms Okafor, Main
    teacher, Coach Díaz, Gym, 17:00-17:10
    family, Adams, 17:10-17:20
    family, "Chen, Mei"
    request, "chen, mei", MS OKAFOR, Coach Díaz
    request, Adams, Coach Díaz, Ms Okafor
    """
  stdout = """
    family,teacher,building,time
    "Chen, Mei",Ms Okafor,Main,17:20-17:28
    "Chen, Mei",Coach Díaz,Gym,17:00-17:08
    Adams,Coach Díaz,Gym,unplaced
    Adams,Ms Okafor,Main,17:10-17:18

    """
  with_tool(() => {
    expect run_command("--csv", input: school_file) == CommandResult { stdout }
  })
}

fn expect_kept(school_file: Str, sent_file: Str, options: Str, expected: CommandResult) {
  with_tool(() => {
    write_file("sent.csv", sent_file)
    expect run_command("--keep sent.csv {options}", input: school_file) == expected
  })
}

test "of two sent rows that clash, the first in the table is kept" with scenarios {
  school_file = """
    evening, 17:00-17:30
    slot, 10
    teacher, Oak, Main, 17:00-17:20
    teacher, Elm, Main, 17:20-17:30
    family, Adams
    family, Baker
    request, Adams, Oak
    request, Baker, Oak, Elm
    """
  sent_file = """
    family,teacher,building,time
    Baker,Oak,Main,17:00-17:10
    Adams,Oak,Main,17:00-17:10
    Baker,Elm,Main,17:15-17:25
    """
  stdout = """
    family,teacher,building,time
    Adams,Oak,Main,17:10-17:20
    Baker,Oak,Main,17:00-17:10
    Baker,Elm,Main,17:20-17:30

    """
  expect_kept(school_file, sent_file, "--csv --work 0", CommandResult { stdout })
}

test "a mistake in the sent table exits with 1, and one that can't be read with 2" with scenarios {
  with_tool(() => {
    top = "family,teacher,building,time\nAdams,Ms Oak,Main,17:10-17:20\n"
    write_file("bad", top + "Baker,Oak,Main,ten past five\n")
    expect run_command("--keep bad in") == refusal(
      1,
      "bad: line 3: \"ten past five\" isn't a time such as 17:10-17:18, or \"unplaced\"",
    )
    write_file("short", top + "Baker,Oak,17:00-17:10\n")
    expect run_command("--keep short --csv in")
      == refusal(1, "short: line 3: expected a family, a teacher, a building and a time")
    write_file("empty", "")
    expect run_command("--keep empty in")
      == refusal(1, "empty: expected the header \"family,teacher,building,time\"")
    write_file("latin1", [u8(0xd6), 'z'])
    expect run_command("--keep latin1 in") == refusal(1, "latin1: the file isn't saved as UTF-8")
    expect run_command("--keep x in") == refusal(2, "\"x\": no such file or folder")
  })
}
