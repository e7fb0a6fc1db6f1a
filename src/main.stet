// parent-evening [--work STEPS] [--csv] [--keep SENT] [--clock 12|24] [FILE]
//
// Reads the office's file, or standard input if there's none, and prints the timetables.
must only panic explicitly
must be proved

import cli
import io
import system
import ./changes
import ./evening { Evening }
import ./input
import ./keep { Decision }
import ./promises { no_promises }
import ./report
import ./schedule
import ./sent
import ./sheet { Mistake }
import ./times { ClockFace }

// Schedules parent-teacher meetings, and prints everyone's timetable.
data Options {
  file: cli.FileOrDash?,  // the evening's times, people, walks and requests, as CSV
  // the limit on each search, by default 10,000 a request up to 20 million
  work: schedule.Work?,
  csv: Bool,        // print a table of the requests and their times, in place of the report
  keep: cli.File?,  // keep the times in this table where possible, and list what changes
  // print times on the 12-hour clock, as in 5:10-5:18 pm, or the 24-hour clock
  clock: ClockFace = :twenty_four_hour,
}

Options is cli.Cli {
  file as "FILE", work as "--work STEPS", keep as "--keep SENT", clock as "--clock HOURS"
}

table Exit     | code: u8 {
  mistake      | 1
  read_failed  | 2
  write_failed | 3
}

type Failure { exit: Exit, message: Text }

// The file's text is let go on return, before the search needs its memory.
fn read_evening(options: Options) -> Evening {
  bytes = io.reader_or_stdin(options.file?.path()).read_all() catch e {
    fail Failure { exit: :read_failed, message: "{e}" }
  }

  text = bytes.utf8() else fail Failure { exit: :mistake, message: "the file isn't saved as UTF-8" }
  input.parse(text) catch mistake { fail Failure { exit: :mistake, message: describe(mistake) } }
}

fn read_sent(file: cli.File, evening: Evening) -> List<sent.Row> {
  bytes = io.read(file.path()) catch e { fail Failure { exit: :read_failed, message: "{e}" } }
  text = bytes.utf8()
    else fail Failure { exit: :mistake, message: "{file.text()}: the file isn't saved as UTF-8" }

  sent.parse(text, evening) catch mistake {
    fail Failure { exit: :mistake, message: "{file.text()}: {describe(mistake)}" }
  }
}

fn run(options: Options) {
  // The report or the table is of all that was read, on the clock that was asked for. A run only
  // succeeds if the one that was asked for was written, once.
  claim before input.parse(text) {
    any io.Reader.read_all returned bytes { bytes == text.bytes }
  }

  claim before report.write(evening, _, _, clock, _) {
    clock == options.clock and input.parse returned evening
  }

  claim before sent.write(evening, _, clock, _) {
    clock == options.clock and input.parse returned evening
  }

  claim if succeeds {
    if options.csv { sent.write returned _ } else { report.write returned _ }
  }

  claim report.write.calls.size + sent.write.calls.size <= 1

  evening = read_evening(options)
  work = options.work else schedule.usual_work(evening)
  decision: Decision? = if options.keep is some(file) {
    keep.decide(evening, read_sent(file, evening))
  } else {
    none
  }

  promises = decision?.promises else no_promises(evening)
  timetable = schedule.timetable_for(evening, promises, work)
  io.with_stdout(add => {
    if options.csv {
      sent.write(evening, timetable, options.clock, piece => add(piece))
    } else {
      changed = decision.map(made => changes.list(evening, made, timetable))
      report.write(evening, timetable, changed, options.clock, piece => add(piece))
    }
  }) catch e {
    fail Failure { exit: :write_failed, message: "the output is incomplete: {e.text()}" }
  }
}

fn describe(mistake: Mistake) -> Text {
  if mistake.line is some(line) { "line {line}: {mistake.message}" } else { mistake.message }
}

fn main() -> u8 {
  options = cli.read<Options>("parent-evening") catch e { return cli.report(e) }
  run(options) catch failure {
    return io.report(failure.exit.code, "parent-evening: {system.unquoted_line(failure.message)}")
  }

  0
}
