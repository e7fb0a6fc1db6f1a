// What both files' readers share: splitting a line as a spreadsheet saves it, and their mistakes.
import csv
import unicode
import ./times { Period }

// A mistake in a file. Something that's missing has no line.
pub data Mistake { line: Int?, message: Text }

// The cells of a line that aren't empty, for claims.
pub spec fn cells_on(source: Str) -> [Text] {
  split_cells(source) catch _ { [] }
}

pub fn read_cells(line: Int, source: Str) -> List<Text> {
  claim if succeeds { result == cells_on(source) }

  split_cells(source) catch e { fail Mistake { line, message: "{e.kind.message()}" } }
}

// A spreadsheet pads its shorter rows with empty cells, so those are dropped.
fn split_cells(source: Str) -> List<Text> {
  var cells = List<Text>()
  each_cell(source, cell => {
    trimmed = unicode.trim(cell)
    if not trimmed.is_empty() { cells.push(trimmed) }
  })

  cells
}

// Says of each of a line's cells whether it's empty.
pub fn blank_cells(line: Int, source: Str) -> List<Bool> {
  var is_blank = List<Bool>()
  each_cell(source, cell => is_blank.push(unicode.trim(cell).is_empty())) catch e {
    fail Mistake { line, message: "{e.kind.message()}" }
  }

  is_blank
}

inline fn each_cell(source: Str, visit: fn(Str)) {
  if source.has('"') or source.has('\r') or source.starts_with("\u{feff}") {
    strict = csv.repair(source, ',', csv.Leniency { trim_around_quotes: true })
    for row in csv.rows(strict, ',') {
      for cell in row { visit(cell) }
    }
  } else {
    for cell in source.split(',') { visit(cell) }  // Nothing else means anything to CSV.
  }
}

// Returns the period that was read from a cell on the 24-hour clock, but refuses one whose writer
// may have meant the afternoon.
pub fn unless_in_doubt(line: Int, cell: Str, period: Period, hours: Period) -> Period {
  later = period.afternoon_start(cell, hours) else return period
  fail Mistake {
    line,
    message: "\"{cell}\" could start in the afternoon or the morning. "
      + "Write its start as {times.time_text(later)} or {times.time_text(period.start)}",
  }
}
