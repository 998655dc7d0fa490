// A skid's feed, which is CSV: a header, and then one reading on each line.
import csv
import ./gas { Reading }
import ./lines { Line }

const header = "flow,methane,carbon_dioxide,nitrogen,oxygen"

pub data Empty {}
pub data WrongHeader {}

WrongHeader is Shown {
  fn text(self) -> Text { "the first line must be {header}" }
}

pub data BadReading { reason: Text }

pub fn check_header(line: Line) {
  bytes = match line {
    :whole(bytes) | :unfinished(bytes) => bytes
    :too_long => fail WrongHeader {}
  }

  cells = csv.rows(bytes.utf8_lossy(), ',') catch _ { fail WrongHeader {} }
  names = cells.first() else fail WrongHeader {}
  if names.map(name => name.trim()) != header.split(',').list() { fail WrongHeader {} }
}

// Each line is parsed by itself, so that a stray quote costs only its own reading.
pub fn parse_reading(line: Line) -> Reading {
  // Part of a line can look like a valid reading, but of other gas than the skid has.
  claim if succeeds { line is :whole(_) }

  text = line.whole_text() catch e { fail BadReading { reason: e.reason } }
  readings = csv.decode<Reading>("{header}\n{text}", ',', csv.RecordOptions {
    trim_cells: true,
  }) catch e {
    fail BadReading {
      reason: match e {
        csv.ParseError(error) => "{error.kind.message()}"
        // The column may be blank.
        csv.RecordError(error) => "{error.column} {error.message}".trim()
      },
    }
  }

  [reading] = readings else fail BadReading { reason: "the line has no reading" }
  reading
}
