// A feed or a file of deliveries is changed while it's being answered.
import io
import system { FakeDisk }
import ../controller
import ../intake
import ../model
import ../reader { Pages, Received }
import ./setup { lean, like_skids }

with Fs, Disk, FileInfo, FileControl = FakeDisk.new(), Received = Pages()

type Change = overwrite | append | rename

// A reader of the log that changes a file just as it takes one of the entries.
type Meddler { write: Int, change: Change, path: Path, contents: Text }

fn Meddler.meddle(self) {
  match @change {
    :overwrite => {
      file = io.open_to_write(@path)
      file.resize(0)
      file.add(@contents)
    }
    :append => io.open_to_write(@path).add(@contents)
    :rename => io.save(@path, @contents)
  }
}

Meddler is Stdout {
  forward write, flush

  fn write_unbuffered(self, data: [u8], _more_ms: Int) -> Stdout.write_unbuffered {
    if Received.begin_write() == @write {
      @meddle() catch e { panic("the test's change failed: {e}") }
    }

    Received.add(model.entries_in(data.utf8_lossy()))
    :done
  }
}

// This needs 358 g, where `lean` needs 431 g.
const new_reading = "700,97,1,1.5,0.5\n"

// Runs one skid while its feed or its deliveries are changed, and returns whether both were sound.
fn run_meddled(readings: Str, dockets: Str, meddler: Meddler) -> Bool {
  io.save("north.csv", model.header + readings)
  io.save("dockets.txt", dockets)
  with Stdout = meddler {
    controller.run(
      like_skids(["north"]),
      9_000_000,
      ["north.csv"],
      intake.open("dockets.txt"),
      true,
    )
  }
}

// A file of one block has all been read by the time of the overwrite. A longer one stops at the
// line that spans its first two blocks. The blank lines make that line's flow old and its gas new.
test "a feed that's overwritten gets no grant for a reading that nobody wrote" {
  (count, answered, reason) = each(
    (2000, 2000, "its feed has ended"),
    (4000, 3852, `"north.csv": it has changed since it was read`),
  )
  blanks = "\n".repeat(4)
  contents = model.header + blanks + new_reading.repeat(count)
  meddler = Meddler { write: 600, change: :overwrite, path: "north.csv", contents }
  expect run_meddled(blanks + lean.repeat(count), "", meddler) == (answered == count)

  answers = Received.all().filter(entry => entry.starts_with("north line"))
  expect answers.all(entry => entry.contains(": granted 431 g")) and answers.size == answered
  expect Received.all().has("north: stopped: {reason}")
}

test "deliveries that are overwritten don't give one's docket another's grams" {
  (count, answered) = each((3000, 3000), (6000, 5041))
  numbers = List.filled_by(count, i => (i + 1).zero_pad(5))
  contents = numbers.map(number => "B-{number},2500\n").join("")
  meddler = Meddler { write: 1000, change: :overwrite, path: "dockets.txt", contents }
  is_sound = run_meddled("", numbers.map(number => "A-{number},1000\n").join(""), meddler)
  expect is_sound == (answered == count)

  answers = Received.all().filter(entry => entry.starts_with("deliveries line"))
  for i, entry in answers { expect entry.contains("accepted A-{numbers[i]}: 1000 g") }
  expect answers.size == answered
  expect Received.all().has(`deliveries: stopped: "dockets.txt": it has changed since it was read`)
    == not is_sound
}

// Lines are padded between their cells, so that a few of them make a file of 60 to 200 KB.
type Padding = Int where 2000 <= it <= 4000
type LineCount = Int where 30 <= it <= 50
type EarlyLine = Int where 0 <= it <= 20
data DrawnFile { padding: Padding, count: LineCount }

fn DrawnFile.readings(self, reading: Str) -> Text {
  reading.replace("00,", "00,{" ".repeat(@padding)}").repeat(@count)
}

fn DrawnFile.dockets(self, letter: Str, grams: Int) -> Text {
  List.filled_by(@count, i => "{letter}-{i},{" ".repeat(@padding)}{grams}\n").join("")
}

test "however a file changes, it's answered as it was, or the log says that it stopped" (
  before: DrawnFile,
  after: DrawnFile,
  lines_first: EarlyLine,
) {
  (name, change) = (each("north", "deliveries"), each(Change.all))

  // The deliveries are opened before the log's first entry, and a feed after it.
  (is_sound, answers) = if name == "north" {
    contents = model.header + after.readings(new_reading)
    meddler = Meddler { write: 1 + lines_first, change, path: "north.csv", contents }
    (
      run_meddled(before.readings(lean), "", meddler),
      List.filled_by(before.count, i => "north line {i + 2}: granted 431 g"),
    )
  } else {
    contents = after.dockets("B", 2500)
    meddler = Meddler { write: lines_first, change, path: "dockets.txt", contents }
    (
      run_meddled("", before.dockets("A", 1000), meddler),
      List.filled_by(before.count, i => "deliveries line {i + 1}: accepted A-{i}: 1000 g"),
    )
  }

  entries = Received.all().filter(entry => entry.starts_with("{name} line"))
  expect entries.size <= answers.size
  for i, entry in entries { expect entry.starts_with(answers[i]) }

  has_stopped = Received.all().any(entry => entry.starts_with("{name}: stopped: \""))
  expect is_sound == not has_stopped
  expect if has_stopped { change == :overwrite } else { entries.size == answers.size }
}
