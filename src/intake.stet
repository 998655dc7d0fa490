// Reads the deliveries, offers each to the tank and logs its answer.
import io
import semaphore
import ./delivery { Delivery }
import ./lines { Line, Lines }
import ./logbook { Entry, log }
import ./tank { Receipt, Tank }

// Its entries begin with this, as a skid's do with its name.
pub const name = "deliveries"

pub unique type Intake { input: Lines, lines_read: Int = 0, pub readonly is_sound: Bool = true }

data NumberedLine { number: Int, line: Line }

pub fn open(path: Path) -> Intake {
  // A folder would open, and fail only once the run had begun.
  if io.stat(path)?.kind == :folder { fail io.error(path, :is_folder) }
  Intake { input: Lines(io.reader(path)) }
}

// Answers every line. If they can't be read, only the deliveries stop.
pub fn Intake.answer_all(edit self) {
  {
    while @next() is some(next) { @answer(next) }
  } catch io.Error(problem) {
    @is_sound = false
    log("{name}: stopped: {problem}")
  }
}

// Returns the next line that isn't blank.
fn Intake.next(edit self) -> NumberedLine? {
  loop {
    line = try @input.next()
    @lines_read += 1
    if not line.is_blank() { return NumberedLine { number: @lines_read, line } }
  }
}

fn Intake.answer(edit self, next: NumberedLine) {
  if not answer_line(next.number, next.line) { @is_sound = false }
}

// Logs the answer to one line, and returns whether it was a valid delivery.
fn answer_line(number: Int, line: Line) -> Bool {
  // A valid delivery is offered once, as it was written, and its entry is written in the same turn.
  claim semaphore.with_permit.calls.size == 1
  claim Tank.receive.calls.size <= 1
  claim if succeeds {
    result == (Tank.receive called) and logbook.write.calls.size == 1
  }

  claim after Tank.receive(_, _) returned _ { logbook.write called }
  claim before Tank.receive(offered, at) {
    at == number
      and last delivery.parse(given) returned parsed
      and given == line
      and offered == parsed
  }

  // The entry names this line, and describes what the tank did.
  claim before describe(described, receipt) {
    last Tank.receive(offered, _) returned given and described == offered and receipt == given
  }

  claim before logbook.write(entry) {
    if Tank.receive called {
      last describe returned words and entry == "{name} line {number}: {words}"
    }
  }

  source = "{name} line {number}"
  load = delivery.parse(line) catch e {
    log("{source}: refused: bad delivery: {e.reason}")
    return false
  }

  logbook.record(() => Entry { text: "{source}: {describe(load, Tank.receive(load, number))}" })
  true
}

fn describe(load: Delivery, receipt: Receipt) -> Text {
  match receipt {
    :accepted(level) => "accepted {load.docket}: {load.grams} g, making {level} g in the tank"
    :repeated(line) => "refused: {load.docket} was accepted at line {line}"
    :no_room(room) =>
      "refused: {load.docket} brings {load.grams} g, but the tank has room for {room} g"
  }
}
