// Reads the deliveries, offers each to the tank and logs its answer.
import io
import semaphore
import tasks
import ./delivery { Delivery }
import ./input { Input }
import ./lines { Line, Lines, NumberedLine }
import ./logbook { Entry, LogLost, log }
import ./pipe { Pipe }
import ./snapshot { Snapshot }
import ./tank { Receipt, Tank }

// Its entries begin with this, as a skid's do with its name.
pub const name = "deliveries"

// How far the deliveries have got, and what has gone wrong with them.
unique type Intake {
  lines: Lines = Lines(),
  has_bad_line: Bool = false,
  problem: io.Error? = none,  // why nothing more can be read
}

const skids_ended = tasks.Notify.new()

type Progress { is_done: Bool = false }

fn Progress.have_ended(self) -> Bool { @is_done }

fn Progress.mark_ended(edit self) {
  @is_done = true
  skids_ended.wake_all()
}

shared port SkidProgress = Progress { have_ended, mark_ended }

pub fn open(path: Path) -> Input {
  // A folder would open, and fail only once the run had begun.
  if io.stat(path)?.kind == :folder { fail io.error(path, :is_folder) }
  input.open(path)
}

// Answers a plain file before the skids run, or a pipe while they do. Returns whether both the
// skids and the deliveries were sound.
pub fn run_with<E>(
  take deliveries: Input,
  run_skids: concurrent fn() -> Bool fails E | LogLost | tasks.CancelReason,
) -> Bool {
  var intake = Intake {}
  are_skids_sound = match edit deliveries {
    :plain_file(snapshot) => {
      intake.answer_file(edit snapshot)
      run_skids()
    }
    :pipe(pipe) => with SkidProgress = Progress {} {
      tasks.all(
        () => intake.answer_pipe(edit pipe),
        () => {
          is_sound = run_skids()
          SkidProgress.mark_ended()
          is_sound
        },
      ).1
    }
  }

  are_skids_sound and not intake.has_bad_line and intake.problem is none
}

fn Intake.answer_file(edit self, edit snapshot: Snapshot) {
  {
    while @lines.next(edit snapshot) is some(next) { @answer(next) }
  } catch io.Error(e) {
    @problem = e
  }

  @log_problem()
}

fn Intake.answer_pipe(edit self, edit pipe: Pipe) {
  // The skids' end interrupts only the wait for a line, so one that has been read gets its answer.
  while not SkidProgress.have_ended() and @problem is none and not tasks.is_canceled() {
    if tasks.cancel_on_wake(skids_ended, () => @await_line(edit pipe)) is some(next) {
      @answer(next)
    }
  }

  if @problem is none {
    @answer_backlog(edit pipe) catch io.Error(e) { @problem = e }
  }

  @log_problem()
}

// Waits for a line from any writer. Returns none if the wait was interrupted or the pipe failed.
fn Intake.await_line(edit self, edit pipe: Pipe) -> NumberedLine? {
  {
    while tasks.yield_now() {
      if @lines.next(edit pipe) is some(next) { return next }
      pipe.reopen()
    }
  } catch e {
    if not tasks.is_canceled() { @problem = e }
  }

  none
}

// What's still in the pipe is read first and answered afterward, so a slow log can't cut it short,
// and a busy writer can't draw it out.
fn Intake.answer_backlog(edit self, edit pipe: Pipe) {
  var backlog = pipe.take_backlog()
  while @lines.next(edit backlog) is some(next) {
    // A writer that's still there may only have got part of the way through its line.
    if not (backlog.may_have_writer and next.line is :unfinished(_)) { @answer(next) }
  }

  @problem = backlog.removal
}

fn Intake.log_problem(self) {
  if @problem is some(problem) { log("{name}: stopped: {problem}") }
}

fn Intake.answer(edit self, next: NumberedLine) {
  if not answer_line(next.number, next.line) { @has_bad_line = true }

  // A backlog of deliveries mustn't hold up the skids.
  _ = tasks.sleep(0s)
}

// Logs the answer to one line, and returns whether it was a valid delivery.
fn answer_line(number: Int, line: Line) -> Bool {
  // A valid delivery is offered once, as it was written, and logged before the permit is released.
  claim semaphore.with_permit.calls.size == 1
  claim Tank.receive.calls.size <= 1
  claim if succeeds {
    result == (Tank.receive called) and logbook.write.calls.size == 1
  }

  claim after Tank.receive(_, _) returned _ { logbook.write called }
  claim before Tank.receive(offered, at) {
    at == number
      and last delivery.parse(given) returned parsed
      and given == line
      and offered == parsed
  }

  // The entry names this line, and describes what the tank did.
  claim before describe(described, receipt) {
    last Tank.receive(offered, _) returned given and described == offered and receipt == given
  }

  claim before logbook.write(entry) {
    if Tank.receive called {
      last describe returned words and entry == "{name} line {number}: {words}"
    }
  }

  label = "{name} line {number}"
  load = delivery.parse(line) catch e {
    log("{label}: refused: bad delivery: {e.reason}")
    return false
  }

  logbook.record(() => Entry { text: "{label}: {describe(load, Tank.receive(load, number))}" })
  true
}

fn describe(load: Delivery, receipt: Receipt) -> Text {
  match receipt {
    :accepted(level) => "accepted {load.docket}: {load.grams} g, making {level} g in the tank"
    :repeated(line) => "refused: {load.docket} was accepted at line {line}"
    :no_room(room) =>
      "refused: {load.docket} brings {load.grams} g, but the tank has room for {room} g"
  }
}
