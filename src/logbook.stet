// The log on standard output, which one task writes at a time.
import io
import semaphore { Semaphore }
import tasks
import time

pub data LogLost {}

// There's one permit, and tasks get it in the order that they asked.
pub shared port LogPermit = Semaphore

pub type Condition { has_times: Bool, has_gap: Bool = false }
  claim every method {
    if old @has_gap { @has_gap }
  }

pub fn Condition.new(has_times: Bool) -> Condition { Condition { has_times } }

fn Condition.shows_times(self) -> Bool { @has_times }

fn Condition.is_lost(self) -> Bool {
  claim result == @has_gap

  @has_gap
}

fn Condition.mark_lost(edit self) {
  claim @has_gap

  @has_gap = true
}

pub shared port Logbook = Condition { shows_times, is_lost, mark_lost }

// Nothing can come between an entry and its warning.
pub data Entry { text: Text, warning: Text? = none }

pub fn log(text: Str) { record(() => Entry { text }) }

// Does `act` and logs the entry that it returns, holding the permit throughout. A write waits for
// the log's reader, and no other task acts meanwhile, so the entries are in the order of the acts.
// Once an entry has been lost, or if the task is canceled before it has the permit, this fails
// without acting.
pub fn record(act: nonblocking fn() -> Entry) {
  semaphore.with_permit(LogPermit, () => {
    if Logbook.is_lost() { fail LogLost {} }
    entry = act()

    // What's been done has to be logged, even after a signal, or the totals wouldn't agree.
    tasks.uncanceled(forever, () => {
      write(entry.text)
      if entry.warning is some(warning) { write(warning) }
    })
  })
}

// A print would end the program without a word if the reader had gone, where this fails.
fn write(entry: Str) {
  claim if succeeds { io.write_stdout returned _ } else { Logbook.mark_lost called }
  claim before io.write_stdout(line) {
    last Logbook.shows_times returned has_time
      and if has_time { line.ends_with(" {entry}\n") } else { line == "{entry}\n".bytes }
  }

  line = if Logbook.shows_times() { "{time.format_ms(Clock.now())} {entry}\n" } else { "{entry}\n" }
  io.write_stdout(line) catch _ {
    Logbook.mark_lost()
    fail LogLost {}
  }
}
