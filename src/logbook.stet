// The log on standard output, which tasks take turns to write.
import io
import semaphore { Semaphore }
import time

pub data LogLost {}

// There's one permit, and tasks get it in the order that they asked.
pub shared port Turn = Semaphore

pub fn log(entry: Str) { record(() => entry) }

// Does `act` and logs the entry that it returns, all in one turn. A write waits for the log's
// reader, and no other task acts meanwhile, so the entries are in the order of the acts.
pub fn record(act: nonblocking fn() -> Text) {
  semaphore.with_permit(Turn, () => write(act())) catch _ { fail LogLost {} }
}

// A print would end the program without a word if the reader had gone, where this fails.
fn write(entry: Str) { io.write_stdout("{time.format_ms(Clock.now())} {entry}\n") }
