// The log's reader, for tests that call the controller directly and watch its entries.
import ./model

// What the log's reader has been given.
pub type Pages { entries: List<Text> = [], refused: List<Text> = [], writes: Int = 0 }

pub fn Pages.new() -> Pages { Pages {} }

// Returns how many writes came before this one.
fn Pages.begin_write(edit self) -> Int { replace(edit @writes, @writes + 1) }

fn Pages.add(edit self, entries: List<Text>) { @entries += entries }

fn Pages.all(self) -> List<Text> { @entries }

fn Pages.refuse(edit self, entries: List<Text>) { @refused += entries }

fn Pages.refusals(self) -> List<Text> { @refused }

pub shared port Received = Pages { begin_write, add, all, refuse, refusals }

// A reader that takes every write at once.
pub data SteadyReader {}

pub SteadyReader is Stdout {
  forward write, flush

  fn write_unbuffered(self, data: [u8], _more_ms: Int) -> Stdout.write_unbuffered {
    Received.add(model.entries_in(data.utf8_lossy()))
    :done
  }
}
