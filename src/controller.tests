// These tests stall, fail or interrupt the log of a busy plant, and watch the tank meanwhile.
import sim
import system { FakeDisk, FsError }
import ./logbook { LogLost }
import ./model { ModelPlant, ModelSkid, Sample }
import ./reader { Pages, Received, SteadyReader }

// The tank starts low, and deliveries bring it to 2,000 g. Then three skids all draw propane, until
// it's down to its reserve in their third round.
fn busy_plant() -> ModelPlant {
  samples = [96, 97, 95].map(methane => Sample { flow: 500, methane, nitrogen: 100 - methane })
  skids = ["north", "south", "west"].map(name => {
    ModelSkid { name, floor: 37_500, ceiling: 39_000, max_draw: 900, samples }
  })

  deliveries: List<(Text, Int)> = [("a", 600), ("A", 1), ("b", 5000), ("b", 400)]
  ModelPlant { level: 1000, reserve: 500, period: 40, low: 1500, capacity: 3000, deliveries, skids }
}

// The start, four deliveries, two warnings, the tank's total and the end, and each skid's three
// answers, its stop and its total.
const entry_count = 24

// A reader that takes `delay` over one write, and then refuses it if there's a `failure`. It
// accepts every other write, as a disk does once there's room again.
type TroubledReader { troubled_write: Int, delay: Duration, failure: FsError? = none }

TroubledReader is Stdout {
  forward write, flush

  fn write_unbuffered(self, data: [u8], _more_ms: Int) -> Stdout.write_unbuffered {
    entries = model.entries_in(data.utf8_lossy())
    if Received.begin_write() == @troubled_write {
      _ = tasks.sleep(@delay)

      // The tank has given and taken nothing beyond the entry that's being written.
      expect Tank.gauge().level == model.audit_answers(Received.all() + entries, busy_plant())
      if @failure is some(reason) {
        Received.refuse(entries)
        return :failed(reason)
      }
    }

    Received.add(entries)
    :done
  }
}

with Fs, Disk, FileInfo, FileControl = FakeDisk.new(), Received = Pages()
with Tank = Contents(1000, 500, 3000), Totals = Tallies()

fn run_busy_plant() -> Bool {
  skids = busy_plant().skids
  for skid in skids {
    Fs.files["{skid.name}.csv"] = model.feed_of(skid).into_bytes()
  }

  Fs.files["dockets.txt"] = model.dockets_of(busy_plant()).into_bytes()
  settings = plant.parse(model.settings_of(busy_plant()))
  with LogPermit = Semaphore(1), Logbook = Condition(has_times: true) {
    run_plant(settings, ["north.csv", "south.csv", "west.csv"], intake.open("dockets.txt"))
  }
}

test "nothing more is granted while the log's reader is stalled, and the log keeps its order" {
  reader = TroubledReader { troubled_write: each(0..entry_count), delay: 1h }
  expect simulate(only: [], () => with Stdout = reader { run_busy_plant() })
  model.audit(Received.all(), busy_plant())
  expect Received.all().size == entry_count
}

test "nothing more is granted or logged once an entry is lost" {
  lost = each(0..entry_count)
  reader = TroubledReader {
    troubled_write: lost,
    delay: each(0s, 1h),
    failure: each(FsError.full, :closed),
  }

  simulate(only: [], () => with Stdout = reader { expect run_busy_plant() fails LogLost {} })
  expect Received.all().size == lost
  expect Tank.gauge().level
    == model.audit_answers(Received.all() + Received.refusals(), busy_plant())
}

test "a signal during any entry lets nothing more happen, and the totals still agree" {
  interrupted = each(0..entry_count)
  reader = TroubledReader { troubled_write: interrupted, delay: 1h }
  simulate(only: [], () => with Stdout = reader {
    _ = tasks.cancel_when(() => run_busy_plant(), () => { _ = tasks.sleep(30m) })
  })

  // Totals that have begun are only finished.
  log = Received.all()
  if interrupted >= entry_count - 5 { return model.audit(log, busy_plant()) }

  model.audit_stopped(log, busy_plant())
  expect log[interrupted + 1..].first_where(entry => not entry.starts_with("warning"))
    == "stopping: on a signal"
  expect log.last() == "end: {Tank.gauge().level} g in the tank"
}

// A real write often finishes without letting other tasks run, so here none takes any time.
test "skids with a backlog take turns, even if the log never makes them wait"
    with Stdout = SteadyReader {} {
  sim.set_max_delay(0ms)
  expect run_busy_plant()
  turns = Received.all().filter(entry => entry.contains(" line ")).map(entry => entry.cut(' ').0)
  expect turns.join(" ")
    == "deliveries ".repeat(4) + "north south west north south west north south west"
}
