// enrich PLANT FEED... --tank GRAMS [--deliveries PATH] [--no-times]
import cli
import io
import semaphore { Semaphore }
import sockets
import system
import ./controller
import ./gas { Grams }
import ./input { Input }
import ./intake
import ./lines { Lines }
import ./logbook
import ./pipe { Pipe }
import ./plant { Plant, Skid }
import ./skid { enrich }
import ./skid_task
import ./snapshot { Snapshot }
import ./tank { Contents, Tank }
import ./totals { Tallies, Totals }

// Propane leaves the tank in only one way, so the claims along that way cover every grant.
claim never uses Tank.withdraw except [tank.request]
claim never uses tank.request except [enrich]
claim never uses enrich except [skid_task.answer_line]
claim never uses skid_task.answer_line except [skid_task.run]

// It comes in only by a line of the deliveries.
claim never uses Tank.receive except [intake.answer_line]

claim before intake.open(path) {
  any cli.read<Options>(_, _, _, _, _) returned options {
    options.deliveries is some(file) and path == file.path()
  }
}

// The skids' totals begin once, and change only as a line of a feed is answered.
claim before Tallies.new() { not Tallies.new called }
claim never uses Totals.count_grant except [skid_task.answer_line]
claim never uses Totals.count_refusal except [skid_task.answer_line]

// The tank is made once, with the operator's level, reserve and capacity.
claim before Contents.new(level, reserve, capacity) {
  not Contents.new called
    and any cli.read<Options>(_, _, _, _, _) returned options { level == options.tank }
    and any plant.parse(_) returned settings {
      reserve == settings.reserve_grams and capacity == settings.capacity_grams
    }
}

// Each skid runs with its own settings and feed, and the plant's period and low mark.
claim before skid_task.run(skid, seconds, low, path) {
  any plant.parse(_) returned settings {
    settings.skids.has(skid) and seconds == settings.period_seconds and low == settings.low_grams
  }
    and any cli.read<Options>(_, _, _, _, _) returned options {
      is_feed_called("{skid.name}.csv", options.feeds, path)
    }
}

// A request, a delivery or a write is made only with the log's one permit, and only while no entry
// has been lost. Each `answer_line` claims that it takes the permit once, for the act and its
// entry.
claim before Semaphore.new(permits) { permits == 1 and not Semaphore.new called }

claim before enrich(_, _) inside semaphore.with_permit {
  last logbook.Condition.is_lost returned false
}

claim before Tank.receive(_, _) inside semaphore.with_permit {
  last logbook.Condition.is_lost returned false
}

claim before io.write_stdout(_) inside semaphore.with_permit {
  last logbook.Condition.is_lost returned false
}

// The skids and the deliveries share one record of whether an entry was lost.
claim before logbook.Condition.new(_) { not logbook.Condition.new called }

claim never uses Stdout except [logbook.write, cli.read, cli.report]

// However long a line of a feed or of the deliveries is, the program waits for only a little of it.
// `Pipe.take_backlog` is outside this bound, since it takes all that's in the pipe.
claim before Lines.fill(_, _, bytes) { bytes <= 4096 }
claim before Pipe.next(_) inside Lines.fill { true }
claim before Snapshot.next(_) inside Lines.fill { true }
claim before io.File.read_at(_, _, block) { block.size <= 65_536 }

// Nothing reads in any other way, and only the plant is read whole.
claim never uses files.read except [
  io.read,
  io.stat,
  io.open,
  io.File.stat,
  io.File.read_at,
  Pipe.read,
]

claim before io.read(path, _) {
  any cli.read<Options>(_, _, _, _, _) returned options { path == options.plant.path() }
}

// Shares one tank of propane among a plant's skids, and logs each grant and refusal.
data Options {
  plant: cli.File,        // a JSON file with the reserve, and each skid's band and maximum draw
  feeds: List<cli.File>,  // each skid's readings, in a file or a named pipe called NAME.csv
  tank: Grams,            // the grams of propane that are in the tank now
  deliveries: cli.File?,  // a file or a named pipe with DOCKET,GRAMS on each line
  no_times: Bool,         // leave the time off each entry of the log
}

Options is cli.Cli {
  plant as "PLANT", feeds as "FEED", tank as "--tank GRAMS", deliveries as "--deliveries PATH"
}

data WrongFeeds { reason: Text }

// Whether `path` is one of the feeds, and its file is called `name`.
spec fn is_feed_called(name: Str, feeds: [cli.File], path: Path) -> Bool {
  any feed in feeds {
    feed.path() == path and (feed.text() == name or feed.text().ends_with("/{name}"))
  }
}

// Pairs feeds with skids by name, so that the order of the arguments can't cross two skids' gas.
fn feed_paths(skids: [Skid], feeds: [cli.File]) -> List<Path> {
  claim if succeeds {
    result.size == skids.size
      and every i in 0..skids.size { is_feed_called("{skids[i].name}.csv", feeds, result[i]) }
  }

  var unpaired = Map<Text, Path>()
  for feed in feeds {
    (before, after) = feed.text().cut_last('/')
    name = after else before
    if unpaired.has(name) { fail WrongFeeds { reason: "two feeds are called {name}" } }
    unpaired[name] = feed.path()
  }

  var paths = List<Path>()
  for done, skid in skids {
    invariant every name, path in unpaired { is_feed_called(name, feeds, path) }

    invariant paths.size == done
      and every i in 0..done { is_feed_called("{skids[i].name}.csv", feeds, paths[i]) }

    name = "{skid.name}.csv"
    path = unpaired.swap_remove(name) else fail WrongFeeds { reason: "no feed is called {name}" }
    paths.push(path)
  }

  if unpaired.keys().first() is some(name) {
    fail WrongFeeds { reason: "{name} is no skid's feed" }
  }

  paths
}

data WrongDeliveries { reason: Text }

fn open_deliveries(settings: Plant, file: cli.File?) -> Input? {
  path = try file?.path()
  if settings.capacity_grams is none {
    fail WrongDeliveries { reason: "--deliveries needs the plant to have capacity_grams" }
  }

  if settings.skids.any(skid => skid.name == intake.name) {
    fail WrongDeliveries { reason: "--deliveries can't be used with a skid named {intake.name}" }
  }

  intake.open(path) catch e { fail WrongDeliveries { reason: "{e}" } }
}

fn report(exit_code: u8, message: Str) -> u8 {
  io.report(exit_code, "enrich: {system.unquoted_line(message)}")
}

// After a signal, this is how long the log's reader has to take the last entries. The program has
// to end within 10 s.
const grace = 8s

fn main() -> u8 {
  options = cli.read<Options>("enrich", reject_repeats: true) catch e { return cli.report(e) }
  plant_json = io.read(options.plant.path()) catch e { return report(2, "{e}") }
  settings = plant.parse(plant_json) catch e { return report(2, "{options.plant.text()}: {e}") }
  if settings.capacity_grams is some(capacity) and options.tank > capacity {
    return report(2, "--tank {options.tank} is over the capacity of {capacity} g")
  }

  feeds = feed_paths(settings.skids, options.feeds) catch e { return report(2, e.reason) }
  var deliveries = open_deliveries(settings, options.deliveries) catch e {
    return report(2, e.reason)
  }

  (is_sound, signal) = sockets.until_signal([:int, :term], grace, () => {
    controller.run(settings, options.tank, feeds, deliveries.take(), not options.no_times)
  }) catch _ {
    return report(3, "stopped, because the log can't be written")
  }

  if signal is some(received) {
    Signals.exit_with_signal(received)
    return 0
  }

  inputs = if options.deliveries is none { "readings" } else { "readings or deliveries" }
  if is_sound { 0 } else { report(1, "some {inputs} couldn't be used, as the log says") }
}
