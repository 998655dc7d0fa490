// Runs each skid as its own task, and keeps the log.
import io
import semaphore { Semaphore }
import tasks
import ./feed
import ./gas { Batch, Grams, Seconds }
import ./input { Input }
import ./intake
import ./lines { Line }
import ./logbook { Condition, Entry, LogLost, Logbook, Turn, log }
import ./plant { Plant, Skid }
import ./rota { Place, Rota, Rounds }
import ./skid as skids { Outcome }
import ./tank { Contents, Tank }
import ./totals { Tallies, Totals }

// Runs until every feed has ended, and returns whether they and the deliveries were sound. `feeds`
// is in the order of the skids. If the log can't be written, everything stops, since nobody would
// hear of it. A cancel is taken as a signal to stop, and the log is still closed with its totals.
pub fn run(
  plant: Plant,
  level: Grams,
  feeds: [Path],
  take deliveries: Input?,
  has_times: Bool,
) -> Bool {
  with Tank = Contents(level, plant.reserve_grams, plant.capacity_grams),
      Turn = Semaphore(1),
      Logbook = Condition(has_times),
      Totals = Tallies() {
    run_plant(plant, feeds, deliveries)
  }
}

fn run_plant(plant: Plant, feeds: [Path], take deliveries: Input?) -> Bool {
  tasks.uncanceled(forever, () => log_start(plant))
  is_sound = match take deliveries {
    none => run_skids(plant, feeds)
    some(opened) => intake.run_with(opened, () => run_skids(plant, feeds))
  } catch tasks.CancelReason(_) {
    false
  }

  // A signal is noticed only at a wait.
  is_stopping = tasks.sleep(0s) is not :woke
  tasks.uncanceled(forever, () => {
    if is_stopping { log("stopping: on a signal") }
    log_totals(plant.skids)
  })

  is_sound
}

fn run_skids(plant: Plant, feeds: [Path]) -> Bool {
  require feeds.size == plant.skids.size

  soundness = with Rota = Rounds(feeds.size) {
    tasks.map_index(feeds.size, i => {
      run_skid(plant.skids[i], plant.period_seconds, plant.low_grams, feeds[i])
    })
  }

  soundness.all(is_sound => is_sound)
}

fn log_start(plant: Plant) {
  level = Tank.gauge().level
  logbook.record(() => Entry {
    text: "start: {level} g in the tank, with a reserve of {plant.reserve_grams} g",
    warning: low_warning(level, plant.low_grams),
  })
}

fn low_warning(level: Grams, low: Grams?) -> Text? {
  claim (result is not none) == (low is some(mark) and level <= mark)

  mark = try low
  if level <= mark { "warning: the tank is low, at {level} g" } else { none }
}

// Only the grant that makes the tank low has a warning.
fn warning_after(outcome: Outcome, low: Grams?) -> Text? {
  claim (result is not none)
    == (low is some(mark) and outcome is :granted(grams, level) and level <= mark < level + grams)

  mark = try low
  :granted(grams, level) = outcome else return none
  if grams > mark - level { low_warning(level, low) } else { none }
}

fn log_totals(skids: [Skid]) {
  for skid in skids {
    tally = Totals.of(skid.name)
    log("total {skid.name}: {tally.grams} g, grants {tally.grants}, refusals {tally.refusals}")
  }

  books = Tank.books()
  log(
    "total: {books.start} g at the start, {books.delivered} g delivered, {books.granted} g granted"
  )
  log("end: {books.level} g in the tank")
}

// Returns whether the feed was sound. One that breaks stops only its own skid.
fn run_skid(skid: Skid, seconds: Seconds, low: Grams?, feed_path: Path) -> Bool {
  // Each batch is the reading just taken from this feed, and is dosed with this skid's settings.
  claim before io.open(path) { path == feed_path }
  claim before skids.enrich(dosed, batch) {
    dosed == skid
      and batch.seconds == seconds
      and last feed.parse_reading returned reading
      and batch.reading == reading
  }

  var line_number = 0, is_sound = true
  {
    var place: Place? = Place()
    var opened = input.open(feed_path)

    // A pipe may stay silent, so nobody waits for its turn.
    if opened is :pipe(_) { place = none }
    lines.for_each(edit opened, line => {
      line_number += 1
      if line_number == 1 {
        feed.check_header(line)
      } else if not line.is_blank() {
        if not answer(skid, seconds, low, line_number, line) { is_sound = false }

        // A skid with a backlog mustn't empty the tank before the others have had a turn.
        if place is some(held) { held.end_turn() } else { _ = tasks.sleep(0s) }
      }
    })
  } catch e {
    match e {
      LogLost(lost) => fail lost
      tasks.CancelReason(reason) => fail reason
      feed.WrongHeader(problem) => log("{skid.name}: stopped: {problem}")
      // If the read was only canceled, so is this entry.
      io.Error(problem) => log("{skid.name}: stopped: {problem}")
    }

    return false
  }

  if line_number == 0 {
    log("{skid.name}: stopped: its feed was empty")
    return false
  }

  log("{skid.name}: stopped: its feed has ended")
  is_sound
}

// Logs a grant or a refusal for one line of a feed, and returns whether it was a valid reading.
fn answer(skid: Skid, seconds: Seconds, low: Grams?, line_number: Int, line: Line) -> Bool {
  // A valid reading gets one request, whose entry is written in the same turn.
  claim semaphore.with_permit.calls.size == 1
  claim skids.enrich.calls.size <= 1
  claim if succeeds and result { skids.enrich called }
  claim if succeeds { io.write_stdout returned _ }
  claim after skids.enrich(_, _) returned _ { logbook.write called }

  // The entry names this skid and line, and describes the outcome that the request had.
  claim before skids.describe(outcome, batch) {
    last skids.enrich(_, dosed) returned answered and outcome == answered and batch == dosed
  }

  claim before logbook.write(entry) {
    if logbook.write called {
      last skids.enrich returned outcome and warning_after(outcome, low) == some(entry)
    } else if skids.enrich called {
      last skids.describe returned words and entry == "{skid.name} line {line_number}: {words}"
    }
  }

  // A warning that's due is the one entry that follows it.
  claim if succeeds and last skids.enrich returned outcome {
    logbook.write.calls.size == if warning_after(outcome, low) is none { 1 } else { 2 }
  }

  // The line is counted once, for this skid, as what it was.
  claim if succeeds {
    Totals.count_grant.calls.size + Totals.count_refusal.calls.size == 1
  }

  claim after skids.enrich(_, _) returned :granted(_, _) { Totals.count_grant called }
  claim before Totals.count_grant(name, counted) {
    name == skid.name
      and last skids.enrich returned outcome
      and outcome is :granted(grams, _)
      and counted == grams
  }

  claim before Totals.count_refusal(name) {
    name == skid.name
      and every skids.enrich(_, _) returned outcome { outcome is not :granted(_, _) }
  }

  source = "{skid.name} line {line_number}"
  reading = feed.parse_reading(line) catch e {
    logbook.record(() => {
      Totals.count_refusal(skid.name)
      Entry { text: "{source}: refused: bad reading: {e.reason}" }
    })

    return false
  }

  batch = Batch { reading, seconds }
  logbook.record(() => {
    outcome = skids.enrich(skid, batch)
    match outcome {
      :granted(grams, _) => Totals.count_grant(skid.name, grams)
      :unreachable(_) | :tank_too_low(_, _) => Totals.count_refusal(skid.name)
    }

    Entry {
      text: "{source}: {skids.describe(outcome, batch)}",
      warning: warning_after(outcome, low),
    }
  })

  true
}
