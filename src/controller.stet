// A whole run: the start, the skids and the deliveries side by side, and the totals.
import semaphore { Semaphore }
import tasks
import ./gas { Grams }
import ./input { Input }
import ./intake
import ./logbook { Condition, Entry, Logbook, LogPermit, log }
import ./low_mark
import ./plant { Plant, Skid }
import ./rota { Rota, Rounds }
import ./skid_task
import ./tank { Contents, Tank }
import ./totals { Tallies, Totals }

// Runs until every feed has ended, and returns whether they and the deliveries were sound. `feeds`
// is in the order of the skids. If the log can't be written, everything stops, since nobody would
// hear of it. A cancel is taken as a signal to stop, and the log is still closed with its totals.
pub fn run(
  plant: Plant,
  level: Grams,
  feeds: [Path],
  take deliveries: Input?,
  has_times: Bool,
) -> Bool {
  with Tank = Contents(level, plant.reserve_grams, plant.capacity_grams),
      LogPermit = Semaphore(1),
      Logbook = Condition(has_times),
      Totals = Tallies() {
    run_plant(plant, feeds, deliveries)
  }
}

fn run_plant(plant: Plant, feeds: [Path], take deliveries: Input?) -> Bool {
  tasks.uncanceled(forever, () => log_start(plant))
  is_sound = match take deliveries {
    none => run_skids(plant, feeds)
    some(opened) => intake.run_with(opened, () => run_skids(plant, feeds))
  } catch tasks.CancelReason(_) {
    false
  }

  // A signal is noticed only at a wait.
  is_stopping = tasks.sleep(0s) is not :woke
  tasks.uncanceled(forever, () => {
    if is_stopping { log("stopping: on a signal") }
    log_totals(plant.skids)
  })

  is_sound
}

fn run_skids(plant: Plant, feeds: [Path]) -> Bool {
  require feeds.size == plant.skids.size

  soundness = with Rota = Rounds(feeds.size) {
    tasks.map_index(feeds.size, i => {
      skid_task.run(plant.skids[i], plant.period_seconds, plant.low_grams, feeds[i])
    })
  }

  soundness.all(is_sound => is_sound)
}

fn log_start(plant: Plant) {
  level = Tank.gauge().level
  logbook.record(() => Entry {
    text: "start: {level} g in the tank, with a reserve of {plant.reserve_grams} g",
    warning: low_mark.warning_at(level, plant.low_grams),
  })
}

fn log_totals(skids: [Skid]) {
  for skid in skids {
    tally = Totals.of(skid.name)
    log("total {skid.name}: {tally.grams} g, grants {tally.grants}, refusals {tally.refusals}")
  }

  books = Tank.books()
  log(
    "total: {books.start} g at the start, {books.delivered} g delivered, {books.granted} g granted"
  )
  log("end: {books.level} g in the tank")
}
