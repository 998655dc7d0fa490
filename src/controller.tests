// These tests make trouble for the log, and watch the tank meanwhile.
import io
import sim
import system { FakeDisk, FsError, OpenFile }
import ./logbook { LogLost }
import ./model { ModelPlant, ModelSkid, Sample }

// The tank starts low, and deliveries bring it to 2,000 g. Then three skids all draw propane, until
// it's down to its reserve in their third round.
fn busy_plant() -> ModelPlant {
  samples = [96, 97, 95].map(methane => Sample { flow: 500, methane, nitrogen: 100 - methane })
  skids = ["north", "south", "west"].map(name => {
    ModelSkid { name, floor: 37_500, ceiling: 39_000, max_draw: 900, samples }
  })

  deliveries: List<(Text, Int)> = [("a", 600), ("A", 1), ("b", 5000), ("b", 400)]
  ModelPlant { level: 1000, reserve: 500, period: 40, low: 1500, capacity: 3000, deliveries, skids }
}

// The start, four deliveries, two warnings, the tank's total and the end, and each skid's three
// answers, its stop and its total.
const entry_count = 24

// What the log's reader has been given.
type Pages { entries: List<Text> = [], refused: List<Text> = [], writes: Int = 0 }

// Returns how many writes came before this one.
fn Pages.begin_write(edit self) -> Int { replace(edit @writes, @writes + 1) }

fn Pages.add(edit self, entries: List<Text>) { @entries += entries }

fn Pages.all(self) -> List<Text> { @entries }

fn Pages.refuse(edit self, entries: List<Text>) { @refused += entries }

fn Pages.refusals(self) -> List<Text> { @refused }

shared port Received = Pages { begin_write, add, all, refuse, refusals }

// A reader that takes `delay` over one write, and then refuses it if there's a `failure`. It
// accepts every other write, as a disk does once there's room again.
type TroubledReader { troubled_write: Int, delay: Duration, failure: FsError? = none }

TroubledReader is Stdout {
  forward write, flush

  fn write_unbuffered(self, data: [u8], _more_ms: Int) -> Stdout.write_unbuffered {
    entries = model.entries_in(data.utf8_lossy())
    if Received.begin_write() == @troubled_write {
      _ = tasks.sleep(@delay)

      // The tank has given and taken nothing beyond the entry that's being written.
      expect Tank.gauge().level == model.audit_answers(Received.all() + entries, busy_plant())
      if @failure is some(reason) {
        Received.refuse(entries)
        return :failed(reason)
      }
    }

    Received.add(entries)
    :done
  }
}

with Fs, Disk, FileInfo, FileControl = FakeDisk.new(), Received = Pages {}
with Tank = Contents(1000, 500, 3000), Totals = Tallies()

fn run_busy_plant(reader: TroubledReader) -> Bool {
  skids = busy_plant().skids
  for skid in skids {
    Fs.files["{skid.name}.csv"] = model.feed_of(skid).into_bytes()
  }

  Fs.files["dockets.txt"] = model.dockets_of(busy_plant()).into_bytes()
  settings = plant.parse(model.settings_of(busy_plant()))
  with Stdout = reader, Turn = Semaphore(1), Logbook = Condition(has_times: true) {
    run_plant(settings, ["north.csv", "south.csv", "west.csv"], intake.open("dockets.txt"))
  }
}

test "nothing more is granted while the log's reader is stalled, and the log keeps its order" {
  reader = TroubledReader { troubled_write: each(0..entry_count), delay: 1h }
  expect simulate(only: [], () => run_busy_plant(reader))
  model.audit(Received.all(), busy_plant())
  expect Received.all().size == entry_count
}

test "nothing more is granted or logged once an entry is lost" {
  lost = each(0..entry_count)
  reader = TroubledReader {
    troubled_write: lost,
    delay: each(0s, 1h),
    failure: each(FsError.full, :closed),
  }

  simulate(only: [], () => { expect run_busy_plant(reader) fails LogLost {} })
  expect Received.all().size == lost
  expect Tank.gauge().level
    == model.audit_answers(Received.all() + Received.refusals(), busy_plant())
}

test "a signal during any entry lets nothing more happen, and the totals still agree" {
  interrupted = each(0..entry_count)
  reader = TroubledReader { troubled_write: interrupted, delay: 1h }
  simulate(only: [], () => {
    _ = tasks.cancel_when(() => run_busy_plant(reader), () => { _ = tasks.sleep(30m) })
  })

  // Totals that have begun are only finished.
  log = Received.all()
  if interrupted >= entry_count - 5 { return model.audit(log, busy_plant()) }

  model.audit_stopped(log, busy_plant())
  expect log[interrupted + 1..].first_where(entry => not entry.starts_with("warning"))
    == "stopping: on a signal"
  expect log.last() == "end: {Tank.gauge().level} g in the tank"
}

// A real write often finishes without letting other tasks run, so here none takes any time.
test "skids with a backlog take turns, even if the log never makes them wait" {
  sim.set_max_delay(0ms)
  expect run_busy_plant(TroubledReader { troubled_write: entry_count, delay: 0s })
  turns = Received.all().filter(entry => entry.contains(" line ")).map(entry => entry.cut(' ').0)
  expect turns.join(" ")
    == "deliveries ".repeat(4) + "north south west north south west north south west"
}

type Change = overwrite | append | rename

// A reader of the log that changes a file just as it takes one of the entries.
type Meddler { write: Int, change: Change, path: Path, contents: Text }

fn Meddler.meddle(self) {
  match @change {
    :overwrite => {
      file = io.open_to_write(@path)
      file.resize(0)
      file.add(@contents)
    }
    :append => io.open_to_write(@path).add(@contents)
    :rename => io.save(@path, @contents)
  }
}

Meddler is Stdout {
  forward write, flush

  fn write_unbuffered(self, data: [u8], _more_ms: Int) -> Stdout.write_unbuffered {
    if Received.begin_write() == @write {
      @meddle() catch e { panic("the test's change failed: {e}") }
    }

    Received.add(model.entries_in(data.utf8_lossy()))
    :done
  }
}

// The settings of like skids, each of which needs 431 g for `old_reading` and 358 g for the new.
fn like_skids(names: [Str]) -> Plant {
  skids = names.map(name => ModelSkid {
    name,
    floor: 37_500,
    ceiling: 39_000,
    max_draw: 900,
    samples: [],
  })

  plant.parse(model.settings_of(ModelPlant {
    level: 0,
    reserve: 500,
    period: 60,
    capacity: 100_000_000,
    skids,
  }))
}

const old_reading = "600,96,2,1.5,0.5\n"
const new_reading = "700,97,1,1.5,0.5\n"

// Runs one skid while its feed or its deliveries are changed, and returns whether both were sound.
fn run_meddled(readings: Str, dockets: Str, meddler: Meddler) -> Bool {
  io.save("north.csv", model.header + readings)
  io.save("dockets.txt", dockets)
  with Stdout = meddler {
    run(like_skids(["north"]), 9_000_000, ["north.csv"], intake.open("dockets.txt"), true)
  }
}

test "a feed that's overwritten gets no grant for a reading that nobody wrote" {
  contents = model.header + new_reading.repeat(2000)
  meddler = Meddler { write: 600, change: :overwrite, path: "north.csv", contents }
  _ = run_meddled(old_reading.repeat(2000), "", meddler)
  for entry in Received.all().filter(entry => entry.starts_with("north line")) {
    expect entry.contains(": granted 431 g") or entry.contains(": granted 358 g")
  }
}

test "deliveries that are overwritten don't give one's docket another's grams" {
  numbers = List.filled_by(3000, i => (i + 1).zero_pad(5))
  contents = numbers.map(number => "B-{number},2500\n").join("")
  meddler = Meddler { write: 1000, change: :overwrite, path: "dockets.txt", contents }
  _ = run_meddled("", numbers.map(number => "A-{number},1000\n").join(""), meddler)
  for entry in Received.all().filter(entry => entry.starts_with("deliveries line")) {
    expect entry.contains(if entry.contains("accepted A-") { ": 1000 g" } else { ": 2500 g" })
  }
}

// Lines are padded between their cells, so that a few of them make a file of 60 to 200 KB.
type Padding = Int where 2000 <= it <= 4000
type LineCount = Int where 30 <= it <= 50
type EarlyLine = Int where 0 <= it <= 20
data DrawnFile { padding: Padding, count: LineCount }

fn DrawnFile.readings(self, reading: Str) -> Text {
  reading.replace("00,", "00,{" ".repeat(@padding)}").repeat(@count)
}

fn DrawnFile.dockets(self, letter: Str, grams: Int) -> Text {
  List.filled_by(@count, i => "{letter}-{i},{" ".repeat(@padding)}{grams}\n").join("")
}

test "however a file changes, it's answered as it was, or the log says that it stopped" (
  before: DrawnFile,
  after: DrawnFile,
  lines_first: EarlyLine,
) {
  (name, change) = (each("north", "deliveries"), each(Change.all))

  // The deliveries are opened before the log's first entry, and a feed after it.
  (is_sound, answers) = if name == "north" {
    contents = model.header + after.readings(new_reading)
    meddler = Meddler { write: 1 + lines_first, change, path: "north.csv", contents }
    (
      run_meddled(before.readings(old_reading), "", meddler),
      List.filled_by(before.count, i => "north line {i + 2}: granted 431 g"),
    )
  } else {
    contents = after.dockets("B", 2500)
    meddler = Meddler { write: lines_first, change, path: "dockets.txt", contents }
    (
      run_meddled("", before.dockets("A", 1000), meddler),
      List.filled_by(before.count, i => "deliveries line {i + 1}: accepted A-{i}: 1000 g"),
    )
  }

  entries = Received.all().filter(entry => entry.starts_with("{name} line"))
  expect entries.size <= answers.size
  for i, entry in entries { expect entry.starts_with(answers[i]) }

  has_stopped = Received.all().any(entry => entry.starts_with("{name}: stopped: \""))
  expect is_sound == not has_stopped
  expect if has_stopped { change == :overwrite } else { entries.size == answers.size }
}

// A disk on which each read of some files takes a while. They're known by their inodes.
type SlowDisk { delays: Map<Int, Duration> }

SlowDisk is Disk {
  forward open,
    open_like,
    open_to_change,
    open_above,
    save_target,
    draft,
    draft_in_turn,
    draft_like,
    create_to_replace,
    publish,
    copy_range,
    read_at,
    write_at,
    sync,
    sync_yielding,
    resize,
    reserve,
    truncate_and_reopen,
    size,
    stat_file,
    lock,
    is_locked,
    sync_parent,
    unlink,
    keep_open,
    free_space,
    close,
    real_path

  fn read_at_yielding(self, f: OpenFile, at: Int, edit into: [u8]) -> Disk.read_at_yielding {
    if Disk.stat_file(f) is :ok(stat) and @delays.get(stat.inode) is some(delay) {
      _ = tasks.sleep(delay)
    }

    Disk.read_at_yielding(f, at, edit into)
  }
}

// A feed with no text is missing.
data SlowFeed { name: Text, text: Text?, delay: Duration }

fn run_slow_feeds(feeds: [SlowFeed], level: Grams) {
  var delays = Map<Int, Duration>(), paths = List<Path>()
  for feed in feeds {
    path: Path = "./{feed.name}.csv"
    paths.push(path)
    io.save(path, feed.text else continue)
    if feed.delay > 0s { delays[io.open(path).stat().inode] = feed.delay }
  }

  with Disk = SlowDisk { delays }, Stdout = TroubledReader { troubled_write: -1, delay: 0s } {
    _ = run(like_skids(feeds.map(feed => feed.name[..])), level, paths, none, true)
  }
}

test "like skids share the tank evenly, though one's feed is still on the disk" {
  sim.set_max_delay(0ms)
  text = model.header + old_reading.repeat(20)
  (north_delay, south_delay) = each((10ms, 0ms), (0ms, 10ms))
  run_slow_feeds(
    [
      SlowFeed { name: "north", text, delay: north_delay },
      SlowFeed { name: "south", text, delay: south_delay },
    ],
    9120,
  )

  expect Received.all().filter(entry => entry.starts_with("total ")) == [
    "total north: 4310 g, grants 10, refusals 10",
    "total south: 4310 g, grants 10, refusals 10",
  ]
}

type Opening = header | wrong_header | missing
type FeedLine = reading | bad | blank | longer_than_a_read
type FeedLines = List<FeedLine> where it.size <= 6
type Milliseconds = Int where 0 <= it <= 5000
data DrawnFeed { opening: Opening, lines: FeedLines, delay: Milliseconds }

fn DrawnFeed.text(self) -> Text? {
  body = @lines.map(line => match line {
    :reading => Text(old_reading)
    :bad => "bad\n"
    :blank => "\n"
    :longer_than_a_read => "x".repeat(70_000) + "\n"
  })

  match @opening {
    :header => model.header + body.join("")
    :wrong_header => "wrong\n" + body.join("")
    :missing => none
  }
}

test "no skid has a second turn before another has had its first, on any disk" (
  drawn: [DrawnFeed; 4],
) {
  names = ["north", "south", "east", "west"]
  feeds = [0, 1, 2, 3].map(i => {
    SlowFeed { name: names[i], text: drawn[i].text(), delay: Duration.from_ms(drawn[i].delay) }
  })

  run_slow_feeds(feeds, 5000)
  var answered = Map<Text, Int>(), turns = List<Int>()
  for entry in Received.all().filter(entry => entry.contains(" line ")) {
    if entry.contains(": stopped: ") { continue }
    edit count = answered.get_or_insert(entry.cut(' ').0, 0)
    count += 1
    turns.push(count)
  }

  expect turns == turns.sorted()

  // A feed that has ended or stopped holds up nobody.
  for i, feed in drawn {
    expect (answered.get(names[i]) else 0)
      == if feed.opening == :header { feed.lines.count(line => line != :blank) } else { 0 }
  }
}
