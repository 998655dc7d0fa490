// Skids whose feeds are plain files take turns, however long each file takes to read.
import io
import sim
import system { FakeDisk, OpenFile }
import tasks
import ../controller
import ../gas { Grams }
import ../model
import ../reader { Pages, Received, SteadyReader }
import ./setup { lean, like_skids }

with Fs, Disk, FileInfo, FileControl = FakeDisk.new(), Received = Pages()

// A disk on which each read of some files takes a while. They're known by their inodes.
type SlowDisk { delays: Map<Int, Duration> }

SlowDisk is Disk {
  forward open,
    open_like,
    open_to_change,
    open_above,
    save_target,
    draft,
    draft_in_turn,
    draft_like,
    create_to_replace,
    publish,
    copy_range,
    read_at,
    write_at,
    sync,
    sync_yielding,
    resize,
    reserve,
    truncate_and_reopen,
    size,
    stat_file,
    lock,
    is_locked,
    sync_parent,
    unlink,
    keep_open,
    free_space,
    close,
    real_path

  fn read_at_yielding(self, f: OpenFile, at: Int, edit into: [u8]) -> Disk.read_at_yielding {
    if Disk.stat_file(f) is :ok(stat) and @delays.get(stat.inode) is some(delay) {
      _ = tasks.sleep(delay)
    }

    Disk.read_at_yielding(f, at, edit into)
  }
}

// A feed with no text is missing.
data SlowFeed { name: Text, text: Text?, delay: Duration }

fn run_slow_feeds(feeds: [SlowFeed], level: Grams) {
  var delays = Map<Int, Duration>(), paths = List<Path>()
  for feed in feeds {
    path: Path = "./{feed.name}.csv"
    paths.push(path)
    io.save(path, feed.text else continue)
    if feed.delay > 0s { delays[io.open(path).stat().inode] = feed.delay }
  }

  with Disk = SlowDisk { delays }, Stdout = SteadyReader {} {
    _ = controller.run(like_skids(feeds.map(feed => feed.name[..])), level, paths, none, true)
  }
}

test "like skids share the tank evenly, though one's feed is still on the disk" {
  sim.set_max_delay(0ms)
  text = model.header + lean.repeat(20)
  (north_delay, south_delay) = each((10ms, 0ms), (0ms, 10ms))
  run_slow_feeds(
    [
      SlowFeed { name: "north", text, delay: north_delay },
      SlowFeed { name: "south", text, delay: south_delay },
    ],
    9120,
  )

  expect Received.all().filter(entry => entry.starts_with("total ")) == [
    "total north: 4310 g, grants 10, refusals 10",
    "total south: 4310 g, grants 10, refusals 10",
  ]
}

type Opening = header | wrong_header | missing
type FeedLine = reading | bad | blank | longer_than_a_read
type FeedLines = List<FeedLine> where it.size <= 6
type Milliseconds = Int where 0 <= it <= 5000
data DrawnFeed { opening: Opening, lines: FeedLines, delay: Milliseconds }

fn DrawnFeed.text(self) -> Text? {
  body = @lines.map(line => match line {
    :reading => Text(lean)
    :bad => "bad\n"
    :blank => "\n"
    :longer_than_a_read => "x".repeat(70_000) + "\n"
  })

  match @opening {
    :header => model.header + body.join("")
    :wrong_header => "wrong\n" + body.join("")
    :missing => none
  }
}

test "no skid has a second turn before another has had its first, on any disk" (
  drawn: [DrawnFeed; 4],
) {
  names = ["north", "south", "east", "west"]
  feeds = [0, 1, 2, 3].map(i => {
    SlowFeed { name: names[i], text: drawn[i].text(), delay: Duration.from_ms(drawn[i].delay) }
  })

  run_slow_feeds(feeds, 5000)
  var answered = Map<Text, Int>(), turns = List<Int>()
  for entry in Received.all().filter(entry => entry.contains(" line ")) {
    if entry.contains(": stopped: ") { continue }
    edit count = answered.get_or_insert(entry.cut(' ').0, 0)
    count += 1
    turns.push(count)
  }

  expect turns == turns.sorted()

  // A feed that has ended or stopped holds up nobody.
  for i, feed in drawn {
    expect (answered.get(names[i]) else 0)
      == if feed.opening == :header { feed.lines.count(line => line != :blank) } else { 0 }
  }
}
