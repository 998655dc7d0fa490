// A named pipe, from the wait for its first writer to its last bytes. Anything else that isn't a
// plain file, such as a terminal, is read in the same way.
//
// `next` gives bytes until the writers have gone, which is the end of a feed. The deliveries then
// call `reopen` to wait for another writer, and `take_backlog` once the feeds have ended.
import io
import system
import tasks
import ./lines { Source }

// A pipe that's waiting for a writer is looked for this often, and given up one look after it's
// missed. A writer can't be seen until it sends something, so that gives one time to begin.
const look_interval = 500ms

// How long to leave a pipe that has ended with nothing in it. One with no name, such as a shell's
// <(…), would do that again at once, for ever.
const idle_pause = 50ms

// What a pipe holds, unless its writer has enlarged it.
const pipe_bytes = 65_536

// Each silent pipe keeps a buffer of this size waiting, and there may be thousands of them.
const chunk_bytes = 4096

pub unique type Pipe {
  path: Path,
  file: io.File,
  opened: io.Stat,
  offset: Size = 0,  // A real pipe ignores this, but a device may not.
  has_writer_begun: Bool = false,
  has_ended: Bool = false,
  read_ahead: List<u8> = [],  // what `reopen` had to read, which comes before anything else
}

pub fn Pipe.new(path: Path, take file: io.File, opened: io.Stat) -> Pipe {
  Pipe { path, file, opened }
}

pub Pipe is Source {
  fn next(edit self) -> List<u8>? {
    if not @read_ahead.is_empty() { return replace(edit @read_ahead, []) }
    if @has_ended { return none }
    bytes = @await_bytes()
    @has_ended = bytes is none
    bytes
  }
}

// Returns at least one byte, or none once the writers have gone.
fn Pipe.await_bytes(edit self) -> List<u8>? {
  claim before Pipe.read(_, bytes) { bytes <= 4096 }

  loop {
    bytes = try if @opened.kind == :pipe and not @has_writer_begun {
      @await_writer()
    } else {
      @read(chunk_bytes)
    }

    if not bytes.is_empty() { return bytes }
    if tasks.is_canceled() { fail @file.error(:canceled) }
  }
}

// Waits a while for the first bytes. Fails if the pipe has been removed or replaced, and has none.
fn Pipe.await_writer(edit self) -> List<u8>? {
  problem = @removal() else return tasks.limit_waits(look_interval, () => @read(chunk_bytes))
  _ = tasks.sleep(look_interval)
  bytes = try @read_now(chunk_bytes)
  if bytes.is_empty() { fail problem }
  bytes
}

// Says why the path no longer leads a writer to this pipe, or returns none if it does.
fn Pipe.removal(self) -> io.Error? {
  found = io.stat(@path) catch e { return e }
  match found {
    none => io.error(@path, :missing)
    some(there) => if there.is_same_file(@opened) { none } else { io.error(@path, :changed) }
  }
}

// Goes on to the next writer, once `next` has returned none.
//
// When a pipe's writers have gone, only a new reader waits for the next. The old one is closed
// after that has opened, since a pipe with no reader would drop what a quick writer had sent
// meanwhile. For the same reason, a pipe that has lost its name is kept until it's found to have
// ended again.
pub fn Pipe.reopen(edit self) {
  @has_ended = false
  if not @has_writer_begun { _ = tasks.sleep(idle_pause) }
  file = io.open(@path) catch e {
    if @is_still_in_use() { return }
    fail e
  }

  opened = file.stat()
  if not opened.is_same_file(@opened) {
    if @is_still_in_use() { return }
    if opened.kind != :pipe { fail file.error(:changed) }
  }

  (@file, @opened, @offset, @has_writer_begun) = (file, opened, 0, false)
}

// Whether there's a writer, or something that one has left. Finding out may take some of that.
fn Pipe.is_still_in_use(edit self) -> Bool {
  @read_ahead += @read_now(chunk_bytes) else return false
  true
}

// All that a pipe held at one moment. It ends there, whatever is sent later.
pub type Backlog {
  bytes: List<u8>,
  pub readonly may_have_writer: Bool,
  pub readonly removal: io.Error?,  // why no other writer could have reached the pipe
}

pub Backlog is Source {
  fn next(edit self) -> List<u8>? {
    if @bytes.is_empty() { none } else { replace(edit @bytes, []) }
  }
}

// A read of a pipe comes up short only if it has emptied the pipe. So the reads grow until one
// does, however large the pipe is. They go on for that much again, to find the writer's end, or a
// terminal's other lines, but no further, since a writer may never pause.
pub fn Pipe.take_backlog(edit self) -> Backlog {
  removal = @removal()
  var bytes = replace(edit @read_ahead, []), room: Size = pipe_bytes, taken = 0
  while taken <= room {
    more = @read_now(room) else return Backlog { bytes, may_have_writer: false, removal }
    if more.is_empty() { break }
    bytes.extend(more)
    taken += more.size
    if more.size == room and @opened.kind == :pipe { (room, taken) = (2 * room, 0) }
  }

  Backlog { bytes, may_have_writer: true, removal }
}

// Returns what's in the pipe now, which may be nothing, or none if its writers have gone too.
//
// A time limit won't do for this, since on a busy machine it can pass before the read is tried.
// Tasks switch only at a wait, so here the read is canceled only once it has found nothing. The
// second sleep allows for a read that gives way to other tasks before it looks.
//
// That rests on `Disk.read_at_yielding` trying the read before it waits. It does so today, but Stet
// doesn't promise it. If that changed, deliveries would go unanswered in test/busy_machine.sh and
// test/removed_pipes.sh. No .tests file would show it, since the simulated disk has no pipes.
fn Pipe.read_now(edit self, max_bytes: Size) -> List<u8>? {
  tasks.cancel_when(() => @read(max_bytes), () => for _ in 0..2 { _ = tasks.sleep(0s) })
}

// Waits for the next bytes, or returns none at the end. An interrupted wait gives no bytes.
//
// Stet calls `Disk.read_at_yielding` experimental, so it may change in a later version. After an
// upgrade, run `stet test --scripts`.
fn Pipe.read(edit self, max_bytes: Size) -> List<u8>? {
  var bytes = List.filled(max_bytes, u8(0))
  count = match Disk.read_at_yielding(@file.handle, @offset, edit bytes) {
    :ok(0) => return none
    :ok(count) => count
    :canceled | :timed_out => 0
    :failed(reason) => fail @file.error(reason)
    :malformed => fail @file.error(:other)
  }

  @offset += count
  if count > 0 { @has_writer_begun = true }
  bytes.truncate(count)
  bytes
}
