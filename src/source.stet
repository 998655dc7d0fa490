// Where the bytes of a feed or of the deliveries come from.
import io
import system
import tasks
import ./snapshot { Snapshot }

// A pipe that's waiting for a writer is looked for this often, and given up one look after it's
// missed. A writer can't be seen until it sends something, so that gives one time to begin.
const look_interval = 500ms

// How long to leave a pipe that has ended with nothing in it. One with no name, such as a shell's
// <(…), would do that again at once, for ever.
const idle_pause = 50ms

// What a pipe holds, unless its writer has enlarged it.
const pipe_bytes = 65_536

// Each silent pipe keeps a buffer of this size waiting, and there may be thousands of them.
const chunk_bytes = 4096

// Anything but a plain file, such as a terminal, is read as a pipe is, and has no snapshot.
pub unique type Source {
  path: Path,
  file: io.File,
  opened: io.Stat,
  snapshot: Snapshot? = none,
  position: Size = 0,
  is_cut_off: Bool = false,
}

pub fn Source.open(path: Path) -> Source {
  file = io.open(path)
  opened = file.stat()
  snapshot = if opened.kind == :file { Snapshot.of(file, opened.size) } else { none }
  Source { path, file, opened, snapshot }
}

// Whether more may be sent, as down a pipe.
pub fn Source.is_live(self) -> Bool { @snapshot is none and not @is_cut_off }

// Returns the next bytes, or none at the end. If this is canceled, nothing is lost.
pub fn Source.next(edit self) -> List<u8>? {
  claim before Source.read(_, bytes) { bytes <= 4096 }

  if @snapshot is some(snapshot) { return snapshot.next(@file, edit @position) }
  if @is_cut_off { return none }
  loop {
    bytes = try if @opened.kind == :pipe and @position == 0 {
      @await_writer()
    } else {
      @read(chunk_bytes)
    }

    if not bytes.is_empty() { return bytes }
    if tasks.is_canceled() { fail @file.error(:canceled) }
  }
}

// Waits a while for a pipe's first bytes. Fails if it has been removed or replaced, and has none.
fn Source.await_writer(edit self) -> List<u8>? {
  problem = @removal() else return tasks.limit_waits(look_interval, () => @read(chunk_bytes))
  _ = tasks.sleep(look_interval)
  bytes = try @read_now(chunk_bytes)
  if bytes.is_empty() { fail problem }
  bytes
}

// Says why the path no longer leads a writer to this pipe, or returns none if it does.
pub fn Source.removal(self) -> io.Error? {
  found = io.stat(@path) catch e { return e }
  match found {
    none => io.error(@path, :missing)
    some(there) => if there.is_same_file(@opened) { none } else { io.error(@path, :changed) }
  }
}

// Once a pipe's writers have gone, only a new reader waits for the next. The old one is closed
// after that has opened, since a pipe with no reader would drop what a quick writer had sent
// meanwhile.
//
// For the same reason, a pipe that has lost its name is kept until it's found to have ended again.
// This returns any bytes that it read to find that out.
pub fn Source.reopen(edit self) -> List<u8> {
  if @position == 0 { _ = tasks.sleep(idle_pause) }
  file = io.open(@path) catch e { return @read_now(chunk_bytes) else fail e }
  opened = file.stat()
  if not opened.is_same_file(@opened) {
    if @read_now(chunk_bytes) is some(bytes) { return bytes }
    if opened.kind != :pipe { fail file.error(:changed) }
  }

  (@file, @opened, @position) = (file, opened, 0)
  []
}

// Passes `add` all that's in a pipe now, and reads no more after that. Returns whether a writer may
// still be there.
//
// A read of a pipe comes up short only if it has emptied the pipe. So the reads grow until one
// does, however large the pipe is. They go on for that much again, to find the writer's end, or a
// terminal's other lines, but no further, since a writer may never pause.
pub fn Source.cut_off(edit self, add: fn([u8])) -> Bool {
  @is_cut_off = true
  var room: Size = pipe_bytes, taken = 0
  while taken <= room {
    bytes = @read_now(room) else return false
    if bytes.is_empty() { break }
    add(bytes)
    taken += bytes.size
    if bytes.size == room and @opened.kind == :pipe { (room, taken) = (2 * room, 0) }
  }

  true
}

// Returns what's in a pipe now, which may be nothing, or none if its writers have gone too.
//
// A time limit won't do for this, since on a busy machine it can pass before the read is tried.
// Tasks switch only at a wait, so here the read is canceled only once it has found nothing. The
// second sleep allows for a read that gives way to other tasks before it looks.
fn Source.read_now(edit self, max_bytes: Size) -> List<u8>? {
  tasks.cancel_when(() => @read(max_bytes), () => for _ in 0..2 { _ = tasks.sleep(0s) })
}

// Waits for a pipe's next bytes, or returns none at its end. An interrupted wait gives no bytes.
fn Source.read(edit self, max_bytes: Size) -> List<u8>? {
  var bytes = List.filled(max_bytes, u8(0))
  count = match Disk.read_at_yielding(@file.handle, @position, edit bytes) {
    :ok(0) => return none
    :ok(count) => count
    :canceled | :timed_out => 0
    :failed(reason) => fail @file.error(reason)
    :malformed => fail @file.error(:other)
  }

  @position += count
  bytes.truncate(count)
  bytes
}
