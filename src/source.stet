// Where the bytes of a feed or of the deliveries come from.
import io
import ./snapshot { Snapshot }

// Anything but a plain file, such as a terminal, is read as a pipe is, and has no snapshot.
pub unique type Source { file: io.File, snapshot: Snapshot?, pub readonly position: Size = 0 }

pub fn Source.open(path: Path) -> Source {
  file = io.open(path)
  opened = file.stat()
  snapshot = if opened.kind == :file { Snapshot.of(file, opened.size) } else { none }
  Source { file, snapshot }
}

pub fn Source.is_pipe(self) -> Bool { @snapshot is none }

// Returns the next bytes, or none at the end. If this is canceled, nothing is lost.
pub fn Source.next(edit self) -> List<u8>? {
  match @snapshot {
    some(snapshot) => snapshot.next(@file, edit @position)
    none => @file.next_at(edit @position)
  }
}
