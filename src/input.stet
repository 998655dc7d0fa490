// A feed or the deliveries, as it turned out to be when it was opened.
import io
import ./pipe { Pipe }
import ./snapshot { Snapshot }

pub type Input = plain_file(Snapshot) | pipe(Pipe)

pub fn open(path: Path) -> Input {
  file = io.open(path)
  opened = file.stat()
  if opened.kind == :file {
    :plain_file(Snapshot.of(file, opened.size))
  } else {
    :pipe(Pipe(path, file, opened))
  }
}
