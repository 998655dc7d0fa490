// Splits a feed or the deliveries into numbered lines as they arrive. Unlike io's `each_line`, this
// says whether a line ended, and goes on after one that's too long.
import io
import streams

pub trait Source {
  // Returns the next bytes, or none at the end. If this is canceled, nothing is lost.
  next(edit self) -> List<u8>? fails io.Error
}

// This counts the line's ending. A reading or a delivery needs only about 50 bytes.
pub const max_bytes = 4096

pub type Line =
  | whole(List<u8>)       // without its LF or CR LF
  | unfinished(List<u8>)  // The input ended before a newline, so this may be only part of a line.
  | too_long

fn Line.is_blank(self) -> Bool {
  match self {
    :whole(bytes) | :unfinished(bytes) => bytes.trim().is_empty()
    :too_long => false
  }
}

pub data Unusable { reason: Text }

pub fn Line.whole_text(self) -> Str {
  claim if succeeds { self is :whole(_) }

  match self {
    :whole(bytes) => bytes.utf8() else fail Unusable { reason: "the line isn't UTF-8" }
    :unfinished(_) => fail Unusable { reason: "the line has no newline, so it may be cut short" }
    :too_long => fail Unusable { reason: "the line is longer than {max_bytes} bytes" }
  }
}

// Numbers start at 1, and count blank lines too.
pub data NumberedLine { number: Int, line: Line }

// This holds what has been read from a source, and isn't yet a line.
pub unique type Lines { input: streams.Buffer, count: Int = 0, is_in_long_line: Bool = false }

pub fn Lines.new() -> Lines { Lines { input: streams.Buffer.new() } }

// Returns the next line that isn't blank, or none at the end. If this is canceled, nothing is lost.
// It can be called again after that or after the end, also with a source that carries on from the
// last one.
pub fn Lines.next(edit self, edit source: any Source) -> NumberedLine? {
  loop {
    line = try @next_even_if_blank(edit source)
    if not line.is_blank() { return NumberedLine { number: @count, line } }
  }
}

// A line that's too long is returned at once, since it may never end.
pub fn Lines.next_even_if_blank(edit self, edit source: any Source) -> Line? {
  if @is_in_long_line { @skip_line(edit source) }
  @is_in_long_line = false
  if @fill(edit source, 1) == 0 { return none }

  line = @read(edit source)
  @count += 1
  @is_in_long_line = line is :too_long
  line
}

// A line that's too long is left unread.
fn Lines.read(edit self, edit source: any Source) -> Line {
  loop {
    arrived = @input.buffered().first_items(max_bytes)
    if arrived.find('\n') is some(end) {
      line = Line.whole(arrived[..end].strip_suffix("\r") else arrived[..end])
      @input.skip(end + 1)
      return line
    }

    size = arrived.size
    if size == max_bytes { return :too_long }
    if @fill(edit source, size + 1) == size {
      line = Line.unfinished(@input.buffered())
      @input.skip(size)
      return line
    }
  }
}

fn Lines.skip_line(edit self, edit source: any Source) {
  while @fill(edit source, 1) > 0 {
    if @input.buffered().find('\n') is some(end) { return @input.skip(end + 1) }
    @input.skip(@input.size())
  }
}

data SourceEnded {}

// Reads until `count` bytes are held or the source ends, and returns how many are held. The buffer
// isn't told of an end, since it would never read again, and a pipe may have another writer.
fn Lines.fill(edit self, edit source: any Source, count: Int) -> Int {
  @input.fill(count, () => source.next() else fail SourceEnded {}) catch SourceEnded(_) {
    @input.size()
  }
}
