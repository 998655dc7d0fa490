// Splits a feed into lines as it arrives. Unlike io's `each_line`, this says whether a line ended,
// and goes on after one that's too long.
import io
import streams
import ./source { Source }

// This counts the line's ending. A reading needs only about 50 bytes.
pub const max_bytes = 4096

pub type Line =
  | whole(List<u8>)       // without its LF or CR LF
  | unfinished(List<u8>)  // The input ended before a newline, so this may be only part of a line.
  | too_long

pub fn Line.is_blank(self) -> Bool {
  match self {
    :whole(bytes) | :unfinished(bytes) => bytes.trim().is_empty()
    :too_long => false
  }
}

pub data Unusable { reason: Text }

pub fn Line.whole_text(self) -> Str {
  claim if succeeds { self is :whole(_) }

  match self {
    :whole(bytes) => bytes.utf8() else fail Unusable { reason: "the line isn't UTF-8" }
    :unfinished(_) => fail Unusable { reason: "the line has no newline, so it may be cut short" }
    :too_long => fail Unusable { reason: "the line is longer than {max_bytes} bytes" }
  }
}

pub unique type Lines {
  pub readonly source: Source,
  input: streams.Buffer = streams.Buffer.new(),
  is_in_long_line: Bool = false,
}

pub fn Lines.new(take source: Source) -> Lines { Lines { source } }

// A line that's too long is returned at once, since it may never end. If this is canceled, nothing
// is lost, and it can be called again.
pub fn Lines.next(edit self) -> Line? {
  if @is_in_long_line { @skip_line() }
  @is_in_long_line = false
  if @fill(1) == 0 { return none }

  line = @read()
  @is_in_long_line = line is :too_long
  line
}

// Goes on to a pipe's next writer, once `next` has returned none.
pub fn Lines.reopen(edit self) {
  bytes = @source.reopen()
  @input = streams.Buffer.new()
  @input.push(bytes)
}

// Makes a pipe end at what has been sent so far. Returns whether a writer may still be sending.
pub fn Lines.cut_off(edit self) -> Bool { @source.cut_off(bytes => @input.push(bytes)) }

pub fn for_each<E>(take source: Source, handle: fn(Line) fails E | io.Error) {
  var input = Lines(source)
  while input.next() is some(line) { handle(line) }
}

// A line that's too long is left unread.
fn Lines.read(edit self) -> Line {
  loop {
    arrived = @input.buffered().first_items(max_bytes)
    if arrived.find('\n') is some(end) {
      line = Line.whole(arrived[..end].strip_suffix("\r") else arrived[..end])
      @input.skip(end + 1)
      return line
    }

    size = arrived.size
    if size == max_bytes { return :too_long }
    if @fill(size + 1) == size {
      line = Line.unfinished(@input.buffered())
      @input.skip(size)
      return line
    }
  }
}

fn Lines.skip_line(edit self) {
  while @fill(1) > 0 {
    if @input.buffered().find('\n') is some(end) { return @input.skip(end + 1) }
    @input.skip(@input.size())
  }
}

fn Lines.fill(edit self, count: Int) -> Int { @input.fill(count, () => @source.next()) }
