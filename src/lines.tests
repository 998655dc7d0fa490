import system { FakeDisk }
import ./snapshot { Snapshot }

with Fs, Disk, FileInfo, FileControl = FakeDisk.new()

fn lines_of(text: Str) -> List<Line> {
  Fs.files["feed.csv"] = copy text.bytes
  var source = Snapshot.of(io.open("feed.csv"), text.size)
  var lines = Lines(), found = List<Line>()
  while lines.next_even_if_blank(edit source) is some(line) { found.push(line) }
  found
}

// Sizes near the limit, and ones that span the reader's chunks.
const sizes = [0, 1, 50, 4093, 4094, 4095, 4096, 4097, 20_000]
type SizeIndex = Int where 0 <= it <= 8
data DrawnLine { size: SizeIndex, has_cr: Bool }
type DrawnLines = List<DrawnLine> where it.size <= 6

test "each line comes out once, whatever is around it" (drawn: DrawnLines, last: SizeIndex) {
  var text = "", expected = List<Line>()
  for i, line in drawn {
    body = "{i}".repeat(sizes[line.size])
    written = body + if line.has_cr { "\r\n" } else { "\n" }
    text += written
    expected.push(if written.size > 4096 { :too_long } else { :whole(body.bytes) })
  }

  rest = "x".repeat(sizes[last])
  if not rest.is_empty() {
    expected.push(if rest.size >= 4096 { :too_long } else { :unfinished(rest.bytes) })
  }

  expect lines_of(text + rest) == expected
}

test "a line that's too long is never skipped as blank" {
  expect lines_of(" \r\n" + " ".repeat(5000) + "600,96,2,1.5,0.5\n ").map(line => line.is_blank())
    == [true, false, true]
}

// Each none is an end, as when a pipe's writer leaves.
type Chunks { rest: List<Text?> }

Chunks is Source {
  fn next(edit self) -> List<u8>? {
    if @rest.is_empty() { none } else { (try @rest.remove(0)).into_bytes() }
  }
}

test "lines and their numbers go on past blanks, after an end, and from one source to the next" {
  var lines = Lines(), first = Chunks { rest: ["a\n \n", none, "\nb\nc"] }
  expect lines.next(edit first) == NumberedLine { number: 1, line: :whole("a") }
  expect lines.next(edit first) is none
  expect lines.next(edit first) == NumberedLine { number: 4, line: :whole("b") }

  var second = Chunks { rest: ["d\n"] }
  expect lines.next(edit second) == NumberedLine { number: 5, line: :whole("cd") }
}
