// Splits a feed into lines as it arrives. Unlike io's `each_line`, this says whether a line ended.
import io

pub type Line =
  | whole(List<u8>)       // without its LF or CR LF
  | unfinished(List<u8>)  // The input ended before a newline, so this may be only part of a line.

pub fn Line.is_blank(self) -> Bool {
  match self {
    :whole(bytes) | :unfinished(bytes) => bytes.trim().is_empty()
  }
}

pub fn for_each<E>(take reader: io.Reader, handle: fn(Line) fails E | io.Error) {
  while reader.fill(1) > 0 { handle(read(edit reader)) }
}

fn read(edit reader: io.Reader) -> Line {
  var searched = 0
  while reader.fill(searched + 1) > searched {
    if reader.buffered()[searched..].find('\n') is some(offset) {
      bytes = reader.buffered()[..searched + offset]
      line = Line.whole(bytes.strip_suffix("\r") else bytes)
      reader.skip(searched + offset + 1)
      return line
    }

    searched = reader.buffered().size
  }

  line = Line.unfinished(reader.buffered())
  reader.skip(searched)
  line
}
