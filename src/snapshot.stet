// Reads a plain file as it was when it was opened, or fails, without holding it all in memory.
//
// Each block is read once at the start, for its checksum, and again when it's needed. If the two
// agree, the file had that block at the end of the first pass. So all the blocks that are given out
// were in the file together. Its size and times can't show that, since adding to it changes both.
import io
import xxh
import ./lines { Source }

const block_bytes = 65_536

pub unique type Snapshot {
  file: io.File,
  size: Int,
  checksums: List<u64> = [],
  problem: io.Error? = none,  // why the checksums stop short of the size
  offset: Size = 0,           // where the next block begins
}

// A failure is kept until its block is needed, so that the lines before it are still answered.
pub fn Snapshot.of(take file: io.File, size: Int) -> Snapshot {
  var snapshot = Snapshot { file, size }
  for at in 0..size by block_bytes {
    block = read_block(snapshot.file, at, size) catch e {
      snapshot.problem = e
      break
    }

    snapshot.checksums.push(xxh.xxh64(block))
  }

  snapshot
}

pub Snapshot is Source {
  fn next(edit self) -> List<u8>? {
    if @offset >= @size { return none }
    checksum = @checksums.get(@offset / block_bytes) else {
      fail @problem else panic("only a failure leaves a block with no checksum")
    }

    block = read_block(@file, @offset, @size)
    if xxh.xxh64(block) != checksum { fail @file.error(:changed) }
    @offset += block.size
    block
  }
}

fn read_block(file: io.File, at: Int, size: Int) -> List<u8> {
  var block = List.filled(min(block_bytes, size - at), u8(0))
  if file.read_at(at, edit block) < block.size { fail file.error(:changed) }
  block
}
