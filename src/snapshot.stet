// Reads a plain file as it was when it was opened, or fails, without holding it all in memory.
//
// Each block is read once at the start, for its checksum, and again when it's needed. If the two
// agree, the file had that block at the end of the first pass. So all the blocks that are given out
// were in the file together. Its size and times can't show that, since adding to it changes both.
import io
import xxh

const block_bytes = 65_536

pub type Snapshot {
  size: Int,
  checksums: List<u64> = [],
  problem: io.Error? = none,  // why the checksums stop short of the size
}

// A failure is kept until its block is needed, so that the lines before it are still answered.
pub fn Snapshot.of(file: io.File, size: Int) -> Snapshot {
  var snapshot = Snapshot { size }
  for at in 0..size by block_bytes {
    block = read_block(file, at, size) catch e {
      snapshot.problem = e
      break
    }

    snapshot.checksums.push(xxh.xxh64(block))
  }

  snapshot
}

// Returns the block that begins at `at` and moves `at` past it, or returns none at the end.
pub fn Snapshot.next(self, file: io.File, edit at: Size) -> List<u8>? {
  if at >= @size { return none }
  checksum = @checksums.get(at / block_bytes) else {
    fail @problem else panic("only a failure leaves a block with no checksum")
  }

  block = read_block(file, at, @size)
  if xxh.xxh64(block) != checksum { fail file.error(:changed) }
  at += block.size
  block
}

fn read_block(file: io.File, at: Int, size: Int) -> List<u8> {
  var block = List.filled(min(block_bytes, size - at), u8(0))
  if file.read_at(at, edit block) < block.size { fail file.error(:changed) }
  block
}
