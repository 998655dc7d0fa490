import system { FakeDisk }

with Fs, Disk, FileInfo, FileControl = FakeDisk.new()

fn saved(size: Int) -> io.File {
  Fs.files["feed.csv"] = List.filled_by(size, i => u8(i % 251))
  io.open("feed.csv")
}

test "a file comes out whole, wherever it ends in a block" {
  size = each(0, 1, 65_535, 65_536, 65_537, 131_072)
  var snapshot = Snapshot.of(saved(size), size), found = List<u8>()
  while snapshot.next() is some(block) { found.extend(block) }
  expect found == io.read("feed.csv")
}

test "a change to one byte is noticed, though the file keeps its size" {
  var snapshot = Snapshot.of(saved(70_000), 70_000)
  io.open_to_write("feed.csv").write_at(each(65_536, 69_999), [255])
  expect snapshot.next()?.size == 65_536
  expect snapshot.next() fails io.Error { reason: :changed, .. }
}

test "a file that's cut during the first pass is read as far as the cut's block" {
  var snapshot = Snapshot.of(saved(70_000), 200_000)
  expect snapshot.next()?.size == 65_536
  expect snapshot.next() fails io.Error { reason: :changed, .. }
}
