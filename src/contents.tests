test "bytes read back exactly, on either side of a chunk's end" {
  size = each(0, 1, chunk_bytes - 1, chunk_bytes, chunk_bytes + 1, 3 * chunk_bytes)
  bytes = List.filled_by(size, i => u8(i % 251))
  var contents = Contents()
  expect contents.add(Upload.of("other")) and contents.add(Upload.of(bytes))
  hash = Upload.of(bytes).sha256
  expect contents.bytes(hash, 0, contents.size(hash)) == bytes
}

test "any range reads back exactly, wherever it is in its chunks" {
  bytes = List.filled_by(2 * chunk_bytes + 1, i => u8(i % 251))
  var contents = Contents()
  upload = Upload.of(bytes)
  _ = contents.add(upload)
  edges = [0, 1, chunk_bytes - 1, chunk_bytes, chunk_bytes + 1, 2 * chunk_bytes, bytes.size]
  for i, first in edges {
    for upto in edges[i..] {
      expect contents.bytes(upload.sha256, first, upto) == bytes[first..upto]
    }
  }
}

test "the same bytes are stored once" {
  var contents = Contents()
  expect contents.add(Upload.of("a")) and not contents.add(Upload.of("a"))
  expect contents.by_hash.size() == 1 and contents.chunks.size() == 1
}

test "a changed chunk or a removed file is noticed" {
  var before = Contents()
  upload = Upload.of("a")
  _ = before.add(upload)
  var grown = copy before, changed = copy before, shrunk = copy before
  _ = grown.add(Upload.of("b"))
  changed.chunks.put((upload.sha256, 0), ['b'])
  shrunk.by_hash.remove(upload.sha256)
  expect grown.keeps_all_of(before)
  expect not changed.keeps_all_of(before) and not shrunk.keeps_all_of(before)
}
