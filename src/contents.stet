// The bytes of every uploaded file, stored once under their hash. The tables are private, and
// nothing here changes or removes a row, so a hash always stands for the same bytes.
import codec
import sha256
import server/store
import ./fingerprint { Fingerprint, max_compared_bytes, passages_of }
import ./manifest { Manifest, Sha256 }

pub const max_file_bytes = 64 << 20
pub const chunk_bytes = 256 << 10

data Content { size: Size, fingerprint: Fingerprint }

pub type Contents {
  by_hash: store.Table<Text, Content> = store.Table(),
  chunks: store.Table<(Text, Int), List<u8>, store.OnDisk> = store.Table(),
}

pub Contents is store.Tables

// Names stored bytes, without holding them.
pub data Stored { sha256: Text, size: Size }

// Bytes with their true hash. Only `Upload.of` makes one.
pub type Upload {
  pub readonly sha256: Sha256,
  fingerprint: Fingerprint,
  pub readonly bytes: List<u8>,
}
  claim @sha256 == codec.hex(sha256.sha256(@bytes))

pub fn Upload.of(bytes: [u8]) -> Upload {
  claim result.bytes == bytes

  Upload { sha256: codec.hex(sha256.sha256(bytes)), fingerprint: Fingerprint.of(bytes), bytes }
}

pub fn Contents.new() -> Contents { Contents {} }

pub fn Contents.has(self, hash: Str) -> Bool { @by_hash.has(hash) }

pub fn Contents.has_all(self, manifest: Manifest) -> Bool {
  manifest.files.all((_, file) => @has(file.sha256))
}

// Whether exactly these bytes are stored under this hash.
spec fn Contents.holds(self, hash: Text, bytes: [u8]) -> Bool {
  @by_hash.row(hash)?.size == bytes.size
    and every index in 0..bytes.size.ceil_div(chunk_bytes) { @holds_chunk(hash, bytes, index) }
}

spec fn Contents.holds_chunk(self, hash: Text, bytes: [u8], index: Int) -> Bool {
  start = index * chunk_bytes
  0 <= start < bytes.size
    and @chunks.row((hash, index)) is some(chunk)
    and chunk == bytes[start..min(start + chunk_bytes, bytes.size)]
}

// Whether every stored hash is the true hash of the bytes that are stored under it.
pub spec fn Contents.is_intact(self) -> Bool {
  every hash: Text {
    @by_hash.row(hash) is none
      or any upload: Upload { upload.sha256 == hash and @holds(hash, upload.bytes) }
  }
}

// Returns false if these bytes were already stored.
pub fn Contents.add(edit self, upload: Upload) -> Bool {
  claim result == ((old @by_hash).row(upload.sha256) is none)
  claim @by_hash.row(upload.sha256) is not none
  claim if not result { identical(self, old self) }
  claim if result { @holds(upload.sha256, upload.bytes) }
  claim if (old self).is_intact() { @is_intact() }

  if @has(upload.sha256) { return false }

  @by_hash.insert(upload.sha256, Content {
    size: upload.bytes.size,
    fingerprint: upload.fingerprint,
  })

  for index in 0..upload.bytes.size.ceil_div(chunk_bytes) {
    invariant every done in 0..index { @holds_chunk(upload.sha256, upload.bytes, done) }
    invariant every hash: Text, at: Int {
      hash == upload.sha256 or @chunks.row((hash, at)) == (old @chunks).row((hash, at))
    }

    chunk = upload.bytes[index * chunk_bytes..].first_items(chunk_bytes)
    @chunks.insert((upload.sha256, index), copy chunk)
  }

  true
}

pub fn Contents.fingerprint(self, hash: Str) -> Fingerprint {
  @by_hash.get(hash)?.fingerprint else panic("only stored contents are compared")
}

pub fn Contents.passages(self, hash: Str) -> List<u32> {
  passages_of(@bytes(hash, 0, min(@size(hash), max_compared_bytes)))
}

pub fn Contents.size(self, hash: Str) -> Size {
  @by_hash.get(hash)?.size else panic("only stored contents are read")
}

// A file's bytes from `first` up to `upto`. Only the chunks that have those are read.
pub fn Contents.bytes(self, hash: Str, first: Int, upto: Int) -> List<u8> {
  require 0 <= first <= upto <= @size(hash)
  claim every upload: Upload {
    if @holds(hash, upload.bytes) { result == upload.bytes[first..upto] }
  }

  var bytes = List<u8>(), at = first
  bytes.reserve(upto - first)
  while at < upto {
    // What's been read so far is the range's start, up to `at`.
    invariant first <= at <= upto

    // It has the same bytes as the upload had there.
    invariant every upload: Upload {
      if @holds(hash, upload.bytes) { bytes == upload.bytes[first..at] }
    }

    index = at / chunk_bytes
    (start, end) = (index * chunk_bytes, min((index + 1) * chunk_bytes, upto))
    chunk = @chunks.get((hash, index)) else panic("a file has all of its chunks")
    bytes.extend(chunk[at - start..end - start])
    at = end
  }

  bytes
}

// The files that have yet to be uploaded. Of several with the same bytes, only the first is listed.
pub fn Contents.missing_paths(self, manifest: Manifest) -> List<Text> {
  var listed = Set<Text>(), paths = List<Text>()
  for path, file in manifest.files {
    if not @has(file.sha256) and listed.add(file.sha256) { paths.push(path) }
  }

  paths
}

// Whether everything that was stored in `before` is still as it was.
pub fn Contents.keeps_all_of(self, before: Contents) -> Bool {
  @by_hash.all_old_rows(before.by_hash, _ => false)
    and @chunks.all_old_rows(before.chunks, _ => false)
}

pub fn Contents.is_unchanged_since(self, before: Contents) -> Bool {
  @by_hash.all_changes(before.by_hash, (_, _, _) => false)
}
