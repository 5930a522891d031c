// The bytes of every uploaded file, stored once under their hash. The tables are private, and
// nothing here changes or removes a row, so a hash always stands for the same bytes.
import codec
import sha256
import server/store
import ./fingerprint { Fingerprint }
import ./manifest { Manifest, Sha256 }

pub const max_file_bytes = 64 << 20
const chunk_bytes = 256 << 10

data Content { size: Size, fingerprint: Fingerprint }

pub type Contents {
  by_hash: store.Table<Text, Content> = store.Table(),
  chunks: store.Table<(Text, Int), List<u8>, store.OnDisk> = store.Table(),
}

pub Contents is store.Tables

// Bytes with their true hash. Only `Upload.of` makes one.
pub type Upload { pub readonly sha256: Sha256, fingerprint: Fingerprint, bytes: List<u8> }

pub fn Upload.of(bytes: [u8]) -> Upload {
  Upload { sha256: codec.hex(sha256.sha256(bytes)), fingerprint: Fingerprint.of(bytes), bytes }
}

pub fn Contents.new() -> Contents { Contents {} }

pub fn Contents.has(self, hash: Str) -> Bool { @by_hash.has(hash) }

pub fn Contents.has_all(self, manifest: Manifest) -> Bool {
  manifest.files.all((_, file) => @has(file.sha256))
}

// Returns false if these bytes were already stored.
pub fn Contents.add(edit self, upload: Upload) -> Bool {
  claim result == ((old @by_hash).row(upload.sha256) is none)
  claim @by_hash.row(upload.sha256) is not none
  claim if not result { identical(self, old self) }

  if @has(upload.sha256) { return false }

  @by_hash.insert(upload.sha256, Content {
    size: upload.bytes.size,
    fingerprint: upload.fingerprint,
  })

  for index, chunk in upload.bytes.chunks(chunk_bytes) {
    @chunks.insert((upload.sha256, index), copy chunk)
  }

  true
}

pub fn Contents.fingerprint(self, hash: Str) -> Fingerprint {
  @by_hash.get(hash)?.fingerprint else panic("only stored contents are compared")
}

pub fn Contents.bytes(self, hash: Str) -> List<u8> {
  size = @by_hash.get(hash)?.size else panic("only stored contents are read")
  var bytes = List<u8>()
  bytes.reserve(size)
  for row in @chunks.all().under(hash) { bytes.extend(row.value()) }
  if bytes.size != size { panic("a file's chunks add up to its size") }
  bytes
}

// The files that have yet to be uploaded. Of several with the same bytes, only the first is listed.
pub fn Contents.missing_paths(self, manifest: Manifest) -> List<Text> {
  var listed = Set<Text>(), paths = List<Text>()
  for path, file in manifest.files {
    if not @has(file.sha256) and listed.add(file.sha256) { paths.push(path) }
  }

  paths
}

// Whether everything that was stored in `before` is still as it was.
pub fn Contents.keeps_all_of(self, before: Contents) -> Bool {
  @by_hash.all_old_rows(before.by_hash, _ => false)
    and @chunks.all_old_rows(before.chunks, _ => false)
}

pub fn Contents.is_unchanged_since(self, before: Contents) -> Bool {
  @by_hash.all_changes(before.by_hash, (_, _, _) => false)
}
