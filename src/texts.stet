// The text of the files that linking compares, read beforehand. Linking can take a minute, and the
// store ends a read of its disk after 10 seconds if it's compacting, as it often is after an
// upload.
import ./contents { Contents }
import ./fingerprint { max_compared_bytes }
import ./state { State }

// One read takes this many files and bytes at most, which is well under a second's work.
const batch_files = 2_000
const batch_bytes = 32 << 20

// Each file's passages, by its hash.
pub type Texts { by_hash: Map<Text, Frozen<List<u32>>> }

// The hashes of the text files that linking this draft or release compares, in batches for
// `Texts.gather`.
pub fn batches_for(state: State, name: Str) -> List<List<Text>> {
  own = state.manifest_of(name) else return []
  neighbors = state.catalog.neighbors(name).names().map(it => state.catalog.published(it).manifest)
  if neighbors.is_empty() or not state.contents.has_all(own) { return [] }

  var hashes = Set<Text>()
  for manifest in neighbors + [own] {
    for _, file in manifest.files { hashes.add(file.sha256) }
  }

  var batches: List<List<Text>> = [[]], bytes = 0
  for hash in hashes {
    if state.contents.fingerprint(hash).passages.is_empty() { continue }

    size = min(state.contents.size(hash), max_compared_bytes)
    if bytes + size > batch_bytes or batches.last()?.size == batch_files {
      batches.push([])
      bytes = 0
    }

    batches[batches.size - 1].push(hash)
    bytes += size
  }

  batches
}

// `read_batch` calls `Texts.of` in a read of its own, as a request or the server's start makes one.
pub fn Texts.gather<E>(batches: [List<Text>], read_batch: fn([Text]) -> Texts fails E) -> Texts {
  var by_hash = Map<Text, Frozen<List<u32>>>()
  for batch in batches {
    for hash, passages in read_batch(batch).by_hash { by_hash[hash] = passages }
  }

  Texts { by_hash }
}

pub fn Texts.of(contents: Contents, batch: [Text]) -> Texts {
  Texts { by_hash: Map.of(batch, hash => (hash, Frozen.of(contents.passages(hash)))) }
}

// A file may not have been read, if its draft or a neighbor has changed since.
pub fn Texts.passages(self, contents: Contents, hash: Str) -> List<u32> {
  @by_hash.get(hash)?.value else contents.passages(hash)
}
