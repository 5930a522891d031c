// Finds where each page's own text, which no other page of its release has, stands in a neighboring
// release. A fingerprint can miss all of that text if either file is long, so this goes through
// the whole files.
import bitset { BitSet }
import ./page_index { max_sharers, Page, PageIndex }

const max_sought = 64  // of one page's words

// Less of a page's own text may be a mere quotation. Some of any paragraph's passages are in other
// pages too, so this is well below the 50 words that README.md promises.
pub const min_own_words = 20

// A file of the other release, as the first page with its bytes, and how much of the text it has.
pub data Holder { id: Int, percent: Int }

// `holders` are those that have the most of it.
pub data OwnText { words: Int = 0, holders: List<Holder> = [] }

pub fn OwnText.percent_in(self, to: PageIndex, id: Int) -> Int {
  @holders.first_where(it => to.pages[it.id].sha256 == to.pages[id].sha256)?.percent else 0
}

// By the pages' ids. It's empty for a page that can be followed by its bytes. `passages_of` is
// given a file's hash.
pub fn find_own_texts(
  from: PageIndex,
  to: PageIndex,
  passages_of: fn(Str) -> List<u32>,
) -> List<OwnText> {
  var texts = List.filled(from.pages.size, OwnText {})
  sought = from.texts().filter(id => {
    Page { path, sha256, .. } = from.pages[id]
    from.copies_of(sha256) == 1 and match to.id_at(path) {
      some(same) => to.pages[same].sha256 != sha256
      none => to.with_bytes(sha256).is_empty()
    }
  })

  // A file that another page already was has none of a page's own text.
  hashes = Set.of(sought.map(id => from.pages[id].sha256))
  targets = to.texts().filter(id => {
    hash = to.pages[id].sha256
    from.copies_of(hash) == 0 or hashes.has(hash)
  })

  if sought.is_empty() or targets.is_empty() { return texts }

  shared = SharedPassages.of(from, passages_of)
  var owners = Map<u32, Int>(), sample_sizes = Map<Int, Int>()
  for id in sought {
    own = shared.own_words(passages_of(from.pages[id].sha256))
    texts[id].words = own.size
    sample = evenly_spaced(own)
    sample_sizes[id] = sample.size
    for passage in sample { owners[passage] = id }
  }

  for id in targets {
    found = Set.of(passages_of(to.pages[id].sha256).filter(passage => owners.has(passage)))
    var counts = Map<Int, Int>()
    for passage in found { counts.increment(owners[passage]) }
    for owner, count in counts {
      texts[owner].add(Holder { id, percent: count * 100 / sample_sizes[owner] })
    }
  }

  texts
}

fn OwnText.add(edit self, holder: Holder) {
  @holders.insert(@holders.partition_point(it => it.percent >= holder.percent), holder)
  @holders.truncate(max_sharers)
}

fn evenly_spaced(passages: [u32]) -> Set<u32> {
  count = min(passages.size, max_sought)
  Set.of(List.filled_by(count, i => passages[i * passages.size / count]))
}

// The passages that several pages of a release have. Each has a bit, which it may share with
// others, so a few that only one page has are in here too.
type SharedPassages { bits: BitSet, mask: u32 }

const bits_per_passage = 64
const min_bits = 1 << 20
const max_bits = 1 << 31

fn SharedPassages.of(index: PageIndex, passages_of: fn(Str) -> List<u32>) -> SharedPassages {
  texts = index.texts()
  wanted = bits_per_passage * texts.sum(id => index.pages[id].fingerprint.estimated_passages())
  var size = min_bits
  while size < min(wanted, max_bits) { size *= 2 }

  mask = u32(size - 1)
  var seen = BitSet.of_words(List.filled(size / 64, u64(0)))
  var bits = BitSet.of_words(List.filled(size / 64, u64(0)))
  for id in texts {
    hash = index.pages[id].sha256
    (passages, has_twin) = (passages_of(hash), index.copies_of(hash) > 1)
    for passage in passages {
      if has_twin or seen.has(passage & mask) { bits.add(passage & mask) }
    }

    for passage in passages { seen.add(passage & mask) }
  }

  SharedPassages { bits, mask }
}

// A word is a page's own if none of the three passages that it's in is shared, so the seam between
// two shared sections has none. This returns the passage around each. A page that's written in
// stock phrases has few such words, and then any passage that's not shared stands for one.
fn SharedPassages.own_words(self, passages: [u32]) -> List<u32> {
  is_shared = passages.map(passage => @bits.has(passage & @mask))
  var own = List<u32>()
  for at, passage in passages {
    if not is_shared[max(at - 1, 0)..min(at + 2, passages.size)].has(true) { own.push(passage) }
  }

  if own.size >= min_own_words { own } else { passages.filter(it => not @bits.has(it & @mask)) }
}
