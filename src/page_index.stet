// One release's pages, indexed by everything that can link a page to another release's.
import ./fingerprint { Fingerprint }
import ./manifest { Topic }

pub data Page { path: Text, sha256: Text, topics: List<Topic>, fingerprint: Fingerprint }

// The index leaves out what's common, such as a sidebar's text, since that tells no pages apart.
// That also bounds the candidates for each page, so linking takes about linear time.
pub const max_sharers = 20

fn is_common(sharers: Int, page_count: Int) -> Bool {
  sharers > max_sharers or (sharers >= 3 and sharers * 2 > page_count)
}

// A page's position in `pages` is its id in the other fields.
pub type PageIndex {
  pub readonly pages: List<Page>,
  pub readonly uncommon_passages: List<List<u32>>,  // each page's, in ascending order
  ids: Map<Text, Int>,
  by_bytes: Map<Text, List<Int>>,
  by_topic: Map<Text, List<Int>>,
  by_name: Map<Text, List<Int>>,

  // A passage's hash in the high half and a page's id in the low half, sorted. A large release has
  // millions, which would take ten times the memory as a List for each passage.
  postings: List<u64>,
  first_postings: Map<u32, Int>,  // where each passage's postings begin
}

pub fn PageIndex.of(take pages: List<Page>) -> PageIndex {
  var ids = Map<Text, Int>(), by_name = Map<Text, List<Int>>()
  var by_bytes = Map<Text, List<Int>>(), by_topic = Map<Text, List<Int>>()
  for id, page in pages {
    ids[page.path] = id
    by_name.get_or_insert(file_name(page.path), []).push(id)
    by_bytes.get_or_insert(page.sha256, []).push(id)
    for topic in page.topics { by_topic.get_or_insert(topic, []).push(id) }
  }

  with_topics = pages.count(page => not page.topics.is_empty())
  by_topic.retain((_, sharers) => not is_common(sharers.size, with_topics))

  postings = uncommon_postings(pages)
  var uncommon_passages = List.filled(pages.size, List<u32>())
  var first_postings = Map<u32, Int>()
  for at, posting in postings {
    uncommon_passages[id_in(posting)].push(passage_in(posting))
    _ = first_postings.get_or_insert(passage_in(posting), at)
  }

  PageIndex { pages, uncommon_passages, ids, by_bytes, by_topic, by_name, postings, first_postings }
}

fn uncommon_postings(pages: [Page]) -> List<u64> {
  var all = List<u64>(), uncommon = List<u64>()
  for id, page in pages {
    for passage in page.fingerprint.passages { all.push((u64(passage) << 32) | u64(id)) }
  }

  all.sort()
  with_text = pages.count(page => not page.fingerprint.passages.is_empty())
  for sharers in all.chunks_by(posting => passage_in(posting)) {
    if not is_common(sharers.size, with_text) { uncommon.extend(sharers) }
  }

  uncommon
}

fn passage_in(posting: u64) -> u32 { u32(posting >> 32) }
fn id_in(posting: u64) -> Int { Int(posting & 0xffff_ffff) }

pub fn file_name(path: Str) -> Str { path.cut_last('/').1 else path }

pub fn PageIndex.id_at(self, path: Str) -> Int? { @ids.get(path) }
pub fn PageIndex.copies_of(self, sha256: Str) -> Int { @by_bytes.get(sha256)?.size else 0 }
pub fn PageIndex.with_topic(self, topic: Str) -> List<Int> { @by_topic.get(topic) else [] }

pub fn PageIndex.with_bytes(self, sha256: Str) -> List<Int> {
  if @by_bytes.get(sha256) is some(ids) and ids.size <= max_sharers { ids } else { [] }
}

// The pages that have text. Of several with the same bytes, only the first is listed.
pub fn PageIndex.texts(self) -> List<Int> {
  @by_bytes.map((_, ids) => ids[0]).filter(id => not @pages[id].fingerprint.passages.is_empty())
}

// The page with this file name in any folder, if there's just one.
pub fn PageIndex.only_named(self, name: Str) -> Int? {
  [id] = try @by_name.get(name) else return none
  id
}

pub fn PageIndex.has_passage(self, id: Int, passage: u32) -> Bool {
  passages = @uncommon_passages[id]
  passages.get(passages.partition_point(it => it < passage)) == passage
}

pub fn PageIndex.with_passage(self, passage: u32) -> List<Int> {
  first = @first_postings.get(passage) else return []
  rest = @postings[first..]
  count = rest.find_where(posting => passage_in(posting) != passage) else rest.size
  rest[..count].map(posting => id_in(posting))
}
