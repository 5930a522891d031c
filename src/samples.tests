// Sample documentation for the tests.
import codec
import json
import sha256
import ./catalog { Catalog, Place, Release }
import ./corrections { Correction, whole_page }
import ./fingerprint { Fingerprint, passages_of }
import ./manifest { Entry, Manifest, Topic }
import ./page_index { PageIndex }

pub data Page { path: Text, text: Text, topics: List<Topic> = [] }

pub fn page(path: Str, text: Str, topics: List<Topic> = []) -> Page { Page { path, text, topics } }

pub fn Page.entry(self) -> Entry {
  Entry { path: @path, sha256: codec.hex(sha256.sha256(@text)), topics: @topics }
}

pub fn manifest_json(pages: [Page]) -> Text {
  json.object().put("files", pages.map(page => page.entry())).finish()
}

// Text that shares no word with any other subject's. It ends in a space, so `+` joins two.
pub fn prose(subject: Str, count: Size = 60) -> Text {
  List.filled_by(count, i => "{subject}{i} ").join("")
}

pub fn index_of(pages: [Page]) -> PageIndex {
  PageIndex.of(pages.map(page => page_index.Page {
    path: page.path,
    sha256: page.entry().sha256,
    topics: page.topics,
    fingerprint: Fingerprint.of(page.text),
  }))
}

pub fn passages_in(pages: [Page], hash: Str) -> List<u32> {
  passages_of(pages.first_where(it => it.entry().sha256 == hash)?.text else panic("known"))
}

// Publishes these releases, in the order given.
pub fn catalog_of(releases: [(Text, List<Page>)]) -> Catalog {
  var catalog = Catalog {}, texts = Map<Text, Text>()
  for (name, pages) in releases {
    for page in pages { texts[page.entry().sha256] = page.text }

    manifest = Frozen.of(Manifest.of(pages.map(page => page.entry())))
    links = catalog.link_to_neighbors(
      name,
      manifest,
      hash => Fingerprint.of(texts[hash]),
      hash => passages_of(texts[hash]),
    )
    catalog.add(Release { name, manifest, published_at: Moment.epoch() }, links)
  }

  catalog
}

// Reads an address such as "1/p" or "1/p#topic".
pub fn parse_address(address: Str) -> (Place, Topic?) {
  (location, topic) = address.cut('#')
  (release, path) = location.cut('/')
  (
    Place { release, path: path else panic("an address has a path") },
    topic.map(name => Topic(name)),
  )
}

// Corrects an address to a path in the release `target`, or to no counterpart.
pub fn correct(edit catalog: Catalog, address: Str, target: Str, path: Text?) {
  (from, topic) = parse_address(address)
  correction = Correction { path, made_by: "mia", made_at: Moment.epoch() }
  catalog.corrections.put((from.release, from.path, topic else whole_page, target), correction)
}

// A page for a generated test. The choices are few, so that pages often have things in common.
pub type Few = Int where 0 <= it <= 5
pub data Sketch { path: Few, subjects: List<Few>, topics: List<Few> }

pub fn pages_of(sketches: [Sketch]) -> List<Page> {
  Map
    .of(sketches, it => (it.path, it))
    .map(
      (path, it) => page(
        "d{path % 2}/p{path / 2}",
        it.subjects.map(subject => prose("s{subject}x", 50)).join(""),
        Set.of(it.topics).keys().map(topic => "t{topic}"),
      )
    )
}
