// The published releases, in order, with the links between neighbors and the corrections to those.
import error
import json { Json }
import server/store
import ./corrections { Correction, Corrections, whole_page }
import ./fingerprint { Fingerprint }
import ./linking { Evidence, Link, Links }
import ./manifest { File, Manifest }
import ./page_index { Page, PageIndex }
import ./version { comes_before, every_version, is_between, is_final, precedes, Series, sort_key }

// One file of one release.
pub data Place is Json { release: Text, path: Text }

pub data Release { name: Text, manifest: Frozen<Manifest>, published_at: Moment }
pub data ReleaseIndexes { order: store.Index<Text> }

pub ReleaseIndexes is store.Indexes<Text, Release> {
  fn add_keys(edit self, name: Text, _release: Release) { @order.add_unique(sort_key(name)) }
}

pub type Catalog {
  pub releases: store.Table<Text, Release, store.InMemory, ReleaseIndexes> = store.Table(),

  // By (from, to), with a row for each direction between each two neighbors.
  pub links: store.Table<(Text, Text), Frozen<Links>> = store.Table(),
  pub corrections: Corrections = store.Table(),
}

pub Catalog is store.Tables

// Oldest first.
pub fn Catalog.in_order(self) -> List<Release> { @releases.all_by(it => it.order).values() }

pub fn Catalog.latest(self) -> Release? { @newest_of(every_version) }

// This leaves out prereleases, unless the series has nothing else.
pub fn Catalog.newest_of(self, series: Series) -> Release? {
  // It's never a draft, or a release of another series.
  claim if result is some(newest) {
    identical(@releases.row(newest.name), result) and series.covers(newest.name)
  }

  // No reader is left on an older release, or on a prerelease if there's a final one.
  claim every name: Text {
    if @releases.row(name) is not none and series.covers(name) {
      result is some(newest) and version.is_at_least_as_good(newest.name, name)
    }
  }

  names = @names_between(series.low, series.high)
  @published(try (names.last_where(name => is_final(name)) else names.last()))
}

pub fn Catalog.release(self, name: Str) -> Release {
  @releases.get(name) else fail no_release(name)
}

pub fn Release.file(self, path: Str) -> File { @manifest.files.get(path) else fail no_file() }

// This path in the nearest earlier release that has it, or else in the nearest later one.
pub fn Catalog.nearest_place_of(self, path: Str, name: Str) -> Place? {
  holders = @in_order().filter(release => release.manifest.has(path))
  nearest = try (holders.last_where(it => is_earlier(it.name, name)) else holders.first())
  Place { release: nearest.name, path }
}

// The name is for a browser's page.
pub fn no_release(name: Str) -> error.Error {
  error.with_subject(error.new(404, "there's no such release", code: "no_release"), name)
}

pub fn no_file() -> error.Error { error.new(404, "there's no such file", code: "no_file") }

pub fn is_earlier(name: Str, other: Str) -> Bool {
  claim result == precedes(name, other)

  sort_key(name) < sort_key(other)
}

// A release that's known to be published.
pub fn Catalog.published(self, name: Str) -> Release {
  claim result.name == name and identical(@releases.row(name), some(result))

  release = @releases.get(name) else panic("a trail only visits published releases")
  if release.name != name { panic("a release is stored under its name") }
  release
}

// The releases that are passed on the way from one to another, without those two.
pub fn Catalog.between(self, from: Str, to: Str) -> List<Release> {
  claim every release in result { is_between(from, release.name, to) }
  claim every release in result { identical(@releases.row(release.name), some(release)) }
  claim every i in 1..result.size {
    if precedes(from, to) {
      not precedes(result[i].name, result[i - 1].name)
    } else {
      not precedes(result[i - 1].name, result[i].name)
    }
  }

  claim every name: Text {
    if @releases.row(name) is not none and is_between(from, name, to) {
      result.any(release => release.name == name)
    }
  }

  (from_key, to_key) = (sort_key(from), sort_key(to))
  names = if from_key < to_key {
    @names_between(from_key, to_key)
  } else {
    @names_between(to_key, from_key).reversed()
  }

  names.map(name => @published(name))
}

fn Catalog.names_between(self, low: Str, high: Str) -> List<Text> {
  claim every name in result { low < version.key_of(name) < high }
  claim every name: Text {
    if @releases.row(name) is not none and low < version.key_of(name) < high { result.has(name) }
  }

  claim every i in 1..result.size { not precedes(result[i], result[i - 1]) }

  @releases.all_by(it => it.order).after(low).before(high).keys()
}

// Whether a release's sort key is between these two, whichever is the lower.
pub fn Catalog.has_any_between(self, key: Str, other: Str) -> Bool {
  claim every name: Text {
    here = version.key_of(name)
    if @releases.row(name) is not none and (key < here < other or other < here < key) { result }
  }

  (low, high) = if key < other { (key, other) } else { (other, key) }
  not @releases.all_by(it => it.order).after(low).before(high).limit(1).keys().is_empty()
}

// Fails if the name is invalid, or if that version is published under any spelling.
pub fn Catalog.check_unpublished(self, name: Str) {
  if @releases.find(it => it.order, version.parse_or_fail(name).sort_key) is not none {
    fail error.conflict("that version is already published", code: "published")
  }
}

// The releases just before and just after this name, whether or not it's published.
pub data Neighbors { earlier: Text?, later: Text? }

pub fn Catalog.neighbors(self, name: Str) -> Neighbors {
  key = sort_key(name)
  Neighbors {
    earlier: @releases.all_by(it => it.order).before(key).reversed().limit(1).keys().first(),
    later: @releases.all_by(it => it.order).after(key).limit(1).keys().first(),
  }
}

pub fn Neighbors.names(self) -> List<Text> { [@earlier, @later].filter_map(name => name) }

// The links that a new release needs, which are only right while it has these neighbors.
pub data NewLinks { neighbors: Neighbors, rows: Map<(Text, Text), Frozen<Links>> }

// This is the slow part of publishing, so it's done before the change. The functions are given a
// file's hash.
pub fn Catalog.link_to_neighbors(
  self,
  name: Str,
  manifest: Manifest,
  fingerprint_of: fn(Str) -> Fingerprint,
  passages_of: fn(Str) -> List<u32>,
) -> NewLinks {
  (neighbors, ours) = (@neighbors(name), index_pages(manifest, fingerprint_of))
  var rows = Map<(Text, Text), Frozen<Links>>()
  for neighbor in neighbors.names() {
    theirs = index_pages(@release(neighbor).manifest, fingerprint_of)
    rows[(neighbor, name)] = Frozen.of(linking.infer_links(theirs, ours, passages_of))
    rows[(name, neighbor)] = Frozen.of(linking.infer_links(ours, theirs, passages_of))
  }

  NewLinks { neighbors, rows }
}

fn index_pages(manifest: Manifest, fingerprint_of: fn(Str) -> Fingerprint) -> PageIndex {
  PageIndex.of(manifest.files.map((path, file) => {
    Page {
      path,
      sha256: file.sha256,
      topics: file.topics,
      fingerprint: fingerprint_of(file.sha256),
    }
  }))
}

pub fn Catalog.add(edit self, release: Release, new: NewLinks) {
  @check_unpublished(release.name)
  if @neighbors(release.name) != new.neighbors {
    fail error.conflict(
      "a neighboring release was just published, so try again",
      code: "new_neighbor",
    )
  }

  if new.neighbors is Neighbors { earlier: some(earlier), later: some(later) } {
    @links.remove((earlier, later))
    @links.remove((later, earlier))
  }

  for pair, links in new.rows { @links.insert(pair, links) }
  @releases.insert(release.name, release)
}

// `new` has to be for a release that's published.
pub fn Catalog.renew_links(edit self, new: NewLinks) {
  for pair, links in new.rows {
    if @links_between(pair.0, pair.1).is_outdated() { @links.put(pair, links) }
  }
}

// Whether the links around this release are as `add` should leave them.
pub fn Catalog.is_linked(self, name: Str) -> Bool {
  names = @neighbors(name).names() + [Text(name)]
  names.all(from => names.all(to => @has_right_links(from, to)))
}

pub fn Catalog.has_right_links(self, from: Str, to: Str) -> Bool {
  are_neighbors = @releases.has(from) and @neighbors(from).names().has(to)
  links = @links.get((from, to)) else return not are_neighbors
  are_neighbors
    and @releases.get(to) is some(target)
    and links.by_path.all((_, link) => target.manifest.has(link.path))
}

pub fn Catalog.links_between(self, from: Str, to: Str) -> Frozen<Links> {
  @links.get((from, to)) else panic("neighboring releases are linked")
}

// Where a page of `from` went in its neighbor `to`, or none if it seems to be gone.
pub fn Catalog.inferred_link(self, from: Str, path: Str, to: Release) -> Link? {
  if @links_between(from, to.name).by_path.get(path) is some(link) { return link }
  if not to.manifest.has(path) { return none }
  Link { path, is_doubtful: false, evidence: Evidence { same_path: true } }
}

// Whether the release before this page's has the same bytes at its path, as a patch mostly does.
pub fn Catalog.is_unchanged(self, place: Place) -> Bool {
  earlier = @neighbors(place.release).earlier else return false
  @published(earlier).manifest.files.get(place.path)?.sha256
    == @published(place.release).manifest.files.get(place.path)?.sha256
}

// Whether a correction joins this release to another of the series, in either direction.
pub fn Catalog.is_corrected_within(self, name: Str, series: Series) -> Bool {
  for row in @corrections.all_with_key(it => it.release, name) {
    if series.has(row.key().0) and series.has(row.key().3) { return true }
  }

  false
}

// The correction that a maintainer made at this very place.
pub fn Catalog.correction(self, from: Place, topic: Str, to: Str) -> Correction? {
  @corrections.get((from.release, from.path, topic, to))
}

// Each release or draft whose page at this path is at one end of a correction, with the farthest
// other end in that direction.
pub fn Catalog.spans(self, path: Str, is_forward: Bool) -> Map<Text, Text> {
  claim every from: Text, topic: Text, to: Text {
    if @corrections.row((from, path, topic, to)) is not none {
      spans_to(result, from, to, is_forward)
    }
  }

  made = @corrections.all_by(it => it.source).under(path).keys()
  received = @corrections.all_by(it => it.target).under(path).keys()
  ends = made.map(key => (key.0, key.3)) + received.map(key => (key.3, key.0))
  prove every at, key in made { ends[at] == (key.0, key.3) }
  var spans = Map<Text, Text>()
  for at, pair in ends {
    invariant every done in ends[..at] { spans_to(spans, done.0, done.1, is_forward) }

    (from, to) = pair
    if comes_before(sort_key(spans.get(from) else from), sort_key(to), is_forward) {
      spans[from] = to
    }
  }

  spans
}

pub spec fn spans_to(spans: Map<Text, Text>, from: Text, to: Text, is_forward: Bool) -> Bool {
  last = spans.get(from) else from
  if is_forward { not precedes(last, to) } else { not precedes(to, last) }
}

// Whether a published page at this path, in a later release or else an earlier one, has been
// corrected to anything but this place.
pub fn Catalog.is_moved(self, place: Place, from_later: Bool) -> Bool {
  claim if result {
    any from: Text {
      @corrections.row((from, place.path, whole_page, place.release)) is some(said)
        and said.path != place.path
        and (if from_later { precedes(place.release, from) } else { precedes(from, place.release) })
    }
  }

  here = sort_key(place.release)
  @corrected_in(place.path, whole_page, place.release).any(from => {
    @correction(Place { ..place, release: from }, whole_page, place.release)?.path != place.path
      and @releases.has(from)
      and comes_before(here, sort_key(from), is_forward: from_later)
  })
}

// The releases and drafts in which this path has a correction to `to`, oldest first.
fn Catalog.corrected_in(self, path: Str, topic: Str, to: Str) -> List<Text> {
  claim every from in result { @corrections.row((from, path, topic, to)) is not none }
  claim every from: Text {
    if @corrections.row((from, path, topic, to)) is not none { result.has(from) }
  }

  keys = @corrections.all_by(it => it.source).under((path, topic, to)).keys()
  prove every key in keys { key.1 == path and key.2 == topic and key.3 == to }
  prove every from: Text {
    if @corrections.row((from, path, topic, to)) is not none { keys.has((from, path, topic, to)) }
  }

  keys.map(key => key.0)
}

// The paths that maintainers have led to this place, from later releases or else from earlier ones.
pub fn Catalog.paths_led_to(self, place: Place, topic: Text, from_later: Bool) -> List<Text> {
  claim @has_all_led_to(place, topic, from_later, result)

  Set.of(@keys_led_to(place, topic, from_later).map(key => key.1)).keys()
}

pub spec fn Catalog.has_all_led_to(
  self,
  place: Place,
  topic: Text,
  from_later: Bool,
  paths: [Text],
) -> Bool {
  every from: Text, path: Text {
    if @corrections.row((from, path, topic, place.release))?.path == place.path
        and precedes(place.release, from) == from_later {
      paths.has(path)
    }
  }
}

fn Catalog.keys_led_to(self, place: Place, topic: Text, from_later: Bool) -> List<corrections.Key> {
  claim every from: Text, path: Text {
    if @corrections.row((from, path, topic, place.release))?.path == place.path
        and precedes(place.release, from) == from_later {
      result.has((from, path, topic, place.release))
    }
  }

  key = (place.path, place.release, Int(from_later), topic)
  @corrections.all_with_key(it => it.target, key).keys()
}

// Whether a correction starts from this path in any release, or leads to it.
pub fn Catalog.is_corrected_anywhere(self, path: Str) -> Bool {
  claim every from: Text, topic: Text, to: Text {
    if @corrections.row((from, path, topic, to)) is not none { result }
  }

  not @corrections.all_by(it => it.source).under(path).limit(1).keys().is_empty()
    or not @corrections.all_by(it => it.target).under(path).limit(1).keys().is_empty()
}

// The releases for which this page has a correction of its own, of this topic.
pub fn Catalog.corrected_toward(self, place: Place, topic: Str) -> List<Text> {
  @corrections.all().under((place.release, place.path, topic)).keys().map(key => key.3)
}

// The topics that have a correction on any page.
pub fn Catalog.corrected_topics(self) -> Set<Text> {
  var topics = Set<Text>()
  for row in @corrections.all() { topics.add(row.key().2) }
  topics
}

// The topics for which this page has a correction of its own, which may include `whole_page`.
pub fn Catalog.corrected_at(self, place: Place) -> Set<Text> {
  claim every topic: Text, to: Text {
    if @corrections.row((place.release, place.path, topic, to)) is not none { result.has(topic) }
  }

  Set.of(@corrections.all().under((place.release, place.path)).keys().map(key => key.2))
}

// The same for those that have been led to this place, from a later release or else an earlier one.
pub fn Catalog.led_to(self, place: Place, from_later: Bool) -> Set<Text> {
  claim every from: Text, path: Text {
    if @corrections.row((from, path, whole_page, place.release))?.path == place.path
        and precedes(place.release, from) == from_later {
      result.has(whole_page)
    }
  }

  prefix = (place.path, place.release, Int(from_later))
  if @corrections.all_by(it => it.target).under(prefix).limit(1).keys().is_empty() { return Set() }

  // Whole pages come first, and thousands may have been merged into this one, so they aren't read.
  of_page = (place.path, place.release, Int(from_later), Text(whole_page))
  keys = @corrections.all_by(it => it.target).under(prefix).after(of_page).keys()
  var topics = Set.of(keys.map(key => key.2))
  if not @corrections.all_with_key(it => it.target, of_page).limit(1).keys().is_empty() {
    topics.add(whole_page)
  }

  topics
}
