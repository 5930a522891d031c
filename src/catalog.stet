// The published releases, in order, with the links between neighbors and the corrections to those.
part correction_queries

import error
import json { Json }
import server/store
import ./corrections {
  Correction, Corrections, source_path, source_release, target_release, topic_of, whole_page,
}
import ./fingerprint { Fingerprint }
import ./linking { Evidence, Link, Links }
import ./manifest { File, Manifest }
import ./page_index { Page, PageIndex }
import ./version { comes_before, every_version, is_between, is_final, precedes, Series, sort_key }

// One file of one release.
pub data Place is Json { release: Text, path: Text }

pub data Release { name: Text, manifest: Frozen<Manifest>, published_at: Moment }
pub data ReleaseIndexes { order: store.Index<Text> }

pub ReleaseIndexes is store.Indexes<Text, Release> {
  fn add_keys(edit self, name: Text, _release: Release) { @order.add_unique(sort_key(name)) }
}

pub type Catalog {
  pub releases: store.Table<Text, Release, store.InMemory, ReleaseIndexes> = store.Table(),

  // By (from, to), with a row for each direction between each two neighbors.
  pub links: store.Table<(Text, Text), Frozen<Links>> = store.Table(),
  pub corrections: Corrections = store.Table(),
}

pub Catalog is store.Tables

// Oldest first.
pub fn Catalog.in_order(self) -> List<Release> { @releases.all_by(it => it.order).values() }

pub fn Catalog.latest(self) -> Release? { @newest_of(every_version) }

// This leaves out prereleases, unless the series has nothing else.
pub fn Catalog.newest_of(self, series: Series) -> Release? {
  // It's never a draft, or a release of another series.
  claim if result is some(newest) {
    identical(@releases.row(newest.name), result) and series.covers(newest.name)
  }

  // No reader is left on an older release, or on a prerelease if there's a final one.
  claim every name: Text {
    if @releases.row(name) is not none and series.covers(name) {
      result is some(newest) and version.is_at_least_as_good(newest.name, name)
    }
  }

  names = @names_between(series.low, series.high)
  @published(try (names.last_where(name => is_final(name)) else names.last()))
}

pub fn Catalog.release(self, name: Str) -> Release {
  @releases.get(name) else fail no_release(name)
}

pub fn Release.file(self, path: Str) -> File { @manifest.files.get(path) else fail no_file() }

// This path in the nearest earlier release that has it, or else in the nearest later one.
pub fn Catalog.nearest_place_of(self, path: Str, name: Str) -> Place? {
  holders = @in_order().filter(release => release.manifest.has(path))
  nearest = try (holders.last_where(it => is_earlier(it.name, name)) else holders.first())
  Place { release: nearest.name, path }
}

// The name is for a browser's page.
pub fn no_release(name: Str) -> error.Error {
  error.with_subject(error.new(404, "there's no such release", code: "no_release"), name)
}

pub fn no_file() -> error.Error { error.new(404, "there's no such file", code: "no_file") }

pub fn is_earlier(name: Str, other: Str) -> Bool {
  claim result == precedes(name, other)

  sort_key(name) < sort_key(other)
}

// A release that's known to be published.
pub fn Catalog.published(self, name: Str) -> Release {
  claim result.name == name and identical(@releases.row(name), some(result))

  release = @releases.get(name) else panic("a trail only visits published releases")
  if release.name != name { panic("a release is stored under its name") }
  release
}

// The releases that are passed on the way from one to another, without those two.
pub fn Catalog.between(self, from: Str, to: Str) -> List<Release> {
  claim every release in result { is_between(from, release.name, to) }
  claim every release in result { identical(@releases.row(release.name), some(release)) }
  claim every i in 1..result.size {
    if precedes(from, to) {
      not precedes(result[i].name, result[i - 1].name)
    } else {
      not precedes(result[i - 1].name, result[i].name)
    }
  }

  claim every name: Text {
    if @releases.row(name) is not none and is_between(from, name, to) {
      result.any(release => release.name == name)
    }
  }

  (from_key, to_key) = (sort_key(from), sort_key(to))
  names = if from_key < to_key {
    @names_between(from_key, to_key)
  } else {
    @names_between(to_key, from_key).reversed()
  }

  names.map(name => @published(name))
}

fn Catalog.names_between(self, low: Str, high: Str) -> List<Text> {
  claim every name in result { low < version.key_of(name) < high }
  claim every name: Text {
    if @releases.row(name) is not none and low < version.key_of(name) < high { result.has(name) }
  }

  claim every i in 1..result.size { not precedes(result[i], result[i - 1]) }

  @releases.all_by(it => it.order).after(low).before(high).keys()
}

// Whether a release's sort key is between these two, whichever is the lower.
pub fn Catalog.has_any_between(self, key: Str, other: Str) -> Bool {
  claim every name: Text {
    here = version.key_of(name)
    if @releases.row(name) is not none and (key < here < other or other < here < key) { result }
  }

  (low, high) = if key < other { (key, other) } else { (other, key) }
  not @releases.all_by(it => it.order).after(low).before(high).limit(1).keys().is_empty()
}

// Fails if the name is invalid, or if that version is published under any spelling.
pub fn Catalog.check_unpublished(self, name: Str) {
  if @releases.find(it => it.order, version.parse_or_fail(name).sort_key) is not none {
    fail error.conflict("that version is already published", code: "published")
  }
}

// The releases just before and just after this name, whether or not it's published.
pub data Neighbors { earlier: Text?, later: Text? }

pub fn Catalog.neighbors(self, name: Str) -> Neighbors {
  key = sort_key(name)
  Neighbors {
    earlier: @releases.all_by(it => it.order).before(key).reversed().limit(1).keys().first(),
    later: @releases.all_by(it => it.order).after(key).limit(1).keys().first(),
  }
}

pub fn Neighbors.names(self) -> List<Text> { [@earlier, @later].filter_map(name => name) }

// The links that a new release needs, which are only right while it has these neighbors.
pub data NewLinks { neighbors: Neighbors, rows: Map<(Text, Text), Frozen<Links>> }

// This is the slow part of publishing, so it's done before the change. The functions are given a
// file's hash.
pub fn Catalog.link_to_neighbors(
  self,
  name: Str,
  manifest: Manifest,
  fingerprint_of: fn(Str) -> Fingerprint,
  passages_of: fn(Str) -> List<u32>,
) -> NewLinks {
  (neighbors, ours) = (@neighbors(name), index_pages(manifest, fingerprint_of))
  var rows = Map<(Text, Text), Frozen<Links>>()
  for neighbor in neighbors.names() {
    theirs = index_pages(@release(neighbor).manifest, fingerprint_of)
    rows[(neighbor, name)] = Frozen.of(linking.infer_links(theirs, ours, passages_of))
    rows[(name, neighbor)] = Frozen.of(linking.infer_links(ours, theirs, passages_of))
  }

  NewLinks { neighbors, rows }
}

fn index_pages(manifest: Manifest, fingerprint_of: fn(Str) -> Fingerprint) -> PageIndex {
  PageIndex.of(manifest.files.map((path, file) => {
    Page {
      path,
      sha256: file.sha256,
      topics: file.topics,
      fingerprint: fingerprint_of(file.sha256),
    }
  }))
}

pub fn Catalog.add(edit self, release: Release, new: NewLinks) {
  @check_unpublished(release.name)
  if @neighbors(release.name) != new.neighbors {
    fail error.conflict(
      "a neighboring release was just published, so try again",
      code: "new_neighbor",
    )
  }

  if new.neighbors is Neighbors { earlier: some(earlier), later: some(later) } {
    @links.remove((earlier, later))
    @links.remove((later, earlier))
  }

  for pair, links in new.rows { @links.insert(pair, links) }
  @releases.insert(release.name, release)
}

// `new` has to be for a release that's published.
pub fn Catalog.renew_links(edit self, new: NewLinks) {
  for pair, links in new.rows {
    if @links_between(pair.0, pair.1).is_outdated() { @links.put(pair, links) }
  }
}

// Whether the links around this release are as `add` should leave them.
pub fn Catalog.is_linked(self, name: Str) -> Bool {
  names = @neighbors(name).names() + [Text(name)]
  names.all(from => names.all(to => @has_right_links(from, to)))
}

pub fn Catalog.has_right_links(self, from: Str, to: Str) -> Bool {
  are_neighbors = @releases.has(from) and @neighbors(from).names().has(to)
  links = @links.get((from, to)) else return not are_neighbors
  are_neighbors
    and @releases.get(to) is some(target)
    and links.by_path.all((_, link) => target.manifest.has(link.path))
}

pub fn Catalog.links_between(self, from: Str, to: Str) -> Frozen<Links> {
  @links.get((from, to)) else panic("neighboring releases are linked")
}

// Where a page of `from` went in its neighbor `to`, or none if it seems to be gone.
pub fn Catalog.inferred_link(self, from: Str, path: Str, to: Release) -> Link? {
  if @links_between(from, to.name).by_path.get(path) is some(link) { return link }
  if not to.manifest.has(path) { return none }
  Link { path, is_doubtful: false, evidence: Evidence { same_path: true } }
}

// Whether the release before this page's has the same bytes at its path, as a patch mostly does.
pub fn Catalog.is_unchanged(self, place: Place) -> Bool {
  earlier = @neighbors(place.release).earlier else return false
  @published(earlier).manifest.files.get(place.path)?.sha256
    == @published(place.release).manifest.files.get(place.path)?.sha256
}
