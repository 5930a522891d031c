// The published releases, in order.
import error
import server/store
import ./manifest { Manifest }
import ./version

pub data Release { name: Text, manifest: Frozen<Manifest>, published_at: Moment }
pub data ReleaseIndexes { order: store.Index<Text> }

pub ReleaseIndexes is store.Indexes<Text, Release> {
  fn add_keys(edit self, name: Text, _release: Release) {
    parsed = version.parse(name) else panic("a release's name was checked as it was uploaded")
    @order.add_unique(parsed.sort_key)
  }
}

pub type Catalog {
  pub releases: store.Table<Text, Release, store.InMemory, ReleaseIndexes> = store.Table(),
}

pub Catalog is store.Tables

// Oldest first.
pub fn Catalog.in_order(self) -> List<Release> { @releases.all_by(it => it.order).values() }

// The newest release, leaving out prereleases unless there's nothing else.
pub fn Catalog.latest(self) -> Release? {
  releases = @in_order()
  releases.last_where(release => not version.parse_or_fail(release.name).is_prerelease)
    else releases.last()
}

pub fn Catalog.release(self, name: Str) -> Release {
  @releases.get(name) else fail error.new(404, "there's no such release", code: "no_release")
}

// Fails if the name is invalid, or if that version is published under any spelling.
pub fn Catalog.check_unpublished(self, name: Str) {
  if @releases.find(it => it.order, version.parse_or_fail(name).sort_key) is not none {
    fail error.conflict("that version is already published", code: "published")
  }
}
