// An alias is `latest` or a series, such as 1.2, which a reader writes in place of a release's
// name. This says which release it stands for.
import ./catalog { Catalog, no_release, Release }
import ./version { every_version, Series }

pub const latest = "latest"

pub type Meaning = release | latest | series(Series)

// A published release comes before the series that it's named like. Each route says which meanings
// it accepts, and takes any other for the name of a release that doesn't exist.
pub fn meaning_of(name: Str, is_published: Bool) -> Meaning {
  if name == latest { return :latest }
  if not is_published and version.parse_series(name) is some(series) { return :series(series) }
  :release
}

// The releases that an alias chooses among. It's none if the name is no alias.
pub fn series_for(catalog: Catalog, name: Str) -> Series? {
  match meaning_of(name, is_published: catalog.releases.has(name)) {
    :release => none
    :latest => every_version
    :series(series) => series
  }
}

pub fn release_for(catalog: Catalog, name: Str) -> Release? {
  series = series_for(catalog, name) else return catalog.releases.get(name)
  catalog.newest_of(series)
}

// The release that a reader asks for, by any kind of name.
pub fn target(catalog: Catalog, name: Str) -> Release {
  release_for(catalog, name) else fail no_release(name)
}
