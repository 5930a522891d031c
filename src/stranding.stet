// Decides whether publishing a release would strand an address that leads somewhere today.
import json { Json }
import ./aliases { latest, newest_path, release_for, series_for }
import ./catalog { is_earlier, Place, Release }
import ./trail { Finder }
import ./version { Series }

// The address leads to `leads_to` today, and would have no counterpart in `missing_from`.
pub data Stranding is Json { leads_to: Place, missing_from: Text }

// `after` is `before` with a release published.
pub data Forecast { before: Finder, after: Finder }

// `name` is the new release. An address is stranded if it reaches the previous release and not the
// new one, or if it reaches the latest release and no longer would. Those differ for a prerelease,
// and for a release that comes between two others.
pub fn Forecast.check(edit self, name: Str, address: Place) -> Stranding? {
  if is_earlier(address.release, name)
      and @before.catalog.neighbors(name).earlier is some(previous)
      and @compare(@before.catalog.release(previous), @after.catalog.release(name), address)
        is some(found) {
    return found
  }

  @compare(try @before.catalog.latest(), try @after.catalog.latest(), address)
}

// A name under /docs that leads to the release `today`, and would lead to `tomorrow`.
pub data Alias { name: Text, series: Series, today: Release, tomorrow: Release }

// `latest`, and then the series, beginning with those of the new release `name`. The others count
// too, since a correction can have copies in any series.
pub fn Forecast.aliases(self, name: Str) -> List<Alias> {
  var names: Set<Text> = Set.of([latest])
  names.extend(version.series_names(name))
  names.add(name)
  for release in @before.catalog.in_order() { names.extend(version.series_names(release.name)) }
  names.filter_map(it => @alias(it))
}

// `tomorrow` is the new release itself, if that takes the address of a series that it's named like.
fn Forecast.alias(self, name: Str) -> Alias? {
  Alias {
    name,
    series: try series_for(@before.catalog, name),
    today: try release_for(@before.catalog, name),
    tomorrow: try release_for(@after.catalog, name),
  }
}

// Like `check`, for the address /docs/ALIAS/PATH, which a new release can give another starting
// page.
pub fn Forecast.check_alias(edit self, alias: Alias, path: Str) -> Stranding? {
  Alias { name, series, today, tomorrow } = alias
  if tomorrow.manifest.has(path) { return none }
  if tomorrow.name != name and newest_path(edit @after, series, path, tomorrow) is not none {
    return none
  }

  leads_to = Place { release: today.name, path: try newest_path(edit @before, series, path, today) }
  Stranding { leads_to, missing_from: tomorrow.name }
}

fn Forecast.compare(edit self, today: Release, tomorrow: Release, address: Place) -> Stranding? {
  if @after.follow(address, tomorrow).move.path is not none { return none }
  path = try @before.follow(address, today).move.path
  Stranding { leads_to: Place { release: today.name, path }, missing_from: tomorrow.name }
}
