// Decides whether publishing a release would strand an address that leads somewhere today.
import json { Json }
import ./catalog { is_earlier, Place, Release }
import ./trail { Finder }
import ./version { every_version }

// The address leads to `leads_to` today, and would have no counterpart in `missing_from`.
pub data Stranding is Json { leads_to: Place, missing_from: Text }

// `after` is `before` with a release published.
pub data Forecast { before: Finder, after: Finder }

// `name` is the new release. An address is stranded if it reaches the previous release and not the
// new one, or if it reaches the latest release and no longer would. Those differ for a prerelease,
// and for a release that comes between two others.
pub fn Forecast.check(edit self, name: Str, address: Place) -> Stranding? {
  if is_earlier(address.release, name)
      and @before.catalog.neighbors(name).earlier is some(previous)
      and @compare(@before.catalog.release(previous), @after.catalog.release(name), address)
        is some(found) {
    return found
  }

  @compare(try @before.catalog.latest(), try @after.catalog.latest(), address)
}

// The same for the address /docs/latest/PATH, which a new release can give another starting page.
pub fn Forecast.check_latest(edit self, path: Str) -> Stranding? {
  (today, tomorrow) = (try @before.catalog.latest(), try @after.catalog.latest())
  if latest_counterpart(edit @after, path, tomorrow) is not none { return none }
  leads_to = Place { release: today.name, path: try latest_counterpart(edit @before, path, today) }
  Stranding { leads_to, missing_from: tomorrow.name }
}

fn latest_counterpart(edit finder: Finder, path: Str, latest: Release) -> Text? {
  start = try finder.start_in(every_version, path, latest)
  finder.follow(start, latest).move.path
}

fn Forecast.compare(edit self, today: Release, tomorrow: Release, address: Place) -> Stranding? {
  if @after.follow(address, tomorrow).move.path is not none { return none }
  path = try @before.follow(address, today).move.path
  Stranding { leads_to: Place { release: today.name, path }, missing_from: tomorrow.name }
}
