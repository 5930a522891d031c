// Decides whether publishing a release would strand an address that leads somewhere today.
import json { Json }
import ./catalog { Catalog, is_earlier, Place, Release }
import ./trail

// The address leads to `leads_to` today, and would have no counterpart in `missing_from`.
pub data Stranding is Json { leads_to: Place, missing_from: Text }

// `after` is `before` with the release `name` published. An address is stranded if it reaches the
// previous release and not the new one, or if it reaches the latest release and no longer would.
// Those differ for a prerelease, and for a release that comes between two others.
pub fn check(before: Catalog, after: Catalog, name: Str, address: Place) -> Stranding? {
  if is_earlier(address.release, name)
      and before.neighbors(name).earlier is some(previous)
      and compare(before, before.release(previous), after, after.release(name), address)
        is some(found) {
    return found
  }

  compare(before, try before.latest(), after, try after.latest(), address)
}

// The same for the address /docs/latest/PATH, which a new release can give another starting page.
pub fn check_latest(before: Catalog, after: Catalog, path: Str) -> Stranding? {
  (today, tomorrow) = (try before.latest(), try after.latest())
  if latest_counterpart(after, path, tomorrow) is not none { return none }
  leads_to = Place { release: today.name, path: try latest_counterpart(before, path, today) }
  Stranding { leads_to, missing_from: tomorrow.name }
}

fn latest_counterpart(catalog: Catalog, path: Str, latest: Release) -> Text? {
  trail.follow(catalog, try trail.start_of_latest(catalog, path, latest), none, latest).move.path
}

fn compare(
  before: Catalog,
  today: Release,
  after: Catalog,
  tomorrow: Release,
  address: Place,
) -> Stranding? {
  if trail.follow(after, address, none, tomorrow).move.path is not none { return none }
  path = try trail.follow(before, address, none, today).move.path
  Stranding { leads_to: Place { release: today.name, path }, missing_from: tomorrow.name }
}
