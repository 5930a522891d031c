// An alias is `latest` or a series, such as 1.2, which a reader writes in place of a release's
// name. This says which release it stands for, and which page an address under it starts from.
import ./catalog { Catalog, no_release, Place, Release }
import ./manifest { Topic }
import ./trail { Finder }
import ./version { every_version, is_final, Series, sort_key }

pub const latest = "latest"

pub type Meaning = release | latest | series(Series)

// A published release comes before the series that it's named like. Each route says which meanings
// it accepts, and takes any other for the name of a release that doesn't exist.
pub fn meaning_of(name: Str, is_published: Bool) -> Meaning {
  if name == latest { return :latest }
  if not is_published and version.parse_series(name) is some(series) { return :series(series) }
  :release
}

// The releases that an alias chooses among. It's none if the name is no alias.
pub fn series_for(catalog: Catalog, name: Str) -> Series? {
  match meaning_of(name, is_published: catalog.releases.has(name)) {
    :release => none
    :latest => every_version
    :series(series) => series
  }
}

pub fn release_for(catalog: Catalog, name: Str) -> Release? {
  series = series_for(catalog, name) else return catalog.releases.get(name)
  catalog.newest_of(series)
}

// The release that a reader asks for, by any kind of name.
pub fn target(catalog: Catalog, name: Str) -> Release {
  release_for(catalog, name) else fail no_release(name)
}

// The page that /docs/ALIAS/PATH stands for, which is the last that it showed, since a reader may
// have kept the address from when any of the series' releases was the newest. With a topic, it's
// the last that defined it, since a later one knows nothing of where the topic went. But a
// correction that decides the later one's answer still counts.
pub fn starting_page(
  catalog: Catalog,
  series: Series,
  path: Str,
  newest: Release,
  topic: Topic?,
) -> Place? {
  claim if succeeds and result is some(start) { start.path == path }

  var finder = Finder(catalog)
  shown = try last_shown(edit finder, series, path, newest, none)
  wanted = topic else return shown
  if shows(catalog.published(shown.release), path, topic) { return shown }

  definer = last_shown(edit finder, series, path, newest, topic) else return shown
  found = finder.follow_topic(shown, wanted, newest)
  if found.is_corrected and not found.move.drops_corrections { shown } else { definer }
}

// Where /docs/ALIAS/PATH leads in `newest`, for a report that asks about many paths and no topics.
pub fn newest_path(edit finder: Finder, series: Series, path: Str, newest: Release) -> Text? {
  start = try last_shown(edit finder, series, path, newest, none)
  finder.follow(start, newest).move.path
}

// A correction says less about a copy than about its own page. So if the last page has no
// counterpart, and is in a mere repeat of the release before, the page there may do.
fn last_shown(
  edit finder: Finder,
  series: Series,
  path: Str,
  newest: Release,
  topic: Topic?,
) -> Place? {
  claim if succeeds and result is some(start) { start.path == path }

  shown = try last_place_of(finder.catalog, path, series, up_to: newest.name, topic: topic)
  if not finder.catalog.is_corrected_anywhere(path) { return shown }

  var start = shown
  while finder.follow(start, newest).move.path is none {
    start.release = repeated_release(finder.catalog, start.release, series) else return shown
  }

  start
}

// This path in the series' last release that has it, of those up to `up_to`. One that was never its
// newest, as a prerelease isn't once there's a final release, only counts if no other has the path.
// With a topic, only the pages that define it count.
pub fn last_place_of(
  catalog: Catalog,
  path: Str,
  series: Series,
  up_to: Str,
  topic: Topic? = none,
) -> Place? {
  releases =
    catalog.releases.all_by(it => it.order).after(series.low).through(sort_key(up_to)).values()
  first_final = releases.find_where(it => is_final(it.name)) else releases.size
  release = releases.last_where(it => shows(it, path, topic) and is_final(it.name))
    else releases[..first_final].last_where(it => shows(it, path, topic))
    else releases.last_where(it => shows(it, path, topic))
    else return none
  Place { release: release.name, path }
}

fn shows(release: Release, path: Str, topic: Topic?) -> Bool {
  if topic is some(wanted) {
    release.manifest.defines(path, wanted)
  } else {
    release.manifest.has(path)
  }
}

// The series' release before this one, if they have the same files and no correction within the
// series names this one.
fn repeated_release(catalog: Catalog, name: Str, series: Series) -> Text? {
  earlier = try catalog.neighbors(name).earlier
  is_repeat = series.has(earlier)
    and not catalog.is_corrected_within(name, series)
    and catalog.published(earlier).manifest == catalog.published(name).manifest
  if is_repeat { earlier } else { none }
}
