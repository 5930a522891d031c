// Follows many pages through one catalog, as a report does. Where a path's copies end is worked out
// once for them all, since thousands may have been corrected to one page.
part of trail

pub type Finder { pub readonly catalog: read Catalog, copies: Copies }
  claim @copies.is_sound(@catalog)

pub fn Finder.new(catalog: Catalog) -> Finder { Finder { catalog, copies: Copies {} } }

pub fn Finder.follow(edit self, start: Place, target: Release) -> Counterpart {
  @copies.known_targets.clear()  // These are about one request's pages, and would only pile up.
  follow_with(@catalog, edit @copies, start, none, target)
}

// The page that /docs/latest/PATH or /docs/SERIES/PATH stands for, which is the last that it
// showed. With a topic, it's the last that defined it, since a later one knows nothing of where the
// topic went. But a correction that decides the later one's answer still counts.
pub fn Finder.start_in(
  edit self,
  series: Series,
  path: Str,
  newest: Release,
  topic: Topic? = none,
) -> Place? {
  claim if succeeds and result is some(start) { start.path == path }

  shown = try @last_shown(series, path, newest, none)
  wanted = topic else return shown
  if @catalog.published(shown.release).manifest.defines(path, wanted) { return shown }

  definer = @last_shown(series, path, newest, topic) else return shown
  found = follow_with(@catalog, edit @copies, shown, topic, newest)
  if found.is_corrected and not found.move.drops_corrections { shown } else { definer }
}

// A correction says less about a copy than about its own page. So if the last page has no
// counterpart, and is in a mere repeat of the release before, the page there may do.
fn Finder.last_shown(
  edit self,
  series: Series,
  path: Str,
  newest: Release,
  topic: Topic?,
) -> Place? {
  claim if succeeds and result is some(start) { start.path == path }

  shown = try @catalog.last_place_of(path, series, up_to: newest.name, topic: topic)
  if not @catalog.is_corrected_anywhere(path) { return shown }

  var start = shown
  while @follow(start, newest).move.path is none {
    start.release = @catalog.repeated_by(start.release, series) else return shown
  }

  start
}
