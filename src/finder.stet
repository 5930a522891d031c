// Follows many pages through one catalog, as a report does. Where a path's copies end is worked out
// once for them all, since thousands may have been corrected to one page.
part of trail

pub type Finder { pub readonly catalog: read Catalog, copies: Copies }
  claim @copies.is_sound(@catalog)

pub fn Finder.new(catalog: Catalog) -> Finder { Finder { catalog, copies: Copies {} } }

pub fn Finder.follow(edit self, start: Place, target: Release) -> Counterpart {
  @copies.known_targets.clear()  // These are about one request's pages, and would only pile up.
  follow_with(@catalog, edit @copies, start, none, target)
}

// The page that /docs/latest/PATH or /docs/SERIES/PATH stands for, which is the last that it
// showed. A correction says less about a copy than about its own page. So if that page has no
// counterpart, and is in a mere repeat of the release before, the page there may do.
pub fn Finder.start_in(edit self, series: Series, path: Str, newest: Release) -> Place? {
  claim if succeeds and result is some(start) { start.path == path }

  shown = try @catalog.last_place_of(path, series, up_to: newest.name)
  if not @catalog.is_corrected_anywhere(path) { return shown }

  var start = shown
  while @follow(start, newest).move.path is none {
    start.release = @catalog.repeated_by(start.release, series) else return shown
  }

  start
}
