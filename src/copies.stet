// A corrected page has a copy in each release between the correction's two, for as long as it
// surely keeps its path, and a copy takes over the correction. Copies are found for each request
// and never stored, so they can't outlive a correction, or depend on the order of publishing.
part of trail

// One request's search for copies. `is_kept` remembers whether a page, having kept its path so far,
// keeps it in a release.
type Copies { scope: Scope = Scope {}, is_kept: Map<(Scope, Place, Text), Bool> = Map() }

// A doubt about a copy can be settled by a copy of a correction from the other direction, and so
// on. So that none vouches for itself, a search that was going toward newer releases, and turns
// around, then takes over nothing from before the release where it turned.
data Scope { is_forward: Bool = false, turned_at: Text? = none }

// The page's own correction, or else the one that it takes over.
fn Copies.correction(
  edit self,
  catalog: Catalog,
  place: Place,
  topic: Str,
  to: Str,
) -> Correction? {
  catalog.correction(place, topic, to) else @taken_over(catalog, place, topic, to)
}

fn Copies.taken_over(
  edit self,
  catalog: Catalog,
  place: Place,
  topic: Str,
  to: Str,
) -> Correction? {
  for original in catalog.corrected_across(place, topic, to) {
    // allow(may-not-terminate): each inner search stops at a nearer release, or has a smaller scope.
    if @has_copy(catalog, original, place.release) {
      return catalog.correction(original, topic, to)
    }
  }

  none
}

// The pages of `release` that corrections lead to this place: `guess` first, and the rest by path.
// Thousands may have been merged into it, so this stops at two, which is enough for a doubt.
fn Copies.sources(
  edit self,
  catalog: Catalog,
  place: Place,
  release: Release,
  guess: Text?,
) -> List<Text> {
  var found = List<Text>()
  for path in catalog.paths_led_to(place, release).sorted_by(path => (path != guess, path[..])) {
    source = Place { release: release.name, path }
    if @correction(catalog, source, whole_page, place.release)?.path == place.path {
      found.push(path)
    }

    if found.size == 2 { break }
  }

  found
}

fn Copies.has_copy(edit self, catalog: Catalog, original: Place, name: Str) -> Bool {
  if @scope.turned_at is some(turn) and is_earlier(original.release, turn) { return false }

  is_forward = is_earlier(original.release, name)
  turned_at = if @scope.is_forward and not is_forward { some(Text(name)) } else { @scope.turned_at }
  outer = replace(edit @scope, Scope { is_forward, turned_at })
  is_copy = @keeps_path(catalog, original, name)
  @scope = outer
  is_copy
}

// This follows the page as a request would, since a correction on the way can move it, or settle a
// doubt about it.
fn Copies.keeps_path(edit self, catalog: Catalog, original: Place, name: Str) -> Bool {
  if @is_kept.get((@scope, original, name)) is some(known) { return known }

  last = catalog.releases.get(name) else panic("a trail only visits published releases")
  var trail = Trail.new(catalog, original, none, name)
  for release in catalog.between(original.release, name) + [last] {
    step = (@scope, original, release.name)
    if not @is_kept.has(step) {
      move = trail.next_move(catalog, edit self, release, seeks_topic: false)
      @is_kept[step] = move.path == original.path and not move.is_doubtful
    }

    if not @is_kept[step] { return false }
    trail.arrive(catalog, release, Move { path: original.path })
  }

  true
}
