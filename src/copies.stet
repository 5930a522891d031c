// A corrected page has a copy in each release between the correction's two, for as long as it
// surely keeps its path, and a copy takes over the correction. Copies are found for each request
// and never stored, so they can't outlive a correction, or depend on the order of publishing.
part of trail

// One request's search for copies. `is_kept` remembers whether a page, having kept its path so far,
// keeps it in a release.
type Copies {
  scope: Scope = Scope {},
  is_kept: Map<(Scope, Place, Text), Bool> = Map(),
  until: ProofOnly<Text?> = proof_only(none),  // where the innermost search stops, if there is one
}

// A doubt about a copy can be settled by a copy of a correction from the other direction, and so
// on. So that none vouches for itself, a search that was going toward newer releases, and turns
// around, then takes over nothing from before the release where it turned.
data Scope { is_forward: Bool = false, turned_at: Text? = none }

// The page's own correction, or else the one that it takes over.
fn Copies.correction(
  edit self,
  catalog: Catalog,
  place: Place,
  topic: Str,
  to: Str,
) -> Correction? {
  proved require @covers(to)
  claim @continues(old self, catalog)
  claim match result {
    some(said) => may_lead(catalog, place, topic, to, said.path)
    none => not ((old self).misses_none(catalog) and has_correction(catalog, place, topic, to))
  }

  decreases (@turns_left(catalog), @distance(catalog), 2)

  // allow(deep-input): only maintainers' corrections make it deeper. README.md gives the limit.
  catalog.correction(place, topic, to) else @taken_over(catalog, place, topic, to)
}

fn Copies.taken_over(
  edit self,
  catalog: Catalog,
  place: Place,
  topic: Str,
  to: Str,
) -> Correction? {
  proved require @covers(to)
  claim @continues(old self, catalog)
  claim if result is some(said) {
    any from: Text {
      catalog.corrections.row((from, place.path, topic, to)) == said
        and skips(catalog, from, place.release, to)
    }
  }

  claim if (old self).misses_none(catalog) and takes_over(catalog, place, topic, to) {
    result is not none
  }

  decreases (@turns_left(catalog), @distance(catalog), 1)

  releases = catalog.corrected_across(place, topic, to)
  for at, release in releases {
    invariant @continues(old self, catalog)
    invariant if (old self).misses_none(catalog) {
      every it in releases[..at] {
        not surely_stays(catalog, Place { release: it, path: place.path }, place.release)
      }
    }

    original = Place { release, path: place.path }
    if @has_copy(catalog, original, place.release) {
      return catalog.correction(original, topic, to)
    }
  }

  none
}

// The pages of `release` that corrections lead to this place: `guess` first, and the rest by path.
// Thousands may have been merged into it, so this stops at two, which is enough for a doubt.
fn Copies.sources(
  edit self,
  catalog: Catalog,
  place: Place,
  release: Release,
  guess: Text?,
) -> List<Text> {
  proved require @covers(place.release)
  claim @continues(old self, catalog)
  claim every path in result { may_be_source(catalog, release.name, path, place) }
  claim if (old self).misses_none(catalog) and has_source(catalog, place, release) {
    not result.is_empty()
  }

  decreases (@turns_left(catalog), @distance(catalog), 3)

  var found = List<Text>()
  paths = catalog.paths_led_to(place, release).sorted_by(path => (path != guess, path[..]))
  for at, path in paths {
    invariant @continues(old self, catalog)
    invariant every it in found { may_be_source(catalog, release.name, it, place) }
    invariant if (old self).misses_none(catalog) and found.is_empty() {
      every it in paths[..at] { not is_source(catalog, release.name, it, place) }
    }

    source = Place { release: release.name, path }
    if @correction(catalog, source, whole_page, place.release)?.path == place.path {
      found.push(path)
    }

    if found.size == 2 { break }
  }

  found
}

// Whether a maintainer has said that the page at `place` isn't the page at one of these stops.
fn Copies.is_led_elsewhere(edit self, catalog: Catalog, place: Place, stops: [Stop]) -> Bool {
  proved require every stop in stops { @covers(stop.place.release) }
  claim @continues(old self, catalog)
  claim if result {
    any stop in stops { may_lead_elsewhere(catalog, place, stop.place) }
  }

  decreases (@turns_left(catalog), @distance(catalog), 3)

  targets = catalog.corrected_toward(place.path)
  if targets.is_empty() { return false }
  for stop in stops {
    if targets.has(stop.place.release)
        and @correction(catalog, place, whole_page, stop.place.release) is some(said)
        and said.path != stop.place.path {
      return true
    }
  }

  false
}

fn Copies.has_copy(edit self, catalog: Catalog, original: Place, name: Str) -> Bool {
  proved require any to: Text { @covers(to) and is_between(original.release, name, to) }
  claim terminates
  claim if (old self).misses_none(catalog) and surely_stays(catalog, original, name) { result }
  claim @continues(old self, catalog)
  decreases (@turns_left(catalog), @distance(catalog), 0)

  if @scope.turned_at is some(turn) and is_earlier(original.release, turn) { return false }

  is_forward = is_earlier(original.release, name)
  turned_at = if @scope.is_forward and not is_forward { some(Text(name)) } else { @scope.turned_at }
  inner = Scope { is_forward, turned_at }
  if @is_kept.get((inner, original, name)) is some(known) { return known }

  last = catalog.published(name)
  spec before = self
  outer = replace(edit @scope, inner)
  @until = proof_only(some(name))
  is_copy = @keeps_path(catalog, original, last)
  @scope = outer
  @until = proof_only(before.until)
  is_copy
}

// This follows the page as a request would, since a correction on the way can move it, or settle a
// doubt about it.
fn Copies.keeps_path(edit self, catalog: Catalog, original: Place, last: Release) -> Bool {
  proved require @covers(original.release) and @covers(last.name)
  proved require identical(catalog.releases.row(last.name), some(last))
  proved require precedes(original.release, last.name) or precedes(last.name, original.release)
  claim if (old self).is_sound(catalog) and surely_stays(catalog, original, last.name) { result }
  claim @continues(old self, catalog)
  decreases (@turns_left(catalog), @distance(catalog), 6)

  var trail = Trail.new(catalog, original, none, last.name)
  ahead = catalog.between(original.release, last.name) + [last]
  for at, release in ahead {
    invariant @continues(old self, catalog) and trail.is_within(self) and trail.is_sound(catalog)
    invariant at == ahead.size or trail.has_stayed(ahead[at].name)

    proof stays_on_the_way(catalog, original, release.name, last.name)
    step = (@scope, original, release.name)
    if not @is_kept.has(step) {
      move = trail.next_move(catalog, edit self, release, is_target: false)
      prove if surely_stays(catalog, original, release.name) {
        sure_move(catalog, original, trail.way, release) == Move { path: original.path }
      }

      prove if surely_stays(catalog, original, release.name)
          and trail.is_corrected_to(catalog, whole_page, release.name, move) {
        move.path == original.path and not move.is_doubtful()
      }

      @is_kept[step] = move.path == original.path and not move.is_doubtful()
    }

    if not @is_kept[step] { return false }
    trail.arrive(catalog, release, Move { path: original.path })
  }

  true
}
