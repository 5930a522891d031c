// A corrected page has a copy in each release between the correction's two, for as long as it
// surely keeps its path, and a copy takes over the correction. Copies are found for each request
// and never stored, so they can't outlive a correction, or depend on the order of publishing.
part of trail

// What one request has found out, each for one direction. Where a function takes `only_plain`, that
// leaves out the copies that aren't plain, which no other copy may rest on.
type Copies {
  known_runs: Map<(Bool, Text, Bool), Frozen<List<Run>>> = Map(),
  known_targets: Map<(Bool, Place, Bool), Frozen<Set<Text>>> = Map(),
  known_sources: Map<(Place, Bool), Frozen<List<Text>>> = Map(),
}

// The page's own correction, or else the one that it takes over.
fn Copies.correction(
  edit self,
  catalog: Catalog,
  place: Place,
  topic: Str,
  to: Str,
  only_plain: Bool = false,
) -> Correction? {
  proved require @is_sound(catalog)
  claim @is_sound(catalog)
  claim match result {
    some(said) => may_lead(catalog, place, topic, to, said.path)
    none => not has_correction(catalog, place, topic, to)
  }

  decreases (Int(not only_plain), 4)

  // allow(deep-input): once `only_plain` is set, nothing looks for copies that aren't plain.
  catalog.correction(place, topic, to) else @taken_over(catalog, place, topic, to, only_plain)
}

fn Copies.taken_over(
  edit self,
  catalog: Catalog,
  place: Place,
  topic: Str,
  to: Str,
  only_plain: Bool = false,
) -> Correction? {
  proved require @is_sound(catalog)
  claim @is_sound(catalog)
  claim if result is some(said) {
    any from: Text {
      catalog.corrections.row((from, place.path, topic, to)) == said
        and skips(catalog, from, place.release, to)
    }
  }

  claim if takes_over(catalog, place, topic, to) { result is not none }
  decreases (Int(not only_plain), 3)

  (here, there) = (sort_key(place.release), sort_key(to))
  if here == there { return none }

  is_forward = here < there
  runs = @runs(catalog, place.path, is_forward, only_plain)
  prove if takes_over(catalog, place, topic, to) {
    any run in runs.value {
      run.passes(here, is_forward)
        and catalog.corrections.row((run.release, place.path, topic, to)) is not none
    }
  }

  for run in runs.value {
    if run.passes(here, is_forward)
        and catalog.correction(Place { ..place, release: run.release }, topic, to) is some(said) {
      return said
    }
  }

  none
}

// The releases for which this page may have a correction, its own or one that it takes over.
fn Copies.targets(
  edit self,
  catalog: Catalog,
  place: Place,
  is_forward: Bool,
  only_plain: Bool = false,
) -> Frozen<Set<Text>> {
  proved require @is_sound(catalog)
  claim @is_sound(catalog)
  decreases (Int(not only_plain), 3)

  key = (only_plain, place, is_forward)
  if @known_targets.get(key) is some(known) { return known }

  (here, runs) = (sort_key(place.release), @runs(catalog, place.path, is_forward, only_plain))
  var found = Set.of(catalog.corrected_toward(place))
  for run in runs.value {
    if run.passes(here, is_forward) {
      found.extend(catalog.corrected_toward(Place { ..place, release: run.release }))
    }
  }

  targets = Frozen.of(found)
  @known_targets[key] = targets
  targets
}

// The pages of `release` that corrections lead to this place: `guess` first, and the rest by path.
// Thousands may have been merged into it, so this stops at two, which is enough for a doubt.
fn Copies.sources(
  edit self,
  catalog: Catalog,
  place: Place,
  release: Release,
  guess: Text?,
  only_plain: Bool = false,
) -> List<Text> {
  proved require @is_sound(catalog)
  claim @is_sound(catalog)
  claim every path in result { may_be_source(catalog, release.name, path, place) }
  claim if has_source(catalog, place, release) { not result.is_empty() }
  decreases (Int(not only_plain), 5)

  var found = List<Text>()
  paths = @paths_led_to(catalog, place, is_earlier(place.release, release.name)).value
    .filter(path => release.manifest.has(path))
    .sorted_by(path => (path != guess, path[..]))
  for at, path in paths {
    invariant @is_sound(catalog)
    invariant every it in found { may_be_source(catalog, release.name, it, place) }
    invariant if found.is_empty() {
      every it in paths[..at] { not is_source(catalog, release.name, it, place) }
    }

    source = Place { release: release.name, path }
    if @correction(catalog, source, whole_page, place.release, only_plain)?.path == place.path {
      found.push(path)
    }

    if found.size == 2 { break }
  }

  found
}

fn Copies.paths_led_to(
  edit self,
  catalog: Catalog,
  place: Place,
  from_later: Bool,
) -> Frozen<List<Text>> {
  proved require @is_sound(catalog)
  claim @is_sound(catalog)
  claim catalog.has_all_led_to(place, from_later, result.value)

  if @known_sources.get((place, from_later)) is some(known) { return known }
  paths = Frozen.of(catalog.paths_led_to(place, from_later))
  @known_sources[(place, from_later)] = paths
  paths
}

// Whether a maintainer has said that the page at `place` isn't the page at one of these stops.
fn Copies.is_led_elsewhere(edit self, catalog: Catalog, place: Place, stops: [Stop]) -> Bool {
  proved require @is_sound(catalog)
  claim @is_sound(catalog)
  claim if result {
    any stop in stops { may_lead_elsewhere(catalog, place, stop.place) }
  }

  first = stops.first() else return false
  targets = @targets(catalog, place, is_earlier(place.release, first.place.release))
  if targets.is_empty() { return false }
  for stop in stops {
    invariant @is_sound(catalog)

    if targets.has(stop.place.release)
        and @correction(catalog, place, whole_page, stop.place.release) is some(said)
        and said.path != stop.place.path {
      return true
    }
  }

  false
}
