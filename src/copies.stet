// Both of a correction's pages have a copy in each release between its two, for as long as they
// surely keep their paths. A copy of the corrected page takes over the correction, and a copy of
// the other can stand for that page. Copies are found for each request and never stored, so they
// can't outlive a correction, or depend on the order of publishing.
part of trail

// What one request has found out, each for one direction. `only_plain`, which is the first part of
// two keys, leaves out the copies that aren't plain, since no other copy may rest on those.
type Copies {
  known_runs: Map<(Bool, Text, Bool), Frozen<List<Run>>> = Map(),
  known_targets: Map<(Bool, Place, Text, Bool), Frozen<Map<Text, Target>>> = Map(),
  known_sources: Map<(Place, Text, Bool), Frozen<List<Text>>> = Map(),
}

// The methods of Copies that call each other in a cycle. Each calls only those listed before it,
// but for `keepers`, which starts again from the last with `only_plain` set. That happens at most
// once, so the search ends. Each `decreases` says this: it's 1 until `only_plain` is set and then
// 0, and then the method's place in this list.
type Layer =
  | keepers
  | find_runs
  | runs
  | taken_over
  | correction
  | targets
  | sources
  | led_past
  | is_led_elsewhere
  | sources_of_copy
  | joined
  | keeps_path

// Which corrections to look for across a doubt.
data Search {
  topic: Text = whole_page,
  guess: Text? = none,          // the page that comes first, of several
  only_definers: Bool = false,  // Only the files that define the topic are led back to.
  only_plain: Bool = false,
}

fn Search.allows(self, release: Release, path: Str) -> Bool {
  release.manifest.files.get(path) is some(file)
    and (not @only_definers or file.topics.any(topic => topic == @topic))
}

// Where a correction leads, and the sort key of that release.
data Target { key: Text, path: Text? }

// The page's own correction, or else the one that it takes over.
fn Copies.correction(
  edit self,
  catalog: Catalog,
  place: Place,
  topic: Str,
  to: Str,
  only_plain: Bool = false,
) -> Correction? {
  proved require @is_sound(catalog)
  claim @is_sound(catalog)
  claim match result {
    some(said) => may_lead(catalog, place, topic, to, said.path)
    none => not has_correction(catalog, place, topic, to)
  }

  decreases (Int(not only_plain), Int(Layer.correction))

  // allow(deep-input): once `only_plain` is set, nothing looks for copies that aren't plain.
  catalog.correction(place, topic, to) else @taken_over(catalog, place, topic, to, only_plain)
}

fn Copies.taken_over(
  edit self,
  catalog: Catalog,
  place: Place,
  topic: Str,
  to: Str,
  only_plain: Bool = false,
) -> Correction? {
  proved require @is_sound(catalog)
  claim @is_sound(catalog)
  claim if result is some(said) {
    any from: Text {
      catalog.corrections.row((from, place.path, topic, to)) == said
        and skips(catalog, from, place.release, to)
    }
  }

  claim if takes_over(catalog, place, topic, to) { result is not none }
  decreases (Int(not only_plain), Int(Layer.taken_over))

  (here, there) = (sort_key(place.release), sort_key(to))
  if here == there { return none }

  is_forward = here < there
  runs = @runs(catalog, place.path, is_forward, only_plain)
  prove if takes_over(catalog, place, topic, to) {
    any run in runs.value {
      run.passes(here, is_forward)
        and catalog.corrections.row((run.release, place.path, topic, to)) is not none
    }
  }

  for run in runs.value {
    if run.passes(here, is_forward)
        and catalog.correction(Place { ..place, release: run.release }, topic, to) is some(said) {
      return said
    }
  }

  none
}

// Where each correction that holds for this page leads, by release and nearest first.
fn Copies.targets(
  edit self,
  catalog: Catalog,
  place: Place,
  is_forward: Bool,
  search: Search,
) -> Frozen<Map<Text, Target>> {
  proved require @is_sound(catalog)
  claim @is_sound(catalog) and are_right_targets(catalog, place, search.topic, result.value)
  decreases (Int(not search.only_plain), Int(Layer.targets))

  key = (search.only_plain, place, search.topic, is_forward)
  if @known_targets.get(key) is some(known) { return known }

  (here, runs) =
    (sort_key(place.release), @runs(catalog, place.path, is_forward, search.only_plain))
  var names = Set.of(catalog.corrected_toward(place, search.topic))
  for run in runs.value {
    if run.passes(here, is_forward) {
      names.extend(catalog.corrected_toward(Place { ..place, release: run.release }, search.topic))
    }
  }

  var ahead = names.keys().map(name => (sort_key(name), name)).sorted()
  if not is_forward { ahead.reverse() }
  var found = Map<Text, Target>()
  for (there, to) in ahead {
    invariant @is_sound(catalog) and are_right_targets(catalog, place, search.topic, found)

    if comes_before(here, there, is_forward)
        and @correction(catalog, place, search.topic, to, search.only_plain) is some(said) {
      found[to] = Target { key: sort_key(to), path: said.path }
    }
  }

  targets = Frozen.of(found)
  @known_targets[key] = targets
  targets
}

// The nearest page beyond the release `name` that this one is corrected to, of those that have a
// copy in `name`. It's none if a correction holds for `name` itself.
fn Copies.led_past(edit self, catalog: Catalog, place: Place, name: Str, search: Search) -> Place? {
  proved require @is_sound(catalog)
  claim @is_sound(catalog)
  claim if result is some(page) {
    may_join(catalog, search.topic, place, Place { ..page, release: name })
  }

  decreases (Int(not search.only_plain), Int(Layer.led_past))

  (here, there) = (sort_key(place.release), sort_key(name))
  is_forward = here < there
  targets = @targets(catalog, place, is_forward, search)
  if here == there or targets.has(name) { return none }
  for to, target in targets.value {
    invariant @is_sound(catalog)

    if comes_before(there, target.key, is_forward) and target.path is some(path) {
      runs = @runs(catalog, path, not is_forward, search.only_plain)
      if has_copy(runs.value, target.key, there, not is_forward) {
        return Place { release: to, path }
      }
    }
  }

  none
}

// The pages of `release` that corrections lead to this place: the guess first, and the rest by
// path. Thousands may have been merged into it, so this stops at two, which is enough for a doubt.
fn Copies.sources(
  edit self,
  catalog: Catalog,
  place: Place,
  release: Release,
  search: Search,
) -> List<Text> {
  proved require @is_sound(catalog)
  claim @is_sound(catalog)
  claim every path in result { search.allows(release, path) }
  claim every path in result {
    may_be_source(catalog, search.topic, release.name, path, place)
  }

  claim if search.is_for_page() and has_source(catalog, place, release) { not result.is_empty() }
  decreases (Int(not search.only_plain), Int(Layer.sources))

  var found = List<Text>()
  paths = @candidates(catalog, place, release, search)
  for at, path in paths {
    invariant @is_sound(catalog)
    invariant every it in found { search.allows(release, it) }
    invariant every it in found {
      may_be_source(catalog, search.topic, release.name, it, place)
    }

    invariant if search.is_for_page() and found.is_empty() {
      every it in paths[..at] { not is_source(catalog, release.name, it, place) }
    }

    source = Place { release: release.name, path }
    if @correction(catalog, source, search.topic, place.release, search.only_plain)?.path
        == place.path {
      found.push(path)
    }

    if found.size == 2 { break }
  }

  found
}

// The same for a place that's a copy of the page which they're led to. The nearest such page wins.
fn Copies.sources_of_copy(
  edit self,
  catalog: Catalog,
  place: Place,
  release: Release,
  search: Search,
) -> List<Text> {
  proved require @is_sound(catalog)
  claim @is_sound(catalog)
  claim every path in result { search.allows(release, path) }
  claim every path in result {
    may_join(catalog, search.topic, Place { release: release.name, path }, place)
  }

  decreases (Int(not search.only_plain), Int(Layer.sources_of_copy))

  (here, is_forward) = (sort_key(place.release), is_earlier(place.release, release.name))
  runs = @runs(catalog, place.path, is_forward, search.only_plain)
  var found = List<Text>()
  for run in runs.value {
    if not run.passes(here, is_forward) { continue }
    original = Place { ..place, release: run.release }
    for path in @candidates(catalog, original, release, search) {
      invariant @is_sound(catalog)

      source = Place { release: release.name, path }
      if @correction(catalog, source, search.topic, run.release, search.only_plain)?.path
            == place.path
          and @led_past(catalog, source, place.release, search) == original {
        found.push(path)
      }

      if found.size == 2 { break }
    }

    if not found.is_empty() { break }
  }

  found
}

// The pages of `release` that a correction joins to this stop by a copy of the page that it leads
// to.
fn Copies.joined(
  edit self,
  catalog: Catalog,
  stop: Stop,
  release: Release,
  search: Search,
) -> List<Text> {
  proved require @is_sound(catalog)
  claim @is_sound(catalog)
  claim every path in result { search.may_join_to(catalog, stop.place, release, path) }

  decreases (Int(not search.only_plain), Int(Layer.joined))

  if (stop.outgoing.has(search.topic) or stop.may_take_over)
      and @led_past(catalog, stop.place, release.name, search) is some(page)
      and (stop.may_take_over
        or catalog.correction(stop.place, search.topic, page.release) is not none) {
    // The copy's own correction comes first.
    own = catalog.correction(
      Place { ..page, release: release.name },
      search.topic,
      stop.place.release,
    )
    if own is none or own?.path == stop.place.path { return [page.path] }
  }

  if not stop.may_take_over { return [] }
  @sources_of_copy(catalog, stop.place, release, search)
}

// The paths of `release` that are led to this place from that side, in the order of `sources`.
fn Copies.candidates(
  edit self,
  catalog: Catalog,
  place: Place,
  release: Release,
  search: Search,
) -> List<Text> {
  proved require @is_sound(catalog)
  claim @is_sound(catalog)
  claim every path in result { search.allows(release, path) }
  claim every path, _ in release.manifest.files {
    if search.is_for_page() and is_source(catalog, release.name, path, place) { result.has(path) }
  }

  @source_paths(catalog, place, search.topic, is_earlier(place.release, release.name)).value
    .filter(path => search.allows(release, path))
    .sorted_by(path => (path != search.guess, path[..]))
}

fn Copies.source_paths(
  edit self,
  catalog: Catalog,
  place: Place,
  topic: Str,
  from_later: Bool,
) -> Frozen<List<Text>> {
  proved require @is_sound(catalog)
  claim @is_sound(catalog)
  claim catalog.has_all_led_to(place, topic, from_later, result.value)

  key = (place, Text(topic), from_later)
  if @known_sources.get(key) is some(known) { return known }
  paths = Frozen.of(catalog.source_paths(place, topic, from_later))
  @known_sources[key] = paths
  paths
}

// Whether a maintainer has said that the page at `place` isn't the page at one of these stops.
fn Copies.is_led_elsewhere(
  edit self,
  catalog: Catalog,
  place: Place,
  stops: [Stop],
  only_own: Bool,
  search: Search,
) -> Bool {
  proved require @is_sound(catalog)
  claim @is_sound(catalog)
  claim if result {
    any stop in stops { may_lead_elsewhere(catalog, search.topic, place, stop.place) }
  }

  decreases (Int(not search.only_plain), Int(Layer.is_led_elsewhere))

  first = stops.first() else return false
  targets = @targets(catalog, place, is_earlier(place.release, first.place.release), search)
  not targets.is_empty() and stops.any(stop => {
    targets.get(stop.place.release) is some(target)
      and target.path != stop.place.path
      and not (only_own and catalog.correction(place, search.topic, stop.place.release) is none)
  })
}
