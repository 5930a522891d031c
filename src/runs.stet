// Where a page's copies end. All the pages at one path are followed together, in one pass over the
// releases, so the work doesn't grow with the ways in which their corrections depend on each other.
part of trail

// The page in `release` has a copy in each release whose sort key is between `start` and `end`.
data Run { release: Text, start: Text, end: Text }

fn Run.passes(self, key: Str, is_forward: Bool) -> Bool {
  comes_before(@start, key, is_forward) and comes_before(key, @end, is_forward)
}

// Whether it goes on from one release to the next.
fn Run.takes_step(self, key: Str, next: Str, is_forward: Bool) -> Bool {
  not comes_before(key, @start, is_forward)
    and comes_before(key, next, is_forward)
    and comes_before(next, @end, is_forward)
}

// Whether the run that starts at one sort key passes another. The runs are in the order of `runs`.
fn has_copy(runs: [Run], start: Str, key: Str, is_forward: Bool) -> Bool {
  runs.get(runs.partition_point(run => comes_before(start, run.start, is_forward))) is some(found)
    and found.start == start
    and found.passes(key, is_forward)
}

// The runs of the pages at this path that corrections start from or lead to. Those that start
// farthest ahead come first, so the first that passes a release is from the nearest.
fn Copies.runs(
  edit self,
  catalog: Catalog,
  path: Str,
  is_forward: Bool,
  only_plain: Bool,
) -> Frozen<List<Run>> {
  proved require @is_sound(catalog)
  claim @is_sound(catalog)
  claim are_right_runs(catalog, path, is_forward, result.value)
  decreases (Int(not only_plain), Int(Layer.runs))

  key = (only_plain, Text(path), is_forward)
  if @known_runs.get(key) is some(known) { return known }
  runs = Frozen.of(@find_runs(catalog, path, is_forward, only_plain))
  @known_runs[key] = runs
  runs
}

fn Copies.find_runs(
  edit self,
  catalog: Catalog,
  path: Str,
  is_forward: Bool,
  only_plain: Bool,
) -> List<Run> {
  proved require @is_sound(catalog)
  claim @is_sound(catalog)
  claim are_right_runs(catalog, path, is_forward, result)
  decreases (Int(not only_plain), Int(Layer.find_runs))

  spans = catalog.spans(path, is_forward)
  var runs = longest_runs(catalog, spans, is_forward)
  first = runs.last()?.release else return runs
  farthest = if is_forward {
    runs.max_by(run => run.end[..])
  } else {
    runs.min_by(run => run.end[..])
  }

  last = spans[farthest?.release else first]
  var from = Place { release: first, path }, stops = List<Stop>()
  for release in catalog.between(first, last) {
    invariant @is_sound(catalog) and from.path == path
    invariant are_right_runs(catalog, path, is_forward, runs)

    (key, next) = (sort_key(from.release), sort_key(release.name))
    if not runs.any(run => comes_before(next, run.end, is_forward)) { break }
    if runs.any(run => run.takes_step(key, next, is_forward)) {
      stops.push(stop_at(catalog, from, is_forward, sure_from: 0, is_new_path: false))
      if not is_plain_step(catalog, from, release, is_forward) {
        going = runs.filter(run => run.takes_step(key, next, is_forward))
        kept = if only_plain { Set<Text>() } else { @keepers(catalog, stops, going, release) }
        end_runs(edit runs, catalog, from, release.name, is_forward, kept)
      }
    }

    from.release = release.name
  }

  without_empty(runs, catalog, path, is_forward)
}

// Each lookup reads all the runs, and most of a tangle's have no copy.
fn without_empty(runs: [Run], catalog: Catalog, path: Str, is_forward: Bool) -> List<Run> {
  proved require are_right_runs(catalog, path, is_forward, runs)
  claim are_right_runs(catalog, path, is_forward, result)

  runs.filter(run => catalog.has_any_between(run.start, run.end))
}

// The runs as they'd be if every page kept its path.
fn longest_runs(catalog: Catalog, spans: Map<Text, Text>, is_forward: Bool) -> List<Run> {
  claim every run in result { run.starts_right(catalog) }
  claim every from, last in spans {
    if catalog.releases.row(from) is not none {
      any run in result { run.release == from and run.end == key_of(last) }
    }
  }

  runs = spans
    .map((release, last) => Run { release, start: sort_key(release), end: sort_key(last) })
    .filter(run => catalog.releases.has(run.release))
    .sorted_by(run => run.start[..])
  if is_forward { runs.reversed() } else { runs }
}

// Whether a sure link keeps the page at its path, and no maintainer has moved it.
fn is_plain_step(catalog: Catalog, from: Place, release: Release, is_forward: Bool) -> Bool {
  proved require identical(catalog.releases.row(release.name), some(release))
  claim result or ends_plain_copies(catalog, from, release.name, is_forward)

  catalog.inferred_link(from.release, from.path, release) is some(link)
    and not link.is_doubtful
    and link.path == from.path
    and not catalog.is_moved(Place { ..from, release: release.name }, from_later: not is_forward)
}

// Ends the runs that take the step from this place to the release `name`, but for those in `kept`.
fn end_runs(
  edit runs: List<Run>,
  catalog: Catalog,
  from: Place,
  name: Str,
  is_forward: Bool,
  kept: Set<Text>,
) {
  proved require ends_plain_copies(catalog, from, name, is_forward)
  proved require are_right_runs(catalog, from.path, is_forward, runs)
  claim are_right_runs(catalog, from.path, is_forward, runs)

  (key, next) = (sort_key(from.release), sort_key(name))
  for at in 0..runs.size {
    invariant runs.size == (old runs).size
    invariant every i, was in old runs {
      runs[i].keeps_plain_copies(was, catalog, from.path, is_forward)
    }

    invariant every i in at..runs.size { runs[i] == (old runs)[i] }

    if runs[at].takes_step(key, next, is_forward) and not kept.has(runs[at].release) {
      runs[at].end = next
    }
  }
}

// What decides a request's move, in order. A request tries these in `page_move`, `uncorrected_move`
// and `move_by_copy`, for one trail. `keepers` tries them for all of a path's runs in one pass,
// which is why the order is written twice. If the two differ, a page can have a copy where its own
// request doesn't lead, so change them together, and the tests' slow model too.
type Ground =
  | correction   // `corrected_move`
  | sure_link    // `inferred_move`
  | way_back     // `move_back`
  | ruled_out    // the start of `move_by_copy`
  | copy_beyond  // its loop

// The releases of those runs whose page keeps its path in `release`, without doubt. Each has passed
// the stops from its own on, and goes where a request would that knew of plain copies alone.
fn Copies.keepers(
  edit self,
  catalog: Catalog,
  stops: [Stop],
  going: [Run],
  release: Release,
) -> Set<Text> {
  proved require @is_sound(catalog)
  claim @is_sound(catalog)
  decreases (1, Int(Layer.keepers))  // It only runs if `only_plain` is false.

  last = stops.last() else panic("a run has passed its start")
  is_forward = is_earlier(last.place.release, release.name)
  guess = catalog.inferred_link(last.place.release, last.place.path, release).map(link => {
    Guess.of(
      catalog,
      Place { release: release.name, path: link.path },
      not link.is_doubtful,
      is_forward,
    )
  })

  var undecided = Set.of(going.map(run => run.release)), kept = Set<Text>()
  for ground in Ground.all {
    // What the first stop that has a say has said, of those after this one.
    var later: Bool? = none, left = undecided.size
    for stop in reverse stops {
      if left == 0 { break }
      if undecided.has(stop.place.release) {
        left -= 1
        start = Stop { ..stop, may_take_over: true }
        if (@keeps_path(catalog, start, release, guess, ground) else later) is some(is_kept) {
          _ = undecided.swap_remove(stop.place.release)
          if is_kept { kept.add(stop.place.release) }
        }
      }

      later = @keeps_path(catalog, stop, release, guess, ground) else later
    }
  }

  kept
}

// This is none if the stop has no say on this ground. Each arm has to agree with the function
// that's named beside its case.
fn Copies.keeps_path(
  edit self,
  catalog: Catalog,
  stop: Stop,
  release: Release,
  guess: Guess?,
  ground: Ground,
) -> Bool? {
  proved require @is_sound(catalog)
  claim @is_sound(catalog)
  decreases (0, Int(Layer.keeps_path))  // It sets `only_plain` in every call.

  search = Search { only_plain: true }
  paths: List<Text> = match ground {
    :correction => {
      said = try if stop.may_take_over {
        @correction(catalog, stop.place, whole_page, release.name, only_plain: true)
      } else {
        catalog.correction(stop.place, whole_page, release.name)
      }

      return said.path == stop.place.path
    }
    :sure_link => if guess is some(it) and it.is_sure { [it.place.path] } else { [] }
    :way_back => {
      if not stop.incoming.has(whole_page) { return none }
      @sources(catalog, stop.place, release, search)
    }
    :ruled_out => {
      it = try guess
      if @is_led_elsewhere(catalog, it.place, [stop], it.is_patched, search) { return false }
      []
    }
    :copy_beyond => @joined(catalog, stop, release, search)
  }

  if paths.is_empty() { none } else { paths == [stop.place.path] }
}
