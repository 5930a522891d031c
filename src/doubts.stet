// How corrections overrule a doubtful or missing answer, when they were made in the other direction
// or lead to a page that has a copy here.
part of trail

// A sure link outranks a correction from the other side, or a page that another was merged into
// would lead back to that one and not to itself. Then comes the way back, and then `move_by_copy`.
// `Ground` and `keeps_path` in runs.stet repeat this order, so change them with it.
fn Trail.uncorrected_move(self, catalog: Catalog, edit copies: Copies, release: Release) -> Move {
  proved require @is_sound(catalog) and @heads_for(release.name)
  proved require copies.is_sound(catalog)
  claim copies.is_sound(catalog)
  claim result.basis is :inference | :correction
  spec linked = sure_move(catalog, @start, @way, release)
  claim if linked is some(link) and not link.is_doubtful() and link.bridged == 0 { result == link }
  claim is_right_without_correction(catalog, @pages(), linked, Step { release, move: result })

  inferred = @inferred_move(catalog, release)

  // The stops that a doubt or a gap separates from this release. A copy that settled one doesn't
  // keep a correction from the other side out.
  unsure = if inferred.path is none { @stops[..] } else { @stops[..inferred.sure_from] }
  open = @stops[..max(unsure.size, inferred.bridged)]
  if open.is_empty() { return inferred }

  search = Search { guess: inferred.path }
  if @move_back(catalog, edit copies, release, open.size, search) is some(move) { return move }

  guess = corrected_only(catalog, inferred.path).map(path => {
    is_sure = inferred.sure_from < @stops.size
    Guess.of(catalog, Place { release: release.name, path }, is_sure, @is_forward)
  })

  if @move_by_copy(catalog, edit copies, release, guess, unsure, search) is some(move) {
    return move
  }

  bridged = open[unsure.size..]
  is_ruled_out = guess is some(it)
    and copies.is_led_elsewhere(catalog, it.place, bridged, only_own: true, search: search)
  if is_ruled_out { @ruled_out() } else { inferred }
}

// The same for a topic, whose answer so far is `path`, with a doubt or a gap after the first
// `unsure` stops. If files define the topic, the way back leads to one of those, and rules none
// out.
fn Trail.topic_lead(
  self,
  catalog: Catalog,
  edit copies: Copies,
  edit index: TopicIndex,
  release: Release,
  topic: Topic,
  path: Text?,
  unsure: Size,
) -> Move? {
  proved require @is_sound(catalog) and @heads_for(release.name)
  proved require copies.is_sound(catalog) and index.is_for(release)
  claim copies.is_sound(catalog) and index.is_for(release)
  claim if unsure == 0 { result is none }
  claim if result is some(move) {
    step = Step { release, move }
    move.basis is :topic_lead
      and may_settle(catalog, topic, @pages(), step)
      and (step.defines(topic)
        or not release.manifest.has_topic(topic)
        or may_lead_past(catalog, topic, @pages(), step))
  }

  if unsure == 0 { return none }

  (stops, search) = (@stops[..unsure], Search { topic, guess: path })
  guess = corrected_only(catalog, path)
    .map(it => Guess { place: Place { release: release.name, path: it } })
  move = try (@move_back(catalog, edit copies, release, unsure, search)
    else @move_by_copy(catalog, edit copies, release, guess, stops, search))

  // This takes a search of the release, so it waits until a correction has something to say.
  if index.definers(topic).is_empty() { return Move { ..move, basis: :topic_lead } }

  narrow = Search { ..search, only_definers: true }
  found = try (@move_back(catalog, edit copies, release, unsure, narrow)
    else @move_by_copy(catalog, edit copies, release, none, stops, narrow))
  Move { ..found, basis: :topic_lead }
}

// A correction from the other side, to one of the first `count` stops.
fn Trail.move_back(
  self,
  catalog: Catalog,
  edit copies: Copies,
  release: Release,
  count: Size,
  search: Search,
) -> Move? {
  proved require @is_sound(catalog) and @heads_for(release.name)
  proved require copies.is_sound(catalog)
  claim copies.is_sound(catalog)
  claim count <= @stops.size and match result {
    some(move) => move.basis is :correction
      and may_lead_back(catalog, search.topic, @pages()[..count], Step { release, move })
      and move.path is some(path)
      and search.allows(release, path)
    none => not search.is_for_page()
      or every at in 0..count { not is_led_to_from(catalog, @start, @pages()[at], release) }
  }

  for at, stop in @stops[..count] {
    invariant copies.is_sound(catalog)
    invariant not search.is_for_page() or every earlier in 0..at {
      not is_led_to_from(catalog, @start, @pages()[earlier], release)
    }

    if not stop.incoming.has(search.topic) { continue }
    sources = copies.sources(catalog, stop.place, release, search)
    if @move_to_first(sources, stop) is some(move) { return move }
  }

  none
}

// Most paths have no corrections, so nothing can rule them out.
fn corrected_only(catalog: Catalog, path: Text?) -> Text? {
  if catalog.is_corrected_anywhere(try path) { path } else { none }
}

// The page that a link leads to. `is_sure` is about that link alone, and not the way to it.
data Guess { place: Place, is_sure: Bool = false, is_patched: Bool = false }

// A page is patched if a request meets it just before or after the same page in the release before.
fn Guess.of(catalog: Catalog, place: Place, is_sure: Bool, is_forward: Bool) -> Guess {
  Guess { place, is_sure, is_patched: (is_sure or not is_forward) and catalog.is_unchanged(place) }
}

// A correction may rule out the guess, or else join one of the `unsure` stops to this release by a
// copy. So that a patch strands nobody, one that a patched page only takes over comes after the
// copies on the way to an older release, and doesn't count on the way to a newer.
// This order is that of `:ruled_out` and `:copy_beyond` in runs.stet's `Ground` and `keeps_path`,
// so change them with it.
fn Trail.move_by_copy(
  self,
  catalog: Catalog,
  edit copies: Copies,
  release: Release,
  guess: Guess?,
  unsure: [Stop],
  search: Search,
) -> Move? {
  proved require copies.is_sound(catalog)
  claim copies.is_sound(catalog)
  claim if result is some(move) {
    move.basis is :correction and match move.path {
      some(path) => any stop in unsure { search.may_join_to(catalog, stop.place, release, path) }
      none => guess is some(it) and any stop in unsure {
        may_lead_elsewhere(catalog, search.topic, it.place, stop.place)
      }
    }
  }

  if guess is some(it)
      and copies.is_led_elsewhere(catalog, it.place, unsure, it.is_patched, search) {
    return @ruled_out()
  }

  for at, stop in unsure {
    paths = copies.joined(catalog, stop, release, search)
    if @move_to_first(paths, stop) is some(move) { return Move { ..move, bridged: at + 1 } }
  }

  is_ruled_out = guess is some(it)
    and it.is_patched
    and not @is_forward
    and copies.is_led_elsewhere(catalog, it.place, unsure, only_own: false, search: search)
  if is_ruled_out { @ruled_out() } else { none }
}

fn Trail.ruled_out(self) -> Move {
  Move { path: none, sure_from: @sure_from, basis: :correction }
}

// If corrections join several pages to the stop, that's a doubt.
fn Trail.move_to_first(self, paths: [Text], stop: Stop) -> Move? {
  sure_from = if paths.size > 1 { @stops.size } else { stop.sure_from }
  Move { path: try paths.first(), sure_from, basis: :correction }
}
