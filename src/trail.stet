// Follows a page, or a topic on it, from one release to another, through each release in between.
// In each release, the first of these that applies says where the trail goes:
// 1. a correction of the topic
// 2. the file that defines the topic
// 3. a correction of the page
// 4. a correction that was made in the other direction, across a doubt or a gap
// 5. a correction in either direction, across those, by a copy of the page that it leads to
// 6. an inferred link
// A topic's corrections of the kinds 4 and 5 then overrule an answer that's doubtful or missing.
// A page's corrections include those that it takes over, as a copy of a corrected page.
// runs.stet repeats the order of 3 to 6, as `Ground` explains. trail_rules.stet has the terms that
// the claims use.
part copies, doubts, finder, runs, sweeps, trail_rules, proofs/following

import ./catalog { Catalog, is_earlier, Place, Release }
import ./corrections { Correction, whole_page }
import ./manifest { Topic }
import ./topic_index { TopicIndex }
import ./version { comes_before, is_between, key_of, precedes, sort_key }

// What decided a move. A `topic_lead` is a topic's correction that has overruled a doubt or a gap.
pub type Basis = inference | topic | correction | topic_correction | topic_lead

// Where the trail leads in one release. It has no path if the page is gone from there.
// `sure_from` is the first of the trail's stops that has no doubt between it and this move.
// The first `bridged` stops have a doubt in between too, which only a copy has settled.
// It `drops_corrections` if it goes to a topic's file, from a page that those led to and that lacks
// the topic.
pub data Move {
  path: Text?,
  sure_from: Size = 0,
  bridged: Size = 0,
  basis: Basis = :inference,
  drops_corrections: Bool = false,
}

// One doubtful link makes the rest of the trail doubtful.
pub fn Move.is_doubtful(self) -> Bool { @sure_from > 0 }

pub data Counterpart {
  move: Move,
  is_corrected: Bool,   // whether a correction decided any move on the way
  last_seen: Place,     // the page in the last release on the way that has it
  missing_from: Text?,  // the release after that, if the page is gone
  way: ProofOnly<List<Step>>,
}

// `start` has to be a published file, and `target` a published release.
pub fn follow(catalog: Catalog, start: Place, topic: Topic?, target: Release) -> Counterpart {
  var copies = Copies {}
  follow_with(catalog, edit copies, start, topic, target)
}

fn follow_with(
  catalog: Catalog,
  edit copies: Copies,
  start: Place,
  topic: Topic?,
  target: Release,
) -> Counterpart {
  proved require copies.is_sound(catalog)
  claim copies.is_sound(catalog)

  // If a maintainer has answered this very request, that's the answer, whatever was inferred.
  claim if catalog.corrections.row((start.release, start.path, topic else "", target.name))
      is some(said) {
    result.move.path == said.path and not result.move.is_doubtful()
  }

  // So is a correction that the page has taken over, as in a patch release.
  claim if has_correction(catalog, start, topic else "", target.name) {
    may_lead(catalog, start, topic else "", target.name, result.move.path)
      and not result.move.is_doubtful()
  }

  // In each release on the way, corrections beat links, and the answer is the last of those steps.
  claim is_right_way(catalog, start, topic, result.way)
  claim result.way.map(step => step.release.name)
    == catalog.between(start.release, target.name).map(it => it.name) + [target.name]
  claim result.way.last() is some(step) and step.move == result.move

  // A reader learns where the page was last seen, when it went, and whether a maintainer had a say.
  claim result.last_seen == pages_on(start, result.way).last()
  claim result.missing_from == first_missing(result.way)
  claim result.is_corrected
    == result.way.any(step => step.move.basis is :correction | :topic_correction | :topic_lead)

  // A requested topic leads to a file that defines it, if there is one, unless a correction of that
  // topic led this very request away from it, and the request hasn't met the topic since. One from
  // the other side never does.
  claim if topic is some(wanted) and target.manifest.has_topic(wanted) {
    step = Step { release: target, move: result.move }
    step.defines(wanted)
      or is_overruled(result.way, wanted)
      or may_lead_past(catalog, wanted, pages_on(start, result.way[..result.way.size - 1]), step)
  }

  // So corrections between other releases make no difference to that.
  claim if topic is some(wanted)
      and target.manifest.has_topic(wanted)
      and is_uncorrected(catalog, wanted, start.release, target.name) {
    Step { release: target, move: result.move }.defines(wanted)
  }

  // Nobody is sent to a file that isn't there.
  claim if result.move.path is some(path) { target.manifest.has(path) }

  // Every request ends, however the corrections depend on each other.
  claim terminates

  var trail = Trail.new(catalog, start, topic, target.name)
  passed = catalog.between(start.release, target.name)
  for at, release in passed {
    // Each step so far is as trail_rules.stet says, and the trail's fields are true of those steps.
    invariant trail.is_sound(catalog) and is_right_way(catalog, start, topic, trail.way)
    invariant trail.missing_from == first_missing(trail.way)
    invariant trail.is_corrected
      == trail.way.any(step => step.move.basis is :correction | :topic_correction | :topic_lead)
    invariant trail.way.map(step => step.release.name) == passed[..at].map(it => it.name)
    invariant if topic is some(wanted) and trail.is_topic_overruled {
      is_overruled(trail.way, wanted)
    }

    move = trail.next_move(catalog, edit copies, release, is_target: false)
    trail.arrive(catalog, release, move)
  }

  move = trail.next_move(catalog, edit copies, target, is_target: true)
  proof leading_past_needs_a_correction(catalog, topic else "", trail.pages(), Step {
    release: target,
    move,
  })

  trail.arrive(catalog, target, move)
  proof overruling_needs_a_correction(catalog, start, topic, trail.way)
  trail.counterpart(move)
}

type Trail {
  start: Place,
  topic: Topic?,
  is_forward: Bool,  // toward newer releases
  last_seen: Place,
  stops: List<Stop>,  // every place so far, from the start
  missing_from: Text? = none,
  sure_from: Size = 0,  // of the last move
  bridged: Size = 0,    // of the last move
  is_corrected: Bool = false,
  stays_gone: Bool = false,  // A maintainer said that it's gone, so its path means nothing.
  // A maintainer led it off the topic, which it hasn't met since.
  is_topic_overruled: Bool = false,
  way: ProofOnly<List<Step>> = proof_only([]),
}

fn Trail.new(catalog: Catalog, start: Place, topic: Topic?, target: Str) -> Trail {
  claim result.is_sound(catalog)

  is_forward = is_earlier(start.release, target)
  first = stop_at(catalog, start, is_forward, sure_from: 0, is_new_path: true)
  Trail { start, topic, is_forward, last_seen: start, stops: [first] }
}

// `move` is the last that it made.
fn Trail.counterpart(self, move: Move) -> Counterpart {
  Counterpart {
    move,
    is_corrected: @is_corrected,
    last_seen: @last_seen,
    missing_from: @missing_from,
    way: @way,
  }
}

// A correction can skip releases, so one at any earlier stop may still apply. Few stops have any,
// and still fewer for one topic, so the last three fields save looking at the rest.
data Stop {
  place: Place,
  sure_from: Size,
  outgoing: Frozen<Set<Text>>,  // the topics, or `whole_page`, of its own corrections
  incoming: Frozen<Set<Text>>,  // the same for those that lead here from a release that's ahead
  may_take_over: Bool,
}

// If the trail had this path in the release before, it has met all that this stop could take over.
fn stop_at(
  catalog: Catalog,
  place: Place,
  is_forward: Bool,
  sure_from: Size,
  is_new_path: Bool,
) -> Stop {
  Stop {
    place,
    sure_from,
    outgoing: Frozen.of(catalog.outgoing_topics(place)),
    incoming: Frozen.of(catalog.incoming_topics(place, from_later: is_forward)),
    may_take_over: is_new_path and catalog.is_corrected_anywhere(place.path),
  }
}

// Finding a topic's file takes a search of the release. On the way, that's only done where the
// topic may just have moved, so a topic that doesn't exist costs one search and not hundreds.
fn Trail.holds_topic(self, catalog: Catalog) -> Bool {
  @topic is some(topic)
    and @missing_from is none
    and catalog.releases.get(@last_seen.release) is some(release)
    and release.manifest.defines(@last_seen.path, topic)
}

fn Trail.next_move(
  self,
  catalog: Catalog,
  edit copies: Copies,
  release: Release,
  is_target: Bool,
) -> Move {
  proved require @is_sound(catalog) and @heads_for(release.name)
  proved require copies.is_sound(catalog)
  claim copies.is_sound(catalog)

  spec linked = sure_move(catalog, @start, @way, release)
  claim is_right_step(catalog, @pages(), linked, @topic, Step { release, move: result })
  claim if has_correction(catalog, @start, @topic else "", release.name) {
    may_lead(catalog, @start, @topic else "", release.name, result.path)
      and not result.is_doubtful()
  }

  claim if @topic is some(wanted)
      and is_target
      and not @is_topic_overruled
      and release.manifest.has_topic(wanted) {
    step = Step { release, move: result }
    result.basis is :topic_correction
      or step.defines(wanted)
      or may_lead_past(catalog, wanted, @pages(), step)
  }

  page = @page_move(catalog, edit copies, release)
  topic = @topic else return page.move
  var index = TopicIndex(release.manifest)
  @corrected_topic_move(catalog, edit copies, edit index, release, topic, page, is_target)
}

// Where the page itself goes, whatever the topic. `is_said` if a correction of it says so.
data PageMove { move: Move, is_said: Bool }

// A correction comes first here, as it does in runs.stet's `Ground`.
fn Trail.page_move(self, catalog: Catalog, edit copies: Copies, release: Release) -> PageMove {
  proved require @is_sound(catalog) and @heads_for(release.name)
  proved require copies.is_sound(catalog)
  claim copies.is_sound(catalog)

  said = @corrected_move(catalog, edit copies, release, whole_page)
  move = said else @uncorrected_move(catalog, edit copies, release)
  PageMove { move, is_said: said is not none }
}

// For a topic that has no corrections, this is just `topic_move`.
fn Trail.corrected_topic_move(
  self,
  catalog: Catalog,
  edit copies: Copies,
  edit index: TopicIndex,
  release: Release,
  topic: Topic,
  page: PageMove,
  is_target: Bool,
) -> Move {
  proved require @is_sound(catalog) and @heads_for(release.name)
  proved require copies.is_sound(catalog) and index.is_for(release)
  claim copies.is_sound(catalog) and index.is_for(release)

  if @corrected_move(catalog, edit copies, release, topic) is some(move) {
    return Move { ..move, basis: :topic_correction }
  }

  move = @topic_move(catalog, edit index, release, topic, page.move, is_target)

  // It's no gap if a maintainer has said that the page isn't in this release.
  unsure = if move.path is none and not page.is_said { @stops.size } else { move.sure_from }
  @topic_lead(catalog, edit copies, edit index, release, topic, move.path, unsure) else move
}

// The earliest stop's correction wins, since the later stops may have been reached by a wrong link.
fn Trail.corrected_move(
  self,
  catalog: Catalog,
  edit copies: Copies,
  release: Release,
  topic: Str,
) -> Move? {
  proved require @is_sound(catalog) and @heads_for(release.name)
  proved require copies.is_sound(catalog)
  claim copies.is_sound(catalog)
  claim match result {
    some(move) =>
      move.basis is :correction and is_first_met(catalog, @pages(), topic, release.name, move.path)
    none => not meets_correction(catalog, @pages(), topic, release.name)
  }

  claim if has_correction(catalog, @start, topic, release.name) {
    result is some(move)
      and may_lead(catalog, @start, topic, release.name, move.path)
      and not move.is_doubtful()
  }

  for at, stop in @stops {
    invariant every earlier in 0..at {
      not is_corrected_at(catalog, @pages(), earlier, topic, release.name)
    }

    if stop.outgoing.has(topic)
        and catalog.correction(stop.place, topic, release.name) is some(said) {
      return Move { path: said.path, sure_from: stop.sure_from, basis: :correction }
    }

    if stop.may_take_over
        and copies.taken_over(catalog, stop.place, topic, release.name) is some(said) {
      return Move { path: said.path, sure_from: stop.sure_from, basis: :correction }
    }
  }

  none
}

fn Trail.inferred_move(self, catalog: Catalog, release: Release) -> Move {
  if release.name == @start.release { return Move { path: @start.path } }

  // A page that was gone may be back, as after a broken build, or its path may have been reused.
  if @missing_from is not none and not @stays_gone and release.manifest.has(@last_seen.path) {
    return Move { path: @last_seen.path, sure_from: @stops.size }
  }

  if @missing_from is none
      and catalog.inferred_link(@last_seen.release, @last_seen.path, release) is some(link) {
    return Move {
      path: link.path,
      sure_from: if link.is_doubtful { @stops.size } else { @sure_from },
      bridged: @bridged,
    }
  }

  Move { path: none, sure_from: @sure_from }
}

// If several files define the topic, the page's own counterpart is the best, and then one that the
// topic has moved to. The rest may just share its name, so they're a last resort.
fn Trail.topic_move(
  self,
  catalog: Catalog,
  edit index: TopicIndex,
  release: Release,
  topic: Topic,
  page: Move,
  is_target: Bool,
) -> Move {
  proved require index.is_for(release)
  claim index.is_for(release)
  claim Step { release, move: result }.defines(topic)
    or (result == page
      and (@is_topic_overruled or not (is_target and release.manifest.has_topic(topic))))

  claim result.basis == page.basis or result.basis is :topic

  if @is_topic_overruled or not (is_target or @holds_topic(catalog)) { return page }
  if page.path is some(path) and release.manifest.defines(path, topic) {
    is_settled = page.is_doubtful() and index.definers(topic).size == 1
    return if is_settled { Move { ..page, sure_from: 0 } } else { page }
  }

  definers = index.definers(topic)
  if definers.is_empty() { return page }

  heirs = definers.filter(path => not @has_namesake(catalog, release, path, topic))
  takes_any = heirs.is_empty() and (is_target or @started_alone(catalog, topic))
  choices = if takes_any { definers } else { heirs }
  first = choices.first() else return page
  Move {
    path: if choices.has(@start.path) { @start.path } else { first },
    sure_from: if definers.size > 1 { @stops.size } else { 0 },
    basis: :topic,
    drops_corrections: @is_corrected and not @holds_topic(catalog),
  }
}

// Whether this file's topic comes from another page than the trail's, as when many pages have a
// section called "usage".
fn Trail.has_namesake(self, catalog: Catalog, release: Release, path: Str, topic: Topic) -> Bool {
  before = catalog.published(@last_seen.release)
  source = if catalog.links.has((release.name, before.name)) {
    catalog.inferred_link(release.name, path, before)?.path else return false
  } else {
    Text(path)
  }

  source != @last_seen.path and before.manifest.defines(source, topic)
}

// If no other page had this topic at the start, any that has it later is taken to mean the same.
fn Trail.started_alone(self, catalog: Catalog, topic: Topic) -> Bool {
  catalog.published(@start.release).manifest.definers(topic).all(path => path == @start.path)
}

fn Trail.is_overruled_after(self, release: Release, move: Move) -> Bool {
  (move.basis is :topic_correction or @is_topic_overruled)
    and @topic is some(topic)
    and not (move.path is some(path) and release.manifest.defines(path, topic))
}

fn Trail.arrive(edit self, catalog: Catalog, release: Release, move: Move) {
  claim if move.path is some(path) { release.manifest.has(path) }
  claim identical(@way, old @way + [Step { release, move }])
  claim if (old self).is_sound(catalog) { @is_sound(catalog) }

  @way = proof_only(@way + [Step { release, move }])
  by_maintainer = move.basis is :correction | :topic_correction | :topic_lead
  @is_corrected = @is_corrected or by_maintainer
  @sure_from = move.sure_from
  @bridged = move.bridged
  @is_topic_overruled = @is_overruled_after(release, move)
  path = move.path else {
    @missing_from = @missing_from else release.name
    @stays_gone = @stays_gone or by_maintainer
    return
  }

  if not release.manifest.has(path) { panic("a link leads to one of its release's files") }
  is_new_path = path != @last_seen.path or @missing_from is not none
  @last_seen = Place { release: release.name, path }
  @stops.push(stop_at(catalog, @last_seen, @is_forward, move.sure_from, is_new_path))
  @missing_from = none
  @stays_gone = false
}
