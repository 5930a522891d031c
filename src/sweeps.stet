// Finds many counterparts of one page in one pass, as a history does. Each is what `follow` would
// find, but a page with tangled corrections is too slow to follow a thousand times.
part of trail

// The counterpart in each published release, oldest first. `start` has to be a published file.
pub fn follow_everywhere(
  catalog: Catalog,
  start: Place,
  topic: Topic?,
) -> List<(Release, Counterpart)> {
  claim every pair in result { pair.1.is_right_in(catalog, start, topic, pair.0) }

  (releases, own) = (catalog.in_order(), catalog.published(start.release))
  earlier = releases.filter(release => is_earlier(release.name, own.name))
  later = releases.filter(release => is_earlier(own.name, release.name))
  follow_through(catalog, start, topic, earlier.reversed()).reversed()
    + follow_through(catalog, start, topic, [own])
    + follow_through(catalog, start, topic, later)
}

// `ahead` has the releases in one direction, from the nearest on.
fn follow_through(
  catalog: Catalog,
  start: Place,
  topic: Topic?,
  ahead: [Release],
) -> List<(Release, Counterpart)> {
  proved require every one in ahead {
    every other in ahead {
      precedes(start.release, one.name) == precedes(start.release, other.name)
    }
  }

  claim every pair in result { pair.1.is_right_in(catalog, start, topic, pair.0) }

  last = ahead.last() else return []
  var copies = Copies {}, trail = Trail.new(catalog, start, topic, last.name)
  var found = List<(Release, Counterpart)>()
  for release in ahead {
    invariant trail.is_sound(catalog) and is_right_way(catalog, start, topic, trail.way)
    invariant every pair in found { pair.1.is_right_in(catalog, start, topic, pair.0) }

    // A topic may lead elsewhere in the release that was asked for than in one on the way.
    var ending = copy trail
    move = trail.next_move(catalog, edit copies, release, is_target: true)
    ending.arrive(catalog, release, move)
    found.push((release, ending.counterpart(move)))

    onward = trail.next_move(catalog, edit copies, release, is_target: false)
    trail.arrive(catalog, release, onward)
  }

  found
}

// The counterpart of each of these topics in `target`.
pub fn follow_topics(
  catalog: Catalog,
  start: Place,
  topics: [Topic],
  target: Release,
) -> Map<Topic, Counterpart> {
  var found = Map<Topic, Counterpart>()
  if topics.is_empty() { return found }

  var sweep = Sweep { copies: Copies {}, corrected: catalog.corrected_topics(Set.of(topics)) }
  var parties: List<Party> = [
    Party { trail: Trail.new(catalog, start, none, target.name), topics: copy topics },
  ]
  for release in catalog.between(start.release, target.name) {
    var next = List<Party>()
    for party in take parties {
      next.append(sweep.advance(catalog, party, release, is_target: false))
    }

    parties = next
  }

  for party in take parties {
    for part in sweep.advance(catalog, party, target, is_target: true) {
      for topic in part.topics { found[topic] = part.trail.counterpart(part.move) }
    }
  }

  found
}

// Topics that have come the same way, and so share a trail. Its `topic` is set to each in turn.
data Party { trail: Trail, topics: List<Topic>, move: Move = Move { path: none } }

// `corrected` has each topic that has corrections, with the releases that they lead to.
data Sweep { copies: Copies, corrected: Map<Text, Set<Text>> }

// Moves a party to the next release, where its topics may go different ways.
fn Sweep.advance(
  edit self,
  catalog: Catalog,
  take party: Party,
  release: Release,
  is_target: Bool,
) -> List<Party> {
  var trail = take party.trail
  page = trail.page_move(catalog, edit @copies, release)
  var ways = Map<(Move, Bool), List<Topic>>()
  for topic in party.topics {
    trail.topic = topic
    move = @next_move(catalog, trail, release, topic, page, is_target)
    ways.get_or_insert((move, trail.is_overruled_after(release, move)), []).push(topic)
  }

  // Most parties stay together, so the last takes the trail and doesn't copy it.
  var parts = ways.entry_list()
  last = parts.pop() else return []
  var parties = parts.map(part => Party.after(catalog, copy trail, release, part.key.0, part.value))
  parties.push(Party.after(catalog, trail, release, last.key.0, last.value))
  parties
}

fn Party.after(
  catalog: Catalog,
  take trail: Trail,
  release: Release,
  move: Move,
  topics: [Topic],
) -> Party {
  trail.topic = topics[0]
  trail.arrive(catalog, release, move)
  Party { trail, topics: copy topics, move }
}

// This is `Trail.next_move`, without the searches for corrections that the topic doesn't have.
fn Sweep.next_move(
  edit self,
  catalog: Catalog,
  trail: Trail,
  release: Release,
  topic: Topic,
  page: PageMove,
  is_target: Bool,
) -> Move {
  corrected_to = @corrected.get(topic)
    else return trail.topic_move(catalog, release, topic, page.move, is_target)

  if corrected_to.has(release.name)
      and trail.corrected_move(catalog, edit @copies, release, topic) is some(move) {
    return Move { ..move, basis: :topic_correction }
  }

  move = trail.topic_move(catalog, release, topic, page.move, is_target)
  trail.topic_lead(catalog, edit @copies, release, topic, move.path, trail.unsure(page, move))
    else move
}
