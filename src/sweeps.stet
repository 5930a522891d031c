// Finds many counterparts of one page in one pass, as a history does. Each is what `follow` would
// find, but a page with tangled corrections is too slow to follow a thousand times.
part of trail

// The counterpart in each published release, oldest first. `start` has to be a published file.
pub fn follow_everywhere(
  catalog: Catalog,
  start: Place,
  topic: Topic?,
) -> List<(Release, Counterpart)> {
  claim every pair in result { pair.1.is_right_in(catalog, start, topic, pair.0) }

  (releases, own) = (catalog.in_order(), catalog.published(start.release))
  earlier = releases.filter(release => is_earlier(release.name, own.name))
  later = releases.filter(release => is_earlier(own.name, release.name))
  follow_through(catalog, start, topic, earlier.reversed()).reversed()
    + follow_through(catalog, start, topic, [own])
    + follow_through(catalog, start, topic, later)
}

// `ahead` has the releases in one direction, from the nearest on.
fn follow_through(
  catalog: Catalog,
  start: Place,
  topic: Topic?,
  ahead: [Release],
) -> List<(Release, Counterpart)> {
  proved require every one in ahead {
    every other in ahead {
      precedes(start.release, one.name) == precedes(start.release, other.name)
    }
  }

  claim every pair in result { pair.1.is_right_in(catalog, start, topic, pair.0) }

  last = ahead.last() else return []
  var copies = Copies {}, trail = Trail.new(catalog, start, topic, last.name)
  var found = List<(Release, Counterpart)>()
  for release in ahead {
    invariant trail.is_sound(catalog) and is_right_way(catalog, start, topic, trail.way)
    invariant every pair in found { pair.1.is_right_in(catalog, start, topic, pair.0) }

    // A topic may lead elsewhere in the release that was asked for than in one on the way.
    var ending = copy trail
    move = trail.next_move(catalog, edit copies, release, is_target: true)
    ending.arrive(catalog, release, move)
    found.push((release, ending.counterpart(move)))

    onward = trail.next_move(catalog, edit copies, release, is_target: false)
    trail.arrive(catalog, release, onward)
  }

  found
}

// The counterpart of each of these topics in `target`.
pub fn follow_topics(
  catalog: Catalog,
  start: Place,
  topics: [Topic],
  target: Release,
) -> Map<Topic, Counterpart> {
  var found = Map<Topic, Counterpart>()
  if topics.is_empty() { return found }

  var copies = Copies {}, parties = List<Party>()
  trail = Trail.new(catalog, start, none, target.name)
  parties.push(Party { trail, topics: copy topics, move: Move { path: start.path } })
  (corrected, passed) = (catalog.corrected_topics(), catalog.between(start.release, target.name))
  for at, release in passed + [target] {
    invariant copies.is_sound(catalog)
    invariant every party in parties { party.is_bound_for(catalog, target.name, start) }

    is_target = at == passed.size
    var next = List<Party>(), index = TopicIndex(release.manifest, topics)
    for party in take parties {
      invariant copies.is_sound(catalog) and index.is_for(release)
      invariant every part in next { part.is_bound_for(catalog, target.name, start) }

      next.append(party.advance(catalog, edit copies, edit index, corrected, release, is_target))
    }

    parties = next
  }

  for party in parties {
    for topic in party.topics { found[topic] = party.trail.counterpart(party.move) }
  }

  found
}

// Topics that have come the same way, and so share a trail, whose `topic` is set to each in turn.
// `move` is the last that they made.
data Party { trail: Trail, topics: List<Topic>, move: Move }

// Goes on to the next release, where the topics may part ways. Only those in `corrected` have
// corrections to look for.
fn Party.advance(
  take self,
  catalog: Catalog,
  edit copies: Copies,
  edit index: TopicIndex,
  corrected: Set<Text>,
  release: Release,
  is_target: Bool,
) -> List<Party> {
  proved require @trail.is_sound(catalog) and @trail.heads_for(release.name)
  proved require copies.is_sound(catalog) and index.is_for(release)
  claim copies.is_sound(catalog) and index.is_for(release)
  claim every party in result {
    party.is_bound_for(catalog, release.name, (old @trail).start)
  }

  var trail = take @trail
  page = trail.page_move(catalog, edit copies, release)
  var ways = Map<(Move, Bool), List<Topic>>()
  for topic in @topics {
    trail.topic = topic
    move = if corrected.has(topic) {
      trail.corrected_topic_move(catalog, edit copies, edit index, release, topic, page, is_target)
    } else {
      trail.topic_move(catalog, edit index, release, topic, page.move, is_target)
    }

    ways.get_or_insert((move, trail.is_overruled_after(release, move)), []).push(topic)
  }

  // Most parties stay together, so the last takes the trail and doesn't copy it.
  var parts = ways.entry_list()
  last = parts.pop() else panic("a party has a topic")
  var parties = parts.map(part => Party.after(catalog, copy trail, release, part.key.0, part.value))
  parties.push(Party.after(catalog, trail, release, last.key.0, last.value))
  parties
}

fn Party.after(
  catalog: Catalog,
  take trail: Trail,
  release: Release,
  move: Move,
  topics: [Topic],
) -> Party {
  trail.topic = topics[0]
  trail.arrive(catalog, release, move)
  Party { trail, topics: copy topics, move }
}
