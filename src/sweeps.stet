// Finds many counterparts of one page in one pass, as a history does. Each is what `follow` would
// find, but a page with tangled corrections is too slow to follow a thousand times.
part of trail

// The counterpart in each published release, oldest first. `start` has to be a published file.
pub fn follow_everywhere(
  catalog: Catalog,
  start: Place,
  topic: Topic?,
) -> List<(Release, Counterpart)> {
  claim every pair in result { pair.1.is_right_in(catalog, start, topic, pair.0) }

  (releases, own) = (catalog.in_order(), catalog.published(start.release))
  earlier = releases.filter(release => is_earlier(release.name, own.name))
  later = releases.filter(release => is_earlier(own.name, release.name))
  follow_through(catalog, start, topic, earlier.reversed()).reversed()
    + follow_through(catalog, start, topic, [own])
    + follow_through(catalog, start, topic, later)
}

// `ahead` has the releases in one direction, from the nearest on.
fn follow_through(
  catalog: Catalog,
  start: Place,
  topic: Topic?,
  ahead: [Release],
) -> List<(Release, Counterpart)> {
  proved require every one in ahead {
    every other in ahead {
      precedes(start.release, one.name) == precedes(start.release, other.name)
    }
  }

  claim every pair in result { pair.1.is_right_in(catalog, start, topic, pair.0) }

  last = ahead.last() else return []
  var copies = Copies {}, trail = Trail.new(catalog, start, topic, last.name)
  var found = List<(Release, Counterpart)>()
  for release in ahead {
    invariant trail.is_sound(catalog) and is_right_way(catalog, start, topic, trail.way)
    invariant every pair in found { pair.1.is_right_in(catalog, start, topic, pair.0) }

    // A topic may lead elsewhere in the release that was asked for than in one on the way.
    var ending = copy trail
    move = trail.next_move(catalog, edit copies, release, is_target: true)
    ending.arrive(catalog, release, move)
    found.push((release, ending.counterpart(move)))

    onward = trail.next_move(catalog, edit copies, release, is_target: false)
    trail.arrive(catalog, release, onward)
  }

  found
}
