// Follows a page, or a topic on it, from one release to another, through each release in between.
import ./catalog { Catalog, Place, Release }
import ./manifest { Topic }

// Where the trail leads in one release. It has no path if the page is gone from there.
pub data Move { path: Text?, is_doubtful: Bool = false }

pub data Counterpart {
  move: Move,
  last_seen: Place,     // the page in the last release on the way that has it
  missing_from: Text?,  // the release after that, if the page is gone
}

// `start` has to be a published file, and `target` a published release.
pub fn follow(catalog: Catalog, start: Place, topic: Topic?, target: Release) -> Counterpart {
  // A requested topic leads to a file that defines it, if the release has one.
  claim if topic is some(wanted) and target.manifest.has_topic(wanted) {
    result.move.path is some(path) and target.manifest.defines(path, wanted)
  }

  // Nobody is sent to a file that isn't there.
  claim if result.move.path is some(path) { target.manifest.has(path) }

  var trail = Trail { start, topic, last_seen: start }
  for release in catalog.between(start.release, target.name) {
    trail.arrive(
      release,
      trail.next_move(catalog, release, seeks_topic: trail.holds_topic(catalog)),
    )
  }

  move = trail.next_move(catalog, target, seeks_topic: true)
  trail.arrive(target, move)
  Counterpart { move, last_seen: trail.last_seen, missing_from: trail.missing_from }
}

type Trail {
  start: Place,
  topic: Topic?,
  last_seen: Place,
  missing_from: Text? = none,
  is_doubtful: Bool = false,  // One doubtful link makes the rest of the trail doubtful.
}

// Finding a topic's file takes a search of the release. On the way, that's only done where the
// topic may just have moved, so a topic that doesn't exist costs one search and not hundreds.
fn Trail.holds_topic(self, catalog: Catalog) -> Bool {
  @topic is some(topic)
    and @missing_from is none
    and catalog.releases.get(@last_seen.release) is some(release)
    and release.manifest.defines(@last_seen.path, topic)
}

fn Trail.next_move(self, catalog: Catalog, release: Release, seeks_topic: Bool) -> Move {
  page = @inferred_move(catalog, release)
  if seeks_topic and @topic is some(topic) { @topic_move(release, topic, page) } else { page }
}

fn Trail.inferred_move(self, catalog: Catalog, release: Release) -> Move {
  if release.name == @start.release { return Move { path: @start.path } }

  // A page that was gone may be back, as after a broken build, or its path may have been reused.
  if @missing_from is not none and release.manifest.has(@last_seen.path) {
    return Move { path: @last_seen.path, is_doubtful: true }
  }

  if @missing_from is none
      and catalog.inferred_link(@last_seen.release, @last_seen.path, release) is some(link) {
    return Move { path: link.path, is_doubtful: @is_doubtful or link.is_doubtful }
  }

  Move { path: none, is_doubtful: @is_doubtful }
}

// If several files define the topic, the page's own counterpart is the best, and then its old path.
fn Trail.topic_move(self, release: Release, topic: Topic, page: Move) -> Move {
  if page.path is some(path) and release.manifest.defines(path, topic) {
    return Move {
      ..page,
      is_doubtful: page.is_doubtful and release.manifest.definers(topic).size > 1,
    }
  }

  definers = release.manifest.definers(topic)
  first = definers.first() else return page
  Move {
    path: if release.manifest.defines(@start.path, topic) { @start.path } else { first },
    is_doubtful: definers.size > 1,
  }
}

fn Trail.arrive(edit self, release: Release, move: Move) {
  claim if move.path is some(path) { release.manifest.has(path) }

  @is_doubtful = move.is_doubtful
  path = move.path else {
    @missing_from = @missing_from else release.name
    return
  }

  if not release.manifest.has(path) { panic("a link leads to one of its release's files") }
  @last_seen = Place { release: release.name, path }
  @missing_from = none
}
