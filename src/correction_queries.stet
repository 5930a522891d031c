// What a search asks about the corrections as they were made. The trail's copies.stet adds the ones
// that pages take over.
part of catalog

// Whether a correction joins this release to another of the series, in either direction.
pub fn Catalog.is_corrected_within(self, name: Str, series: Series) -> Bool {
  for row in @corrections.all_with_key(it => it.release, name) {
    if series.has(source_release(row.key())) and series.has(target_release(row.key())) {
      return true
    }
  }

  false
}

// The correction that a maintainer made at this very place.
pub fn Catalog.correction(self, from: Place, topic: Str, to: Str) -> Correction? {
  @corrections.get((from.release, from.path, topic, to))
}

// Each release or draft whose page at this path is at one end of a correction, with the farthest
// other end in that direction.
pub fn Catalog.spans(self, path: Str, is_forward: Bool) -> Map<Text, Text> {
  claim every from: Text, topic: Text, to: Text {
    if @corrections.row((from, path, topic, to)) is not none {
      spans_to(result, from, to, is_forward)
    }
  }

  made = @corrections.all_by(it => it.source).under(path).keys()
  received = @corrections.all_by(it => it.target).under(path).keys()
  ends = made.map(key => (source_release(key), target_release(key)))
    + received.map(key => (target_release(key), source_release(key)))
  prove every at, key in made { ends[at] == (source_release(key), target_release(key)) }
  var spans = Map<Text, Text>()
  for at, pair in ends {
    invariant every done in ends[..at] { spans_to(spans, done.0, done.1, is_forward) }

    (from, to) = pair
    if comes_before(sort_key(spans.get(from) else from), sort_key(to), is_forward) {
      spans[from] = to
    }
  }

  spans
}

pub spec fn spans_to(spans: Map<Text, Text>, from: Text, to: Text, is_forward: Bool) -> Bool {
  last = spans.get(from) else from
  if is_forward { not precedes(last, to) } else { not precedes(to, last) }
}

// Whether a published page at this path, in a later release or else an earlier one, has been
// corrected to anything but this place.
pub fn Catalog.is_moved(self, place: Place, from_later: Bool) -> Bool {
  claim if result {
    any from: Text {
      @corrections.row((from, place.path, whole_page, place.release)) is some(said)
        and said.path != place.path
        and (if from_later { precedes(place.release, from) } else { precedes(from, place.release) })
    }
  }

  here = sort_key(place.release)
  @corrected_in(place.path, whole_page, place.release).any(from => {
    @correction(Place { ..place, release: from }, whole_page, place.release)?.path != place.path
      and @releases.has(from)
      and comes_before(here, sort_key(from), is_forward: from_later)
  })
}

// The releases and drafts in which this path has a correction to `to`, oldest first.
fn Catalog.corrected_in(self, path: Str, topic: Str, to: Str) -> List<Text> {
  claim every from in result { @corrections.row((from, path, topic, to)) is not none }
  claim every from: Text {
    if @corrections.row((from, path, topic, to)) is not none { result.has(from) }
  }

  keys = @corrections.all_by(it => it.source).under((path, topic, to)).keys()
  prove every key in keys {
    source_path(key) == path and topic_of(key) == topic and target_release(key) == to
  }

  prove every from: Text {
    if @corrections.row((from, path, topic, to)) is not none { keys.has((from, path, topic, to)) }
  }

  keys.map(key => source_release(key))
}

// The paths that maintainers have led to this place, from later releases or else from earlier ones.
pub fn Catalog.source_paths(self, place: Place, topic: Text, from_later: Bool) -> List<Text> {
  claim @has_all_led_to(place, topic, from_later, result)

  Set.of(@corrections_to(place, topic, from_later).map(key => source_path(key))).keys()
}

pub spec fn Catalog.has_all_led_to(
  self,
  place: Place,
  topic: Text,
  from_later: Bool,
  paths: [Text],
) -> Bool {
  every from: Text, path: Text {
    if @corrections.row((from, path, topic, place.release))?.path == place.path
        and precedes(place.release, from) == from_later {
      paths.has(path)
    }
  }
}

fn Catalog.corrections_to(
  self,
  place: Place,
  topic: Text,
  from_later: Bool,
) -> List<corrections.Key> {
  claim every from: Text, path: Text {
    if @corrections.row((from, path, topic, place.release))?.path == place.path
        and precedes(place.release, from) == from_later {
      result.has((from, path, topic, place.release))
    }
  }

  target = (place.path, place.release, Int(from_later), topic)
  @corrections.all_with_key(it => it.target, target).keys()
}

// Whether a correction starts from this path in any release, or leads to it.
pub fn Catalog.is_corrected_anywhere(self, path: Str) -> Bool {
  claim every from: Text, topic: Text, to: Text {
    if @corrections.row((from, path, topic, to)) is not none { result }
  }

  not @corrections.all_by(it => it.source).under(path).limit(1).keys().is_empty()
    or not @corrections.all_by(it => it.target).under(path).limit(1).keys().is_empty()
}

// The releases for which this page has a correction of its own, of this topic.
pub fn Catalog.corrected_toward(self, place: Place, topic: Str) -> List<Text> {
  @corrections.all()
    .under((place.release, place.path, topic))
    .keys()
    .map(key => target_release(key))
}

// The topics that have a correction on any page.
pub fn Catalog.corrected_topics(self) -> Set<Text> {
  var topics = Set<Text>()
  for row in @corrections.all() { topics.add(topic_of(row.key())) }
  topics
}

// The topics for which this page has a correction of its own, which may include `whole_page`.
pub fn Catalog.outgoing_topics(self, place: Place) -> Set<Text> {
  claim every topic: Text, to: Text {
    if @corrections.row((place.release, place.path, topic, to)) is not none { result.has(topic) }
  }

  Set.of(@corrections.all().under((place.release, place.path)).keys().map(key => topic_of(key)))
}

// The topics, or `whole_page`, of the corrections that lead to this place from a later release, or
// else from an earlier one.
pub fn Catalog.incoming_topics(self, place: Place, from_later: Bool) -> Set<Text> {
  claim every from: Text, path: Text {
    if @corrections.row((from, path, whole_page, place.release))?.path == place.path
        and precedes(place.release, from) == from_later {
      result.has(whole_page)
    }
  }

  prefix = (place.path, place.release, Int(from_later))
  if @corrections.all_by(it => it.target).under(prefix).limit(1).keys().is_empty() { return Set() }

  // Whole pages come first, and thousands may have been merged into this one, so they aren't read.
  of_page = (place.path, place.release, Int(from_later), Text(whole_page))
  keys = @corrections.all_by(it => it.target).under(prefix).after(of_page).keys()
  var topics = Set.of(keys.map(key => topic_of(key)))
  if not @corrections.all_with_key(it => it.target, of_page).limit(1).keys().is_empty() {
    topics.add(whole_page)
  }

  topics
}
