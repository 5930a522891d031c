// NOTES.md's rules about counterparts, as `follow` claims them. They read the stored rows directly,
// and share only the order of versions with the search. Copies are bounded from both sides:
// `takes_over` has corrections that a page must take over, and `may_lead` all that it could.
part of trail

// A release that a request passes or ends in, and where the page is there.
pub spec data Step { release: Release, move: Move }

// Whether each step follows from those before it.
spec fn is_right_way(catalog: Catalog, start: Place, topic: Topic?, way: [Step]) -> Bool {
  step = way.last() else return true
  before = way[..way.size - 1]
  is_right_way(catalog, start, topic, before)
    and is_right_step(
      catalog,
      pages_on(start, before),
      sure_move(catalog, start, before, step.release),
      topic,
      step,
    )
}

// `pages` are those that the request has passed through, and `linked` is where a sure link leads.
spec fn is_right_step(
  catalog: Catalog,
  pages: [Place],
  linked: Move?,
  topic: Topic?,
  step: Step,
) -> Bool {
  (to, move) = (step.release.name, step.move)
  if move.basis is :topic_correction {
    return topic is some(wanted) and is_first_met(catalog, pages, wanted, to, move.path)
  }

  if topic is some(wanted) {
    if meets_correction(catalog, pages, wanted, to) { return false }
    if move.basis is :topic_lead { return may_settle(catalog, wanted, pages, step) }
    if step.defines(wanted) { return true }
  }

  is_right_for_page(catalog, pages, linked, step)
}

// Whether a correction of the topic, from the other side or to a copy, may bear out this step.
spec fn may_settle(catalog: Catalog, topic: Topic, pages: [Place], step: Step) -> Bool {
  path = step.move.path
    else return not step.release.manifest.has_topic(topic) and any other: Text {
      any page in pages {
        may_lead_elsewhere(catalog, topic, Place { release: step.release.name, path: other }, page)
      }
    }

  may_lead_back(catalog, topic, pages, step) or any page in pages {
    are_joined(catalog, topic, page, Place { release: step.release.name, path })
  }
}

// Whether a page on the way has a correction of the topic that leads onward, past this step's
// release, to the same path as the step.
spec fn may_lead_past(catalog: Catalog, topic: Text, pages: [Place], step: Step) -> Bool {
  step.move.basis is :topic_lead and step.move.path is some(path) and any page in pages {
    may_join(catalog, topic, page, Place { release: step.release.name, path })
  }
}

spec fn is_right_for_page(catalog: Catalog, pages: [Place], linked: Move?, step: Step) -> Bool {
  (to, move) = (step.release.name, step.move)
  if move.basis is :correction and is_first_met(catalog, pages, whole_page, to, move.path) {
    return true
  }

  not meets_correction(catalog, pages, whole_page, to)
    and is_right_without_correction(catalog, pages, linked, step)
}

// On the way back, a correction that was made in the other direction beats a doubt or a gap. So it
// counts for a page that one of those separates from this release, and for no other. So does one in
// either direction, by a copy of the page that it leads to, if there's none of the first kind.
spec fn is_right_without_correction(
  catalog: Catalog,
  pages: [Place],
  linked: Move?,
  step: Step,
) -> Bool {
  unsure = pages.first_items(linked.map(it => max(it.sure_from, it.bridged)) else pages.size)
  if step.move.basis is :correction and may_lead_back(catalog, whole_page, unsure, step) {
    return true
  }

  if any page in unsure { is_led_to_from(catalog, pages[0], page, step.release) } { return false }

  if step.move.basis is :correction and step.move.path is some(path) and any page in unsure {
    are_joined(catalog, whole_page, page, Place { release: step.release.name, path })
  } {
    return true
  }

  link = linked else return true
  if step.move.basis is not :correction { return step.move == link }
  step.move.path is none and link.path is some(path) and any page in unsure {
    may_lead_elsewhere(catalog, whole_page, Place { release: step.release.name, path }, page)
  }
}

// Whether a correction leads a page of this release to `page`, which the request has passed.
spec fn is_led_to_from(catalog: Catalog, start: Place, page: Place, release: Release) -> Bool {
  (page == start or is_between(start.release, page.release, release.name))
    and has_source(catalog, page, release)
}

spec fn has_source(catalog: Catalog, page: Place, release: Release) -> Bool {
  any path, _ in release.manifest.files { is_source(catalog, release.name, path, page) }
}

// Whether a correction holds for this path in this release, and any that may hold leads to `page`.
spec fn is_source(catalog: Catalog, release: Text, path: Text, page: Place) -> Bool {
  source = Place { release, path }
  has_correction(catalog, source, whole_page, page.release)
    and may_be_source(catalog, whole_page, release, path, page)
    and every said: Text? {
      if may_lead(catalog, source, whole_page, page.release, said) { said == page.path }
    }
}

spec fn may_be_source(
  catalog: Catalog,
  topic: Text,
  release: Text,
  path: Text,
  page: Place,
) -> Bool {
  may_lead(catalog, Place { release, path }, topic, page.release, page.path)
}

spec fn may_lead_back(catalog: Catalog, topic: Text, pages: [Place], step: Step) -> Bool {
  step.move.path is some(path)
    and any page in pages { may_be_source(catalog, topic, step.release.name, path, page) }
}

// Whether a correction may lead `source` past the release of `page`, to a page at that path.
spec fn may_join(catalog: Catalog, topic: Text, source: Place, page: Place) -> Bool {
  any to: Text {
    is_between(source.release, page.release, to) and may_lead(catalog, source, topic, to, page.path)
  }
}

spec fn are_joined(catalog: Catalog, topic: Text, page: Place, other: Place) -> Bool {
  may_join(catalog, topic, page, other) or may_join(catalog, topic, other, page)
}

// Whether a correction may lead `source` to something other than `page`, in that page's release.
spec fn may_lead_elsewhere(catalog: Catalog, topic: Text, source: Place, page: Place) -> Bool {
  any said: Text? {
    said != page.path and may_lead(catalog, source, topic, page.release, said)
  }
}

spec fn Step.defines(self, topic: Str) -> Bool {
  @move.path is some(path)
    and @release.manifest.files.get(path) is some(file)
    and file.topics.has(topic)
}

spec fn pages_on(start: Place, way: [Step]) -> [Place] {
  claim result.size > 0 and result[0] == start

  step = way.last() else return [start]
  before = pages_on(start, way[..way.size - 1])
  if step.move.path is some(path) {
    before + [Place { release: step.release.name, path }]
  } else {
    before
  }
}

// The first of the releases at the end of the way that don't have the page.
spec fn first_missing(way: [Step]) -> Text? {
  step = try way.last()
  if step.move.path is not none { return none }
  first_missing(way[..way.size - 1]) else step.release.name
}

// Where the page goes next by a sure link, which adds no doubt and removes none.
spec fn sure_move(catalog: Catalog, start: Place, way: [Step], to: Release) -> Move? {
  if to.name == start.release { return Move { path: start.path } }
  step = way.last() else return Move { path: try sure_link(catalog, start.release, start.path, to) }
  path = try sure_link(catalog, step.release.name, try step.move.path, to)
  Move { path, sure_from: step.move.sure_from, bridged: step.move.bridged }
}

// A page that has no stored link stays at its path, if that's still there.
spec fn sure_link(catalog: Catalog, from: Str, path: Text, to: Release) -> Text? {
  if catalog.links.row((from, to.name)) is some(links) and links.by_path.get(path) is some(link) {
    return if link.is_doubtful { none } else { link.path }
  }

  if to.manifest.files.has(path) { path } else { none }
}

// Whether a correction to `to` holds for one of these pages.
spec fn meets_correction(catalog: Catalog, pages: [Place], topic: Text, to: Text) -> Bool {
  any at in 0..pages.size { is_corrected_at(catalog, pages, at, topic, to) }
}

// If a page had its path before, what it takes over was met there.
spec fn is_corrected_at(catalog: Catalog, pages: [Place], at: Int, topic: Text, to: Text) -> Bool {
  page = pages.get(at) else return false
  catalog.corrections.row((page.release, page.path, topic, to)) is not none
    or (has_new_path(pages, at) and takes_over(catalog, page, topic, to))
}

spec fn has_new_path(pages: [Place], at: Int) -> Bool {
  at == 0 or pages.get(at - 1)?.path != pages.get(at)?.path
}

spec fn has_correction(catalog: Catalog, page: Place, topic: Text, to: Text) -> Bool {
  catalog.corrections.row((page.release, page.path, topic, to)) is not none
    or takes_over(catalog, page, topic, to)
}

// Whether this published page is plainly a copy of one that has a correction to `to`.
spec fn takes_over(catalog: Catalog, page: Place, topic: Text, to: Text) -> Bool {
  catalog.releases.row(page.release) is not none and any from: Text {
    catalog.corrections.row((from, page.path, topic, to)) is not none
      and skips(catalog, from, page.release, to)
      and surely_stays(catalog, Place { release: from, path: page.path }, page.release)
  }
}

// Whether sure links keep a page at its path as far as `last`, and no maintainer has moved it.
// A page also has copies past a doubt that a maintainer has settled, which this leaves out.
spec fn surely_stays(catalog: Catalog, page: Place, last: Text) -> Bool {
  is_forward = precedes(page.release, last)
  is_linked = every from: Text, to: Text {
    if is_in_order(page.release, from, to, is_forward)
        and is_in_order(from, to, last, is_forward)
        and catalog.releases.row(to) is some(release) {
      sure_link(catalog, from, page.path, release) == page.path
    }
  }

  is_linked and every from: Text, to: Text {
    if is_in_order(page.release, to, last, is_forward)
        and is_in_order(from, to, last, is_forward)
        and to != page.release
        and catalog.corrections.row((from, page.path, whole_page, to)) is some(said) {
      said.path == page.path
    }
  }
}

spec fn is_in_order(first: Str, second: Str, third: Str, is_forward: Bool) -> Bool {
  if is_forward {
    not precedes(second, first) and not precedes(third, second)
  } else {
    not precedes(first, second) and not precedes(second, third)
  }
}

// Whether a correction leads one of these pages to `path`, and none holds for a page before it.
spec fn is_first_met(catalog: Catalog, pages: [Place], topic: Text, to: Text, path: Text?) -> Bool {
  any at in 0..pages.size {
    may_lead(catalog, pages[at], topic, to, path)
      and every earlier in 0..at { not is_corrected_at(catalog, pages, earlier, topic, to) }
  }
}

// Whether the page's own correction says `path`, or it has none, and one that it may take over
// does.
spec fn may_lead(catalog: Catalog, page: Place, topic: Text, to: Text, path: Text?) -> Bool {
  if catalog.corrections.row((page.release, page.path, topic, to)) is some(own) {
    return own.path == path
  }

  any from: Text {
    catalog.corrections.row((from, page.path, topic, to)) is some(said)
      and said.path == path
      and skips(catalog, from, page.release, to)
  }
}

// Whether a correction from one release to another skips `name`. A draft's has no copies.
spec fn skips(catalog: Catalog, from: Text, name: Text, to: Text) -> Bool {
  catalog.releases.row(from) is not none and is_between(from, name, to)
}

// Whether a correction of the topic has led this way to where it isn't defined, and the way hasn't
// come to a file that defines it since.
spec fn is_overruled(way: [Step], topic: Topic) -> Bool {
  step = way.last() else return false
  not step.defines(topic)
    and (step.move.basis is :topic_correction or is_overruled(way[..way.size - 1], topic))
}

// Whether no correction of this topic leads to `target` or to a release on the way, or skips it.
spec fn is_uncorrected(catalog: Catalog, topic: Text, start: Text, target: Text) -> Bool {
  every from: Text, path: Text, to: Text {
    if to == target or is_between(start, to, target) or is_between(from, target, to) {
      catalog.corrections.row((from, path, topic, to)) is none
    }
  }
}

// Whether it's where a right way ends, and in a file that the release has, if in any.
spec fn Counterpart.is_right_in(
  self,
  catalog: Catalog,
  start: Place,
  topic: Topic?,
  release: Release,
) -> Bool {
  is_right_way(catalog, start, topic, @way)
    and identical(@way.last(), some(Step { release, move: @move }))
    and (if @move.path is some(path) { release.manifest.has(path) } else { true })
}
