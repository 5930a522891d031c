// What a Trail's fields mean, in terms of the way that it has come.
part of trail

spec fn Trail.pages(self) -> [Place] { pages_on(@start, @way) }

spec fn Trail.is_sound(self, catalog: Catalog) -> Bool {
  @stops.size == @pages().size
    and (every at, stop in @stops {
      stop.place == @pages()[at] and stop.has_right_flags(catalog, @is_forward)
    })
    and @knows_last_step()
    and @last_seen == @pages()[@stops.size - 1]
    and @stops[0].sure_from == 0
    and every at, stop in @stops {
      stop.may_take_over
        or not (has_new_path(@pages(), at) and is_corrected_anywhere(catalog, stop.place.path))
    }
}

spec fn Trail.heads_for(self, name: Str) -> Bool { precedes(@start.release, name) == @is_forward }

spec fn Party.is_bound_for(self, catalog: Catalog, name: Str, start: Place) -> Bool {
  @trail.is_sound(catalog) and @trail.start == start and @trail.heads_for(name)
}

spec fn Trail.knows_last_step(self) -> Bool {
  step = @way.last()
    else return @last_seen == @start and @missing_from is none and @sure_from == 0 and @bridged == 0

  path = step.move.path else return @missing_from is not none
  @missing_from is none
    and @last_seen.release == step.release.name
    and @last_seen.path == path
    and @sure_from == step.move.sure_from
    and @bridged == step.move.bridged
}

spec fn is_corrected_anywhere(catalog: Catalog, path: Text) -> Bool {
  any from: Text, topic: Text, to: Text {
    catalog.corrections.row((from, path, topic, to)) is not none
  }
}

// No flag hides a correction.
spec fn Stop.has_right_flags(self, catalog: Catalog, is_forward: Bool) -> Bool {
  finds_sources = every from: Text, path: Text {
    if catalog.corrections.row((from, path, whole_page, @place.release))?.path == @place.path
        and precedes(@place.release, from) == is_forward {
      @incoming.has(whole_page)
    }
  }

  finds_sources and every topic: Text, to: Text {
    if catalog.corrections.row((@place.release, @place.path, topic, to)) is not none {
      @outgoing.has(topic)
    }
  }
}

proof fn overruling_needs_a_correction(catalog: Catalog, start: Place, topic: Topic?, way: [Step]) {
  require is_right_way(catalog, start, topic, way)
  claim if topic is some(wanted) and is_overruled(way, wanted) {
    any step in way {
      any from: Text, path: Text {
        catalog.corrections.row((from, path, wanted, step.release.name)) is not none
      }
    }
  }

  if way.size > 0 {
    overruling_needs_a_correction(catalog, start, topic, way[..way.size - 1])
  }
}

proof fn leading_past_needs_a_correction(
  catalog: Catalog,
  topic: Text,
  pages: [Place],
  step: Step,
) {
  claim if may_lead_past(catalog, topic, pages, step) {
    any from: Text, path: Text, to: Text {
      catalog.corrections.row((from, path, topic, to)) is not none
        and is_between(from, step.release.name, to)
    }
  }
}

// Whether these runs start in published releases, and have every plain copy of a corrected page.
spec fn are_right_runs(catalog: Catalog, path: Text, is_forward: Bool, runs: [Run]) -> Bool {
  (every run in runs { run.starts_right(catalog) })
    and every from: Text, topic: Text, name: Text, to: Text {
      if catalog.corrections.row((from, path, topic, to)) is not none
          and skips(catalog, from, name, to)
          and catalog.releases.row(name) is not none
          and precedes(name, to) == is_forward
          and surely_stays(catalog, Place { release: from, path }, name) {
        any run in runs { run.release == from and run.reaches(name, is_forward) }
      }
    }
}

spec fn Run.starts_right(self, catalog: Catalog) -> Bool {
  catalog.releases.row(@release) is not none and @start == key_of(@release)
}

// Whether no page has a plain copy that takes the step from this place to the release `name`.
spec fn ends_plain_copies(catalog: Catalog, from: Place, name: Text, is_forward: Bool) -> Bool {
  every first: Text, last: Text {
    if is_in_order(first, from.release, name, is_forward)
        and is_in_order(from.release, name, last, is_forward)
        and key_of(from.release) != key_of(name) {
      not surely_stays(catalog, Place { release: first, path: from.path }, last)
    }
  }
}

spec fn Run.keeps_plain_copies(
  self,
  was: Run,
  catalog: Catalog,
  path: Text,
  is_forward: Bool,
) -> Bool {
  @release == was.release and @start == was.start and every name: Text {
    if was.reaches(name, is_forward)
        and surely_stays(catalog, Place { release: @release, path }, name) {
      @reaches(name, is_forward)
    }
  }
}

spec fn Run.reaches(self, name: Text, is_forward: Bool) -> Bool {
  if is_forward { key_of(name) < @end } else { @end < key_of(name) }
}

spec fn are_right_targets(
  catalog: Catalog,
  place: Place,
  topic: Text,
  targets: Map<Text, Target>,
) -> Bool {
  every to, target in targets {
    target.key == key_of(to) and may_lead(catalog, place, topic, to, target.path)
  }
}

spec fn Search.is_for_page(self) -> Bool { @topic == whole_page and not @only_definers }

// Only a correction that leads onward may join a page to a file that the search doesn't allow.
spec fn Search.may_join_to(
  self,
  catalog: Catalog,
  page: Place,
  release: Release,
  path: Text,
) -> Bool {
  other = Place { release: release.name, path }
  may_join(catalog, @topic, page, other)
    or (may_join(catalog, @topic, other, page) and @allows(release, path))
}

// Nothing that's remembered hides a correction or a plain copy, or makes one up.
spec fn Copies.is_sound(self, catalog: Catalog) -> Bool {
  (every key, runs in @known_runs { are_right_runs(catalog, key.1, key.2, runs.value) })
    and (every key, targets in @known_targets {
      are_right_targets(catalog, key.1, key.2, targets.value)
    })
    and every key, paths in @known_sources {
      catalog.has_all_led_to(key.0, key.1, key.2, paths.value)
    }
}
