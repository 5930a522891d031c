// What a Trail's fields mean, in terms of the way that it has come.
part of trail

spec fn Trail.pages(self) -> [Place] { pages_on(@start, @way) }

spec fn Trail.is_sound(self, catalog: Catalog) -> Bool {
  @stops.size == @pages().size
    and (every at, stop in @stops {
      stop.place == @pages()[at] and stop.has_right_flags(catalog, @is_forward)
    })
    and @knows_last_step()
    and @last_seen == @pages()[@stops.size - 1]
    and @stops[0].sure_from == 0
    and every at, stop in @stops {
      stop.may_take_over
        or not (has_new_path(@pages(), at) and is_corrected_anywhere(catalog, stop.place.path))
    }
}

spec fn Trail.heads_for(self, name: Str) -> Bool { precedes(@start.release, name) == @is_forward }

spec fn Trail.knows_last_step(self) -> Bool {
  step = @way.last() else return @last_seen == @start and @missing_from is none and @sure_from == 0
  path = step.move.path else return @missing_from is not none
  @missing_from is none
    and @last_seen.release == step.release.name
    and @last_seen.path == path
    and @sure_from == step.move.sure_from
}

spec fn is_corrected_anywhere(catalog: Catalog, path: Text) -> Bool {
  any from: Text, topic: Text, to: Text {
    catalog.corrections.row((from, path, topic, to)) is not none
  }
}

// No flag hides a correction.
spec fn Stop.has_right_flags(self, catalog: Catalog, is_forward: Bool) -> Bool {
  finds_sources = every from: Text, path: Text {
    if catalog.corrections.row((from, path, whole_page, @place.release))?.path == @place.path
        and precedes(@place.release, from) == is_forward {
      @is_led_to
    }
  }

  finds_sources and every topic: Text, to: Text {
    if catalog.corrections.row((@place.release, @place.path, topic, to)) is not none {
      @is_corrected
    }
  }
}

proof fn overruling_needs_a_correction(catalog: Catalog, start: Place, topic: Topic?, way: [Step]) {
  require is_right_way(catalog, start, topic, way)
  claim if topic is some(wanted) and is_overruled(way, wanted) {
    any step in way {
      any from: Text, path: Text {
        catalog.corrections.row((from, path, wanted, step.release.name)) is not none
      }
    }
  }

  if way.size > 0 {
    overruling_needs_a_correction(catalog, start, topic, way[..way.size - 1])
  }
}

// Nothing that's remembered denies a page a copy that it surely has.
spec fn Copies.is_sound(self, catalog: Catalog) -> Bool {
  every key, is_kept in @is_kept { is_kept or not surely_stays(catalog, key.1, key.2) }
}

// A search that has turned around leaves out some copies on purpose.
spec fn Copies.misses_none(self, catalog: Catalog) -> Bool {
  @is_sound(catalog) and @scope.turned_at is none
}

// This is the same search as `before`, and what it has learned since is sound.
spec fn Copies.continues(self, before: Copies, catalog: Catalog) -> Bool {
  @scope == before.scope
    and @until == before.until
    and (@is_sound(catalog) or not before.is_sound(catalog))
}

spec fn Trail.is_corrected_to(self, catalog: Catalog, topic: Text, to: Text, move: Move) -> Bool {
  any stop in @stops {
    may_lead(catalog, stop.place, topic, to, move.path) and move.sure_from == stop.sure_from
  }
}

// Whether the trail has kept its path without doubt, and hasn't gone past this release.
spec fn Trail.has_stayed(self, name: Text) -> Bool {
  @missing_from is none
    and @sure_from == 0
    and @topic is none
    and @last_seen.path == @start.path
    and is_in_order(@start.release, @last_seen.release, name, @is_forward)
    and every stop in @stops {
      stop.place.path == @start.path
        and stop.sure_from == 0
        and is_in_order(@start.release, stop.place.release, name, @is_forward)
    }
}

proof fn stays_on_the_way(catalog: Catalog, original: Place, name: Text, last: Text) {
  claim if surely_stays(catalog, original, last) and is_between(original.release, name, last) {
    surely_stays(catalog, original, name)
  }
}
