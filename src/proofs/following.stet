// What a Trail's fields mean, in terms of the way that it has come.
part of trail

spec fn Trail.pages(self) -> [Place] { pages_on(@start, @way) }

spec fn Trail.is_sound(self, catalog: Catalog) -> Bool {
  @stops.size == @pages().size
    and (every at, stop in @stops {
      stop.place == @pages()[at] and stop.has_right_flags(catalog, @is_forward)
    })
    and @knows_last_step()
}

spec fn Trail.heads_for(self, name: Str) -> Bool { precedes(@start.release, name) == @is_forward }

spec fn Trail.knows_last_step(self) -> Bool {
  step = @way.last() else return @last_seen == @start and @missing_from is none and not @is_doubtful
  path = step.move.path else return @missing_from is not none
  @missing_from is none
    and @last_seen.release == step.release.name
    and @last_seen.path == path
    and @is_doubtful == step.move.is_doubtful
}

// No flag hides a correction.
spec fn Stop.has_right_flags(self, catalog: Catalog, is_forward: Bool) -> Bool {
  finds_sources = every from: Text, path: Text {
    if catalog.corrections.row((from, path, whole_page, @place.release))?.path == @place.path
        and precedes(@place.release, from) == is_forward {
      @is_led_to
    }
  }

  finds_sources and every topic: Text, to: Text {
    if catalog.corrections.row((@place.release, @place.path, topic, to)) is not none {
      @is_corrected
    }
  }
}

proof fn overruling_needs_a_correction(catalog: Catalog, start: Place, topic: Topic?, way: [Step]) {
  require is_right_way(catalog, start, topic, way)
  claim every step in way {
    if step.move.basis is :topic_correction and topic is some(wanted) {
      any from: Text, path: Text {
        catalog.corrections.row((from, path, wanted, step.release.name)) is not none
      }
    }
  }

  if way.size > 0 {
    overruling_needs_a_correction(catalog, start, topic, way[..way.size - 1])
  }
}
