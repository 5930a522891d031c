// Follows several pages through one catalog, as a report does, or an alias that chooses its
// starting page. Where a path's copies end is worked out once for them all, since thousands may
// have been corrected to one page.
part of trail

pub type Finder { pub readonly catalog: read Catalog, copies: Copies }
  claim @copies.is_sound(@catalog)

pub fn Finder.new(catalog: Catalog) -> Finder { Finder { catalog, copies: Copies {} } }

pub fn Finder.follow(edit self, start: Place, target: Release) -> Counterpart {
  @copies.known_targets.clear()  // These are about one request's pages, and would only pile up.
  follow_with(@catalog, edit @copies, start, none, target)
}

// This keeps what the last search found out about its pages, since it's meant for one of those.
pub fn Finder.follow_topic(edit self, start: Place, topic: Topic, target: Release) -> Counterpart {
  follow_with(@catalog, edit @copies, start, topic, target)
}
