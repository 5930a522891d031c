// Why the search for copies ends. A search follows a page up to some release, and may start inner
// searches on its way. Each of those either turns around, which can only happen so often, or goes
// the same way and stops at a nearer release. The last part of each `decreases` just ranks the
// functions that one search goes through.
part of trail

// Whether the innermost search may ask about corrections that lead to this release.
spec fn Copies.covers(self, name: Str) -> Bool {
  until = @until else return true
  if not @scope.is_forward { return not precedes(name, until) }
  not precedes(until, name) and not (@scope.turned_at is some(turn) and precedes(name, turn))
}

spec fn Trail.is_within(self, copies: Copies) -> Bool {
  every stop in @stops { copies.covers(stop.place.release) }
}

// Each turn toward older releases is at a later release than the one before.
spec fn Copies.turns_left(self, catalog: Catalog) -> Int {
  claim result >= 0

  all = catalog.releases.entries().size
  if @until is none { return 2 * all + 2 }
  ahead = if @scope.turned_at is some(turn) { count_after(catalog, turn) } else { all }
  2 * ahead + Int(not @scope.is_forward)
}

// How many releases an inner search in the same direction could stop at.
spec fn Copies.distance(self, catalog: Catalog) -> Int {
  claim result >= 0

  until = @until else return 0
  if @scope.is_forward { count_before(catalog, until) } else { count_after(catalog, until) }
}

spec fn count_before(catalog: Catalog, name: Str) -> Int {
  catalog.releases.entries().count(row => precedes(row.0, name))
}

spec fn count_after(catalog: Catalog, name: Str) -> Int {
  catalog.releases.entries().count(row => precedes(name, row.0))
}
