import ./samples { catalog_of, page, prose }

test "a release that's published between two others takes over their links" {
  text = prose("a")
  catalog =
    catalog_of([("1", [page("p", text)]), ("3", [page("r", text)]), ("2", [page("q", text)])])
  expect catalog.links.all().keys() == [("1", "2"), ("2", "1"), ("2", "3"), ("3", "2")]
  expect catalog.inferred_link("1", "p", catalog.release("2"))?.path == "q"
  expect catalog.inferred_link("3", "r", catalog.release("2"))?.path == "q"
}

test "a path that has no stored link stays where it is, if it's still there" {
  catalog = catalog_of([("1", [page("p", "p"), page("q", "q")]), ("2", [page("p", "p")])])
  expect catalog.inferred_link("1", "p", catalog.release("2")) is some(link) and link.path == "p"
  expect catalog.inferred_link("1", "q", catalog.release("2")) is none
}

test "links that were made for other neighbors are refused" {
  var catalog = catalog_of([("1", [page("p", "p")])])
  release = Release { ..catalog.release("1"), name: "3" }
  stale = catalog.link_to_neighbors("3", release.manifest, _ => Fingerprint {}, _ => [])
  catalog = catalog_of([("1", [page("p", "p")]), ("2", [page("p", "p")])])
  expect catalog.add(release, stale) fails error.Error { status: 409, .. }
}
