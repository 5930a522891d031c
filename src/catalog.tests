import ./samples { catalog_of, page, prose }

test "a release that's published between two others takes over their links" {
  text = prose("a")
  catalog =
    catalog_of([("1", [page("p", text)]), ("3", [page("r", text)]), ("2", [page("q", text)])])
  expect catalog.links.all().keys() == [("1", "2"), ("2", "1"), ("2", "3"), ("3", "2")]
  expect catalog.inferred_link("1", "p", catalog.release("2"))?.path == "q"
  expect catalog.inferred_link("3", "r", catalog.release("2"))?.path == "q"
}

test "a path that has no stored link stays where it is, if it's still there" {
  catalog = catalog_of([("1", [page("p", "p"), page("q", "q")]), ("2", [page("p", "p")])])
  expect catalog.inferred_link("1", "p", catalog.release("2")) is some(link) and link.path == "p"
  expect catalog.inferred_link("1", "q", catalog.release("2")) is none
}

test "links that were made for other neighbors are refused" {
  var catalog = catalog_of([("1", [page("p", "p")])])
  release = Release { ..catalog.release("1"), name: "3" }
  stale = catalog.link_to_neighbors("3", release.manifest, _ => Fingerprint {}, _ => [])
  catalog = catalog_of([("1", [page("p", "p")]), ("2", [page("p", "p")])])
  expect catalog.add(release, stale) fails error.Error { status: 409, .. }
}

// Which of these releases are published, and whether each has the page.
test "an address under /docs/latest starts from the page that it showed last" (drawn: [Bool?; 6]) {
  var releases = List<(Text, List<samples.Page>)>(), shown: Text? = none
  for i, name in ["1rc1", "1", "1.1", "2.dev0", "2rc1", "2"] {
    has_page = drawn[i] else continue
    releases.push((name, [page(if has_page { "p" } else { "other" }, "")]))
    catalog = catalog_of(releases)
    latest = catalog.latest() else panic("a release was just published")
    if latest.manifest.has("p") { shown = latest.name }
    if shown is some(release) {
      expect catalog.last_place_of("p", every_version, up_to: latest.name)?.release == release
    }
  }
}

test "a path that only a prerelease had is followed from there" {
  other = [page("other", "")]
  catalog = catalog_of([("1", other), ("2rc1", [page("p", "")]), ("2", other)])
  expect catalog.last_place_of("p", every_version, up_to: "2")?.release == "2rc1"
}
