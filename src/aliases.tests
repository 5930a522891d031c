// Tests of which page an address under `latest` or a series starts from. topic_addresses.tests has
// the addresses that name a topic, and series.tests the routes.
import ./samples { catalog_of, correct, Page, page, prose }

const kept = page("kept", prose("kept"))
const p = page("p", prose("p"))

// Which of these releases are published, and whether each has the page.
test "an address under /docs/latest starts from the page that it showed last" (drawn: [Bool?; 6]) {
  var releases = List<(Text, List<Page>)>(), shown: Text? = none
  for i, name in ["1rc1", "1", "1.1", "2.dev0", "2rc1", "2"] {
    has_page = drawn[i] else continue
    releases.push((name, [page(if has_page { "p" } else { "other" }, "")]))
    catalog = catalog_of(releases)
    newest = catalog.latest() else panic("a release was just published")
    if newest.manifest.has("p") { shown = newest.name }
    if shown is some(release) {
      expect last_place_of(catalog, "p", every_version, up_to: newest.name)?.release == release
    }
  }
}

test "a path that only a prerelease had is followed from there" {
  other = [page("other", "")]
  catalog = catalog_of([("1", other), ("2rc1", [page("p", "")]), ("2", other)])
  expect last_place_of(catalog, "p", every_version, up_to: "2")?.release == "2rc1"
}

test "an address under /docs/latest doesn't go back past a patch that a maintainer has corrected" {
  var catalog = catalog_of([("1", [p]), ("1.1", [p]), ("2", [kept])])
  correct(edit catalog, "2/kept", "1", "p")
  correct(edit catalog, "1.1/p", "2", none)
  var finder = Finder(catalog)
  expect newest_path(edit finder, every_version, "p", catalog.release("2")) is none
}

// The release that /docs/SERIES/p starts from.
fn starting_release(catalog: Catalog, name: Str) -> Text? {
  series = version.parse_series(name) else panic("it's a series")
  starting_page(catalog, series, "p", try catalog.newest_of(series), none)?.release
}

// The page p of `first` leads to 1.2.2, by a correction from `source`. Its copy in 1.2.1 doesn't.
fn with_lost_copy(first: Text, source: Text) -> Catalog {
  var catalog = catalog_of([
    (first, [p]),
    ("1.2.1", [p]),
    ("1.2.2rc1", [page("p", prose("b"))]),
    ("1.2.2", [kept]),
    ("2.0.0", [kept]),
  ])
  correct(edit catalog, "{source}/kept", first, "p")
  correct(edit catalog, "1.2.2rc1/p", first, none)
  correct(edit catalog, "1.2.2rc1/p", "1.2.2", none)
  catalog
}

test "an address under a series goes back past a patch, but never out of the series" {
  expect starting_release(with_lost_copy("1.2.0", "1.2.2"), "1.2") == "1.2.0"
  expect starting_release(with_lost_copy("1.1.0", "1.2.2"), "1") == "1.1.0"
  expect starting_release(with_lost_copy("1.1.0", "1.2.2"), "1.2") == "1.2.1"
}

test "only a correction within the series stops an address from going back past a patch" {
  var catalog = with_lost_copy("1.2.0", "1.2.2")
  (to, start) = each(("2.0.0", "1.2.0"), ("1.2.2", "1.2.1"))
  correct(edit catalog, "1.2.1/p", to, none)
  expect starting_release(catalog, "1") == start
}

test "a patch doesn't strand an address that a correction from outside its series leads on" {
  expect starting_release(with_lost_copy("1.2.0", "2.0.0"), "1.2") == "1.2.0"
}

// Which of these releases are published, and whether each has the page.
test "a series ends and starts where /docs/latest would if it were alone" (drawn: [Bool?; 9]) {
  names = ["0.9", "1rc1", "v1", "1.2rc1", "1.2.0", "1.2.1", "1.2.2rc1", "1.20", "2rc1"]
  (name, first, upto) = each(("1", 1, 8), ("1.0", 1, 3), ("1.2", 3, 7), ("2", 8, 9), ("1.3", 0, 0))
  var releases = List<(Text, List<Page>)>(), members = List<(Text, List<Page>)>()
  for i, choice in drawn {
    has_page = choice else continue
    releases.push((names[i], [if has_page { p } else { kept }]))
    if first <= i < upto { members.push(releases[releases.size - 1]) }
  }

  (catalog, alone) = (catalog_of(releases), catalog_of(members))
  series = version.parse_series(name) else panic("it's a series")
  expect catalog.newest_of(series)?.name == alone.latest()?.name
  newest = alone.latest() else return
  expect starting_release(catalog, name)
    == starting_page(alone, every_version, "p", newest, none)?.release
}
