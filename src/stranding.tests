import ./samples { catalog_of, Page, page, prose }

const kept = page("kept", prose("kept"))
const p = page("p", prose("p"))

// What publishing the last of these releases would do to the page p of `from`.
fn effect(releases: [(Text, List<Page>)], from: Str) -> Text {
  (before, after) = (catalog_of(releases[..releases.size - 1]), catalog_of(releases))
  address = Place { release: from, path: "p" }
  found = check(before, after, releases[releases.size - 1].0, address) else return "nothing"
  "{found.leads_to.release}/{found.leads_to.path} is missing from {found.missing_from}"
}

test "a removal strands an address, however old, and a rename doesn't" {
  moved = page("q", prose("p"))
  expect effect([("1", [p]), ("2", [moved])], "1") == "nothing"
  expect effect([("1", [p]), ("2", [moved]), ("3", [kept])], "1") == "2/q is missing from 3"
}

test "an address that's already stranded isn't blamed on the new release" {
  expect effect([("1", [p]), ("2", [kept]), ("3", [kept])], "1") == "nothing"
}

test "a removal in a prerelease is reported then, and again when it reaches the latest" {
  expect effect([("1", [p]), ("2rc1", [kept])], "1") == "1/p is missing from 2rc1"
  expect effect([("1", [p]), ("2rc1", [kept]), ("2", [kept])], "1") == "1/p is missing from 2"
}

test "an old release strands only the addresses from before it" {
  expect effect([("2", [p]), ("1", [kept])], "2") == "nothing"
  expect effect([("1", [p]), ("3", [p]), ("2", [kept])], "3") == "nothing"
  expect effect([("1", [p]), ("3", [p]), ("2", [kept])], "1") == "1/p is missing from 2"
}

// Release 2 has the page, but nothing links its version of it to release 3's.
test "a release in the middle can cut an address off from the latest" {
  releases: List<(Text, List<Page>)> = [
    ("1", [page("p", prose("p"), ["t"])]),
    ("3", [page("r", prose("p"))]),
    ("2", [page("q", prose("other"), ["t"])]),
  ]
  expect effect(releases, "1") == "3/r is missing from 3"
}

test "a first final release can strand an address under /docs/latest that a prerelease served" {
  (before, after) = (catalog_of([("2rc1", [p])]), catalog_of([("2rc1", [p]), ("1", [kept])]))
  expect check_latest(before, after, "p")?.missing_from == "1"
  expect check_latest(before, after, "kept") is none
}
