import ./samples { catalog_of, page, prose }

const a = prose("a")
const b = prose("b")

// Where an address such as "1/p#topic" leads, with a ? if that's doubtful.
fn find(catalog: Catalog, address: Str, target: Str) -> Text {
  (location, topic) = address.cut('#')
  (release, path) = location.cut('/')
  start = Place { release, path: path else panic("an address has a path") }
  found = follow(catalog, start, topic.map(name => Topic(name)), catalog.release(target))
  seen = "{found.last_seen.release}/{found.last_seen.path}"
  answer = found.move.path else "gone from {found.missing_from else "nowhere"} after {seen}"
  if found.move.is_doubtful { "{answer}?" } else { answer }
}

test "a page is followed through several renames, in both directions" {
  catalog =
    catalog_of([("1", [page("p", a)]), ("2", [page("q", a, ["t"])]), ("10", [page("r", b, ["t"])])])
  expect find(catalog, "1/p", "10") == "r" and find(catalog, "10/r", "1") == "p"
  expect find(catalog, "2/q", "2") == "q"
}

test "a reader learns in which release a page was removed, or first appeared" {
  other = page("other", b)
  catalog = catalog_of([
    ("1", [other]),
    ("2", [page("p", a)]),
    ("3", [page("q", a)]),
    ("4", [other]),
    ("5", [other]),
  ])
  expect find(catalog, "2/p", "5") == "gone from 4 after 3/q"
  expect find(catalog, "3/q", "1") == "gone from 1 after 2/p"
}

test "a page that comes back is found again, doubtfully, and a topic surely" {
  p = page("p", a, ["t"])
  catalog = catalog_of([("1", [p]), ("2", [page("other", b)]), ("3", [p]), ("4", [p])])
  expect find(catalog, "1/p", "4") == "p?" and find(catalog, "1/p#t", "4") == "p"
}

test "after a split, each topic leads to its own file, even once the topic is gone" {
  catalog = catalog_of([
    ("1", [page("p", a + b, ["x", "y", "z", "dropped"])]),
    ("2", [page("p", a, ["x", "z"]), page("q", b, ["y"])]),
    ("3", [page("p", a, ["x", "z"]), page("r", b)]),
  ])
  expect find(catalog, "1/p#x", "2") == "p" and find(catalog, "1/p#y", "2") == "q"
  expect find(catalog, "1/p#y", "3") == "r"
  expect find(catalog, each("1/p", "1/p#dropped", "1/p#unknown"), "3") == "p"
}

test "after a merge, both pages lead to the one, and its topics lead back to each" {
  catalog = catalog_of([
    ("1", [page("p", a, ["x"]), page("q", b, ["y"])]),
    ("2", [page("r", a + b, ["x", "y"])]),
  ])
  expect find(catalog, each("1/p", "1/q"), "2") == "r"
  expect find(catalog, "2/r#x", "1") == "p" and find(catalog, "2/r#y", "1") == "q"
}

test "of several files that define a topic, the page's own counterpart is chosen" {
  catalog = catalog_of([
    ("1", [page("p", a, ["t"]), page("x", "x", ["t"])]),
    ("2", [page("other", b, ["t"]), page("q", a, ["t"])]),
  ])
  expect find(catalog, "1/p#t", "2") == "q"
  expect find(catalog, "2/other#t", "1") == "p?"
}
