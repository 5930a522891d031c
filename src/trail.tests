// Cases of following pages, topics and the corrections that were made along their way. The rest of
// the search is tested in doubts.tests, copies.tests, sweeps.tests and trail_properties.tests.
import ./samples { catalog_of, correct, Page, page, prose }
import ./trail_samples { a, b, find, steady }

// The page's own correction, or the one that it takes over, for trail_properties.tests.
pub fn correction_for(catalog: Catalog, place: Place, topic: Str, to: Str) -> Correction? {
  var copies = Copies {}
  copies.correction(catalog, place, topic, to)
}

test "a page is followed through several renames, in both directions" {
  catalog =
    catalog_of([("1", [page("p", a)]), ("2", [page("q", a, ["t"])]), ("10", [page("r", b, ["t"])])])
  expect find(catalog, "1/p", "10") == "r" and find(catalog, "10/r", "1") == "p"
  expect find(catalog, "2/q", "2") == "q"
}

test "a reader learns in which release a page was removed, or first appeared" {
  other = page("other", b)
  catalog = catalog_of([
    ("1", [other]),
    ("2", [page("p", a)]),
    ("3", [page("q", a)]),
    ("4", [other]),
    ("5", [other]),
  ])
  expect find(catalog, "2/p", "5") == "gone from 4 after 3/q"
  expect find(catalog, "3/q", "1") == "gone from 1 after 2/p"
}

test "a page that comes back is found again, doubtfully, and a topic surely" {
  p = page("p", a, ["t"])
  catalog = catalog_of([("1", [p]), ("2", [page("other", b)]), ("3", [p]), ("4", [p])])
  expect find(catalog, "1/p", "4") == "p?" and find(catalog, "1/p#t", "4") == "p"
}

test "after a split, each topic leads to its own file, even once the topic is gone" {
  catalog = catalog_of([
    ("1", [page("p", a + b, ["x", "y", "z", "dropped"])]),
    ("2", [page("p", a, ["x", "z"]), page("q", b, ["y"])]),
    ("3", [page("p", a, ["x", "z"]), page("r", b)]),
  ])
  expect find(catalog, "1/p#x", "2") == "p" and find(catalog, "1/p#y", "2") == "q"
  expect find(catalog, "1/p#y", "3") == "r"
  expect find(catalog, each("1/p", "1/p#dropped", "1/p#unknown"), "3") == "p"
}

test "after a merge, both pages lead to the one, and its topics lead back to each" {
  catalog = catalog_of([
    ("1", [page("p", a, ["x"]), page("q", b, ["y"])]),
    ("2", [page("r", a + b, ["x", "y"])]),
  ])
  expect find(catalog, each("1/p", "1/q"), "2") == "r"
  expect find(catalog, "2/r#x", "1") == "p" and find(catalog, "2/r#y", "1") == "q"
}

test "of several files that define a topic, the page's own counterpart is chosen" {
  catalog = catalog_of([
    ("1", [page("p", a, ["t"]), page("x", "x", ["t"])]),
    ("2", [page("other", b, ["t"]), page("q", a, ["t"])]),
  ])
  expect find(catalog, "1/p#t", "2") == "q"
  expect find(catalog, "2/other#t", "1") == "x"  // Release 1's p has the topic as q's former self.

  tied = catalog_of([
    ("1", [page("p", a, ["t"]), page("x", "x", ["t"])]),
    ("2", [page("other", b, ["t"])]),
  ])
  expect find(tied, "2/other#t", "1") == "p?"
}

test "a page that loses a topic isn't traded for one that has had its name all along" {
  (other, p) = (page("other", b, ["usage"]), page("p", a, ["usage"]))
  catalog = catalog_of([
    ("1", [other, p]),
    ("2", [other, page("p", a)]),
    ("3", [other, p]),
    ("4", [page("other", b), page("p", a)]),
  ])
  expect find(catalog, "1/p#usage", "2") == "other"
  expect find(catalog, "1/p#usage", each("3", "4")) == "p"
}

test "a topic goes with the part that splits off, and not to another page that has its name" {
  (other, c) = (page("other", b, ["usage"]), prose("c"))
  later = [other, page("p", a), page("q", c, ["usage"])]
  catalog = catalog_of([("1", [other, page("p", a + c, ["usage"])]), ("2", later), ("3", later)])
  expect find(catalog, "1/p#usage", each("2", "3")) == "q?"
}

test "a correction beats a sure link, for every request that passes it" {
  var catalog = steady()
  correct(edit catalog, "2/p", "3", "q")
  expect find(catalog, each("1/p", "2/p"), each("3", "4")) == "q"
  expect find(catalog, "1/p", "2") == "p" and find(catalog, "3/p", "4") == "p"
}

test "a correction that skips a release wins over those on the way" {
  var catalog = steady()
  correct(edit catalog, "2/p", "4", "q")
  correct(edit catalog, "3/p", "4", none)
  expect find(catalog, each("1/p", "2/p"), "4") == "q"
  expect find(catalog, "3/p", "4") == "gone from 4 after 3/p"
}

test "a page that a maintainer says is gone doesn't come back by its path" {
  var catalog = steady()
  correct(edit catalog, "1/p", "2", none)
  expect find(catalog, "1/p", "4") == "gone from 2 after 1/p"
}

test "a topic outranks a correction of its page, but not one of its own" {
  var catalog = steady()
  correct(edit catalog, "1/p", "2", "q")
  expect find(catalog, "1/p#x", "4") == "p" and find(catalog, "1/p#unknown", "4") == "q"

  correct(edit catalog, "2/p#x", "3", "q")
  expect find(catalog, "1/p#x", "4") == "q" and find(catalog, "2/p", "4") == "p"

  correct(edit catalog, "2/p#x", "3", none)
  expect find(catalog, "1/p#x", "4") == "gone from 3 after 2/p"
}

test "a page that a maintainer brings back can later return by its path" {
  (p, other) = ([page("p", a)], [page("other", b)])
  var catalog = catalog_of([("1", p), ("2", p), ("3", p), ("4", other), ("5", p)])
  correct(edit catalog, "1/p", "2", none)
  correct(edit catalog, "1/p", "3", "p")
  expect find(catalog, "1/p", "5") == "p?"
}

test "if the page's counterpart lacks a topic, its old path comes before other files that have it" {
  later = [page("o", b, ["t"]), page("p", a, ["t"]), page("r", prose("c"))]
  var catalog = catalog_of([("1", [page("p", a, ["t"])]), ("2", later)])
  correct(edit catalog, "1/p", "2", "r")
  expect find(catalog, "1/p#t", "2") == "p?"
}

test "a topic is followed through a split, unless a correction led this very request away from it" {
  whole = [page("p", a, ["x"]), page("other", prose("c"))]
  var catalog = catalog_of([("1", whole), ("2", whole), ("3", [page("p", a), page("q", b, ["x"])])])
  correct(edit catalog, "1/p#x", "2", "p")
  correct(edit catalog, "1/other#x", "2", none)
  correct(edit catalog, "3/q#x", "2", none)
  expect find(catalog, "1/p#x", "3") == "q"
}

test "a corrected topic is followed through a split, once its page defines it" {
  var catalog = catalog_of([
    ("1", [page("p", a, ["x"])]),
    ("2", [page("q", b)]),
    ("3", [page("q", b, ["x"])]),
    ("4", [page("q", b), page("r", prose("c"), ["x"])]),
  ])
  correct(edit catalog, "1/p#x", "2", "q")
  expect find(catalog, "1/p#x", "3") == "q" and find(catalog, "3/q#x", "4") == "r"
  expect find(catalog, "1/p#x", "4") == "r"
}

test "a topic that's in two pages while it moves meets the corrections of its new page" {
  (p, q) = (page("p", a, ["x"]), page("q", b, ["x"]))
  var catalog = catalog_of([
    ("1", [p]),
    ("2", [p, q]),
    ("3", [page("p", a), q]),
    ("4", [page("p", a), page("r", prose("c"))]),
  ])
  correct(edit catalog, "3/q#x", "4", "r")
  expect find(catalog, "1/p#x", "4") == "r"
}

// What a release does to a page's section, and to another page that has a section of that name.
type Section = kept | left_out | split_off
data Edition { section: Section, is_other_renamed: Bool, other_drops_it: Bool }

test "another page's topic of the same name never takes a reader from their own" (
  editions: [Edition; 4],
) {
  var path = "p", parts = List<Page>(), other = page("o", b, ["t"])
  var releases: List<(Text, List<Page>)> = [("0", [other, page(path, a, ["t"])])]
  for i, edition in editions {
    if edition.is_other_renamed { other.path = "o{i}" }
    if edition.other_drops_it { other.topics = [] }

    has_it = edition.section is not :left_out
    if edition.section is :split_off {
      parts.push(page(path, prose("rest{i}x")))
      path = "p{i}"
    }

    name = "{i + 1}"
    releases.push((name, [other, page(path, a, if has_it { ["t"] } else { [] })] + parts))
    expected = if has_it or other.topics.is_empty() { path } else { other.path }
    expect find(catalog_of(releases), "0/p#t", name).trim_suffix("?") == expected
  }
}
