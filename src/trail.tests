import ./samples { catalog_of, correct, Page, page, parse_address, prose }
import ./trail_samples { a, b, find, steady }

// The page's own correction, or the one that it takes over, for trail_properties.tests.
pub fn correction_for(catalog: Catalog, place: Place, topic: Str, to: Str) -> Correction? {
  var copies = Copies {}
  copies.correction(catalog, place, topic, to)
}

test "a page is followed through several renames, in both directions" {
  catalog =
    catalog_of([("1", [page("p", a)]), ("2", [page("q", a, ["t"])]), ("10", [page("r", b, ["t"])])])
  expect find(catalog, "1/p", "10") == "r" and find(catalog, "10/r", "1") == "p"
  expect find(catalog, "2/q", "2") == "q"
}

test "a reader learns in which release a page was removed, or first appeared" {
  other = page("other", b)
  catalog = catalog_of([
    ("1", [other]),
    ("2", [page("p", a)]),
    ("3", [page("q", a)]),
    ("4", [other]),
    ("5", [other]),
  ])
  expect find(catalog, "2/p", "5") == "gone from 4 after 3/q"
  expect find(catalog, "3/q", "1") == "gone from 1 after 2/p"
}

test "a page that comes back is found again, doubtfully, and a topic surely" {
  p = page("p", a, ["t"])
  catalog = catalog_of([("1", [p]), ("2", [page("other", b)]), ("3", [p]), ("4", [p])])
  expect find(catalog, "1/p", "4") == "p?" and find(catalog, "1/p#t", "4") == "p"
}

test "after a split, each topic leads to its own file, even once the topic is gone" {
  catalog = catalog_of([
    ("1", [page("p", a + b, ["x", "y", "z", "dropped"])]),
    ("2", [page("p", a, ["x", "z"]), page("q", b, ["y"])]),
    ("3", [page("p", a, ["x", "z"]), page("r", b)]),
  ])
  expect find(catalog, "1/p#x", "2") == "p" and find(catalog, "1/p#y", "2") == "q"
  expect find(catalog, "1/p#y", "3") == "r"
  expect find(catalog, each("1/p", "1/p#dropped", "1/p#unknown"), "3") == "p"
}

test "after a merge, both pages lead to the one, and its topics lead back to each" {
  catalog = catalog_of([
    ("1", [page("p", a, ["x"]), page("q", b, ["y"])]),
    ("2", [page("r", a + b, ["x", "y"])]),
  ])
  expect find(catalog, each("1/p", "1/q"), "2") == "r"
  expect find(catalog, "2/r#x", "1") == "p" and find(catalog, "2/r#y", "1") == "q"
}

test "of several files that define a topic, the page's own counterpart is chosen" {
  catalog = catalog_of([
    ("1", [page("p", a, ["t"]), page("x", "x", ["t"])]),
    ("2", [page("other", b, ["t"]), page("q", a, ["t"])]),
  ])
  expect find(catalog, "1/p#t", "2") == "q"
  expect find(catalog, "2/other#t", "1") == "x"  // Release 1's p has the topic as q's former self.

  tied = catalog_of([
    ("1", [page("p", a, ["t"]), page("x", "x", ["t"])]),
    ("2", [page("other", b, ["t"])]),
  ])
  expect find(tied, "2/other#t", "1") == "p?"
}

test "a page that loses a topic isn't traded for one that has had its name all along" {
  (other, p) = (page("other", b, ["usage"]), page("p", a, ["usage"]))
  catalog = catalog_of([
    ("1", [other, p]),
    ("2", [other, page("p", a)]),
    ("3", [other, p]),
    ("4", [page("other", b), page("p", a)]),
  ])
  expect find(catalog, "1/p#usage", "2") == "other"
  expect find(catalog, "1/p#usage", each("3", "4")) == "p"
}

test "a topic goes with the part that splits off, and not to another page that has its name" {
  (other, c) = (page("other", b, ["usage"]), prose("c"))
  later = [other, page("p", a), page("q", c, ["usage"])]
  catalog = catalog_of([("1", [other, page("p", a + c, ["usage"])]), ("2", later), ("3", later)])
  expect find(catalog, "1/p#usage", each("2", "3")) == "q?"
}

test "a correction beats a sure link, for every request that passes it" {
  var catalog = steady()
  correct(edit catalog, "2/p", "3", "q")
  expect find(catalog, each("1/p", "2/p"), each("3", "4")) == "q"
  expect find(catalog, "1/p", "2") == "p" and find(catalog, "3/p", "4") == "p"
}

test "a correction that skips a release wins over those on the way" {
  var catalog = steady()
  correct(edit catalog, "2/p", "4", "q")
  correct(edit catalog, "3/p", "4", none)
  expect find(catalog, each("1/p", "2/p"), "4") == "q"
  expect find(catalog, "3/p", "4") == "gone from 4 after 3/p"
}

test "a page that a maintainer says is gone doesn't come back by its path" {
  var catalog = steady()
  correct(edit catalog, "1/p", "2", none)
  expect find(catalog, "1/p", "4") == "gone from 2 after 1/p"
}

test "a topic outranks a correction of its page, but not one of its own" {
  var catalog = steady()
  correct(edit catalog, "1/p", "2", "q")
  expect find(catalog, "1/p#x", "4") == "p" and find(catalog, "1/p#unknown", "4") == "q"

  correct(edit catalog, "2/p#x", "3", "q")
  expect find(catalog, "1/p#x", "4") == "q" and find(catalog, "2/p", "4") == "p"

  correct(edit catalog, "2/p#x", "3", none)
  expect find(catalog, "1/p#x", "4") == "gone from 3 after 2/p"
}

test "on the way back, a correction overrules doubtful and missing links" {
  var catalog = catalog_of([("1", [page("p", a)]), ("2", [page("p", b), page("q", prose("c"))])])
  expect find(catalog, "2/p", "1") == "p?" and find(catalog, "2/q", "1") == "gone from 1 after 2/q"

  correct(edit catalog, "1/p", "2", "q")
  expect find(catalog, "2/q", "1") == "p" and find(catalog, "2/p", "1") == "gone from 1 after 2/p"
}

test "a page that another was merged into by a correction still leads back to itself" {
  var catalog = catalog_of([("1", [page("old", a), page("q", b)]), ("2", [page("q", b)])])
  correct(edit catalog, "1/old", "2", "q")
  expect find(catalog, "1/old", "2") == "q" and find(catalog, "2/q", "1") == "q"
}

test "a doubt earlier on the way back doesn't let a correction overrule a sure link" {
  var catalog = catalog_of([
    ("1", [page("old", a), page("q", b)]),
    ("2", [page("q", b)]),
    ("3", [page("q", prose("c"))]),
  ])
  correct(edit catalog, each("1/old", "1/q"), "2", each(some("q"), none))
  expect find(catalog, "3/q", "2") == "q?" and find(catalog, "2/q", "1") == "q"
  expect find(catalog, "3/q", "1") == "q?"

  correct(edit catalog, "1/old", "3", "q")  // This one reaches across the doubt.
  expect find(catalog, "3/q", "1") == "old"
}

test "a correction toward an older release holds for the copies on its way" {
  later = [page("q", b)]
  var catalog = catalog_of([("1", [page("p", a)]), ("2", later), ("2rc1", later)])
  correct(edit catalog, "2/q", "1", "p")
  expect find(catalog, "2rc1/q", "1") == "p" and find(catalog, "1/p", "2rc1") == "q"
}

test "a correction says nothing of a release between its two that has no copy" {
  (earlier, later) = ([page("p", a)], [page("q", b)])
  other = [page(each("q", "r"), prose("c"))]
  var catalog = catalog_of([("1", earlier), ("1.1", earlier), ("2rc1", other), ("2", later)])
  correct(edit catalog, "1/p", "2", "q")
  expect find(catalog, "1.1/p", "2") == "q"
  expect find(catalog, "1.1/p", "2rc1") == "gone from 2rc1 after 1.1/p"
}

test "a correction from the other side comes before a copy, even one that's met on the way" {
  (q, r) = (page("p", b), page("r", prose("c")))
  var catalog = catalog_of([("1", [page("p", a)]), ("2rc1", [q]), ("2rc2", [q, r]), ("2", [q])])
  correct(edit catalog, "1/p", "2", "p")
  expect find(catalog, "1/p", each("2rc1", "2rc2")) == "p"

  is_gone = each(false, true)
  if is_gone {
    correct(edit catalog, "2rc2/p", "1", none)
    expect find(catalog, "1/p", "2rc2") == "gone from 2rc1 after 1/p"
  }

  correct(edit catalog, "2rc2/r", "1", "p")
  expect find(catalog, "1/p", "2rc2") == "r"
}

test "a correction that rules out a doubtful link comes before a copy" {
  early = [page("p", a), page("q", b)]
  var catalog =
    catalog_of([("1", early), ("2", early), ("3", early), ("4", [page("q", prose("c"))])])
  correct(edit catalog, "4/q", "1", "q")
  expect find(catalog, "2/q", "4") == "q"

  correct(edit catalog, "4/q", each("2", "3"), "p")
  expect find(catalog, "2/q", "4") == "gone from 4 after 3/q"
}

test "a copy's own correction isn't got around by a later copy of the corrected page" {
  (early, late) = ([page("p", a)], [page("q", b), page("r", prose("c"))])
  var catalog = catalog_of([("1", early), ("2", early), ("3", late), ("4", late)])
  correct(edit catalog, "4/q", "1", "p")
  correct(edit catalog, "2/p", "4", "r")
  if each(false, true) { correct(edit catalog, "3/q#unrelated", "4", "q") }
  expect find(catalog, "4/q", "2") == "gone from 2 after 3/q"
}

test "a copy stands for the nearest of the pages that corrections lead to" {
  (early, late) = ([page("o", prose("o")), page("p", a)], [page("q", b), page("r", prose("c"))])
  var catalog = catalog_of([("1", early), ("2rc1", late), ("2rc2", late), ("2", late)])
  correct(edit catalog, "1/p", "2", "q")
  correct(edit catalog, "1/o", "2", "q")
  expect find(catalog, "1/p", "2rc1") == "q" and find(catalog, "2rc1/q", "1") == "o?"

  correct(edit catalog, "1/p", "2rc2", "q")
  expect find(catalog, "2rc1/q", "1") == "p"

  correct(edit catalog, "1/p", "2rc2", "r")
  expect find(catalog, "1/p", "2rc1") == "r" and find(catalog, "2rc1/q", "1") == "o"
}

test "a request that's renamed into a copy takes over its correction" {
  both = [page("p", a), page("q", b)]
  var catalog = catalog_of([("1", both), ("2", both), ("3", [page("r", prose("c"))])])
  correct(edit catalog, "1/p", "3", "r")
  correct(edit catalog, "1/q", "2", "p")
  expect find(catalog, "1/q", "3") == "r"
}

test "a page that a maintainer says has moved or gone has no copy at its old path" {
  var catalog = steady()
  correct(edit catalog, "1/p", "4", none)
  correct(edit catalog, "1/p", "3", each(some("q"), none))
  expect find(catalog, "2/p", "4").starts_with("gone") and find(catalog, "3/p", "4") == "p"
}

test "a doubt that a maintainer has settled, from either side, doesn't end a page's copies" {
  var releases: List<(Text, List<Page>)> = [
    ("1", [page("p", a)]),
    ("2", [page("p", b)]),
    ("3", [page("q", prose("c"))]),
  ]
  (from, to, text_between) = each(("1", "2", a), ("2", "1", a), ("2", "1", b))
  if each(false, true) { releases.push(("1.5", [page("p", text_between)])) }
  var catalog = catalog_of(releases)
  correct(edit catalog, "1/p", "3", "q")
  expect find(catalog, "2/p", "3") == "gone from 3 after 2/p"

  correct(edit catalog, "{from}/p", to, "p")
  expect find(catalog, "2/p", "3") == "q"
}

test "only a plain copy settles a doubt about another copy" {
  var catalog = catalog_of([
    ("0", [page("p", a)]),
    ("1", [page("p", b)]),
    ("2", [page("p", b)]),
    ("3", [page("p", prose("c"))]),
    ("4", [page("q", prose("d"))]),
  ])
  correct(edit catalog, "0/p", "4", "q")
  correct(edit catalog, "3/p", "0", "p")
  expect find(catalog, "1/p", "4").starts_with("gone")

  // This makes 1/p a copy of 3/p, but not a plain one.
  correct(edit catalog, "1/p", "3", "p")
  expect find(catalog, "0/p", "1") == "p" and find(catalog, "1/p", "0") == "p"
  expect find(catalog, "1/p", "4").starts_with("gone")

  correct(edit catalog, "2/p", "0", "p")
  expect find(catalog, "1/p", "4") == "q"
}

test "the way back from a corrected merge is doubtful, and prefers the inferred page" {
  parts = [page("o", prose("o")), page("p", a), page("q", b)]
  merged = each("q", "r")
  var catalog = catalog_of([("1", parts), ("1.1", parts), ("2", [page(merged, prose("c"))])])
  for part in parts { correct(edit catalog, "1/{part.path}", "2", merged) }
  expect find(catalog, "2/{merged}", each("1", "1.1")) == if merged == "q" { "q?" } else { "o?" }
}

test "a correction that's reached by a doubtful link gives a doubtful way back" {
  var catalog =
    catalog_of([("1", [page("p", a)]), ("2", [page("q", b)]), ("3", [page("q", prose("c"))])])
  correct(edit catalog, "1/p", "2", "q")
  expect find(catalog, "2/q", "1") == "p" and find(catalog, "3/q", "1") == "p?"
}

test "a doubtful link doesn't lead back to a page that a maintainer says has no counterpart" {
  var catalog = catalog_of([("1", [page("p", a)]), ("2", [page("p", b)])])
  correct(edit catalog, "1/p", "2", none)
  expect find(catalog, "2/p", "1") == "gone from 1 after 2/p"
}

test "a page that a maintainer brings back takes over the corrections that it missed" {
  var catalog = steady()
  correct(edit catalog, "1/p", "2", none)
  correct(edit catalog, "1/p", "3", "p")
  correct(edit catalog, "2/p", "4", "q")
  expect find(catalog, "1/p", "4") == "q"
}

test "a page that a maintainer brings back can later return by its path" {
  (p, other) = ([page("p", a)], [page("other", b)])
  var catalog = catalog_of([("1", p), ("2", p), ("3", p), ("4", other), ("5", p)])
  correct(edit catalog, "1/p", "2", none)
  correct(edit catalog, "1/p", "3", "p")
  expect find(catalog, "1/p", "5") == "p?"
}

test "if the page's counterpart lacks a topic, its old path comes before other files that have it" {
  later = [page("o", b, ["t"]), page("p", a, ["t"]), page("r", prose("c"))]
  var catalog = catalog_of([("1", [page("p", a, ["t"])]), ("2", later)])
  correct(edit catalog, "1/p", "2", "r")
  expect find(catalog, "1/p#t", "2") == "p?"
}

test "a topic is followed through a split, unless a correction led this very request away from it" {
  whole = [page("p", a, ["x"]), page("other", prose("c"))]
  var catalog = catalog_of([("1", whole), ("2", whole), ("3", [page("p", a), page("q", b, ["x"])])])
  correct(edit catalog, "1/p#x", "2", "p")
  correct(edit catalog, "1/other#x", "2", none)
  correct(edit catalog, "3/q#x", "2", none)
  expect find(catalog, "1/p#x", "3") == "q"
}

test "a corrected topic is followed through a split, once its page defines it" {
  var catalog = catalog_of([
    ("1", [page("p", a, ["x"])]),
    ("2", [page("q", b)]),
    ("3", [page("q", b, ["x"])]),
    ("4", [page("q", b), page("r", prose("c"), ["x"])]),
  ])
  correct(edit catalog, "1/p#x", "2", "q")
  expect find(catalog, "1/p#x", "3") == "q" and find(catalog, "3/q#x", "4") == "r"
  expect find(catalog, "1/p#x", "4") == "r"
}

// What a release does to a page's section, and to another page that has a section of that name.
type Section = kept | left_out | split_off
data Edition { section: Section, is_other_renamed: Bool, other_drops_it: Bool }

test "another page's topic of the same name never takes a reader from their own" (
  editions: [Edition; 4],
) {
  var path = "p", parts = List<Page>(), other = page("o", b, ["t"])
  var releases: List<(Text, List<Page>)> = [("0", [other, page(path, a, ["t"])])]
  for i, edition in editions {
    if edition.is_other_renamed { other.path = "o{i}" }
    if edition.other_drops_it { other.topics = [] }

    has_it = edition.section is not :left_out
    if edition.section is :split_off {
      parts.push(page(path, prose("rest{i}x")))
      path = "p{i}"
    }

    name = "{i + 1}"
    releases.push((name, [other, page(path, a, if has_it { ["t"] } else { [] })] + parts))
    expected = if has_it or other.topics.is_empty() { path } else { other.path }
    expect find(catalog_of(releases), "0/p#t", name).trim_suffix("?") == expected
  }
}

test "a topic that's in two pages while it moves meets the corrections of its new page" {
  (p, q) = (page("p", a, ["x"]), page("q", b, ["x"]))
  var catalog = catalog_of([
    ("1", [p]),
    ("2", [p, q]),
    ("3", [page("p", a), q]),
    ("4", [page("p", a), page("r", prose("c"))]),
  ])
  correct(edit catalog, "3/q#x", "4", "r")
  expect find(catalog, "1/p#x", "4") == "r"
}

test "a patch doesn't reopen a doubt that a correction to its release has settled" {
  (old_page, rewritten) = (page("p", a), page("p", prose("c")))
  var releases: List<(Text, List<Page>)> = [
    ("0", [old_page]),
    ("1", [page("p", b)]),
    ("2", [rewritten]),
  ]
  is_patched = each(false, true)
  if is_patched { releases.push(("1.1", [page("p", b)])) }
  var catalog = catalog_of(releases)
  correct(edit catalog, "2/p", "0", "p")
  correct(edit catalog, "2/p", "1", "p")
  correct(edit catalog, "0/p", "2", none)
  if is_patched { expect find(catalog, "2/p", "1.1") == "p" }

  // 1/p is a copy of 2/p, but not a plain one, so it doesn't make itself a copy of 0/p too.
  expect find(catalog, "1/p", "0") == "p" and find(catalog, "1/p", "2") == "p"
}

// A page that may define the topic t. Pages with the same wording are linked.
type Wording = first | second | third
data Leaf { wording: Wording, has_topic: Bool }

fn leaves(drawn: [Leaf?]) -> List<Page> {
  var pages = List<Page>()
  for i, it in drawn {
    leaf = it else continue
    pages.push(page("p{i}", prose(leaf.wording.name), if leaf.has_topic { ["t"] } else { [] }))
  }

  pages + [page("index", "")]
}

fn answer(catalog: Catalog, address: Str, target: Str) -> Move {
  (start, topic) = parse_address(address)
  follow(catalog, start, topic, catalog.release(target)).move
}

// Each side has a patch, so that both of the correction's pages have a copy.
test "a topic's correction settles just the doubts about that topic between its pages" (
  sides: [[Leaf?; 3]; 2],
  is_forward: Bool,
) {
  (near, far) = (leaves(sides[0]), leaves(sides[1]))
  (from, from_copy, to_copy, to) = if is_forward {
    ("1", "2", "3", "4")
  } else {
    ("4", "3", "2", "1")
  }

  plain = catalog_of([(from, near), (from_copy, near), (to_copy, far), (to, far)])
  is_defined = near.any(it => it.topics.has("t"))
  for source in near {
    for target in far {
      var catalog = copy plain
      correct(edit catalog, "{from}/{source.path}#t", to, target.path)
      for here in [from, from_copy] {
        onward = answer(plain, "{here}/{source.path}#t", to_copy)
        expect find(catalog, "{here}/{source.path}#t", to_copy)
          == if is_sure(onward) { onward.path } else { some(target.path) }

        for there in [to, to_copy] {
          address = "{there}/{target.path}"
          back = answer(plain, "{address}#t", here)
          if is_sure(back) or (is_defined and not source.topics.has("t")) {
            expect find(catalog, "{address}#t", here) == find(plain, "{address}#t", here)
          } else {
            expect find(catalog, "{address}#t", here) == source.path
          }

          for other in [address, "{address}#u"] {
            expect answer(catalog, other, here) == answer(plain, other, here)
          }
        }
      }
    }
  }
}

fn is_sure(move: Move) -> Bool { move.path is not none and not move.is_doubtful() }

test "a doubtful link doesn't lead a topic back to a page whose topic was led elsewhere" {
  is_defined = each(false, true)
  topics: List<Topic> = if is_defined { ["t"] } else { [] }
  var catalog = catalog_of([
    ("1", [page("o", prose("o"), topics), page("p", a, topics)]),
    ("2", [page("p", b), page("q", prose("c"))]),
  ])
  correct(edit catalog, "1/p#t", "2", each(some("q"), none))
  expect find(catalog, "2/p#t", "1") == if is_defined { "p?" } else { "gone from 1 after 2/p" }
  expect find(catalog, "2/p", "1") == "p?"
}

test "the way back by a topic's correction goes on to the file that defines the topic" {
  var catalog = catalog_of([
    ("1", [page("o", prose("o"), ["t"]), page("p", a)]),
    ("2", [page("p", a)]),
    ("3", [page("q", b)]),
  ])
  correct(edit catalog, "2/p#t", "3", "q")
  expect find(catalog, "3/q#t", "2") == "p" and find(catalog, "3/q#t", "1") == "o"

  correct(edit catalog, "3/q", "2", none)  // This one is from 3 to 2, so it comes first.
  expect find(catalog, "3/q#t", "2") == "gone from 2 after 3/q"
}

test "the way back from topics that were corrected to one page is doubtful" {
  parts = ["o", "p", "q"].map(path => page(path, prose(path), ["t"]))
  var catalog = catalog_of([("1", parts), ("2", [page("r", a, ["t"])])])
  for path in ["p", "q"] { correct(edit catalog, "1/{path}#t", "2", "r") }
  expect find(catalog, "2/r#t", "1") == "p?"
}
