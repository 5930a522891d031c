// Cases of corrections that were made in the other direction, which overrule doubts and gaps.
import ./catalog { Catalog }
import ./manifest { Topic }
import ./samples { catalog_of, correct, Page, page, parse_address, prose }
import ./trail { follow, Move }
import ./trail_samples { a, b, find }

test "on the way back, a correction overrules doubtful and missing links" {
  var catalog = catalog_of([("1", [page("p", a)]), ("2", [page("p", b), page("q", prose("c"))])])
  expect find(catalog, "2/p", "1") == "p?" and find(catalog, "2/q", "1") == "gone from 1 after 2/q"

  correct(edit catalog, "1/p", "2", "q")
  expect find(catalog, "2/q", "1") == "p" and find(catalog, "2/p", "1") == "gone from 1 after 2/p"
}

test "a page that another was merged into by a correction still leads back to itself" {
  var catalog = catalog_of([("1", [page("old", a), page("q", b)]), ("2", [page("q", b)])])
  correct(edit catalog, "1/old", "2", "q")
  expect find(catalog, "1/old", "2") == "q" and find(catalog, "2/q", "1") == "q"
}

test "a doubt earlier on the way back doesn't let a correction overrule a sure link" {
  var catalog = catalog_of([
    ("1", [page("old", a), page("q", b)]),
    ("2", [page("q", b)]),
    ("3", [page("q", prose("c"))]),
  ])
  correct(edit catalog, each("1/old", "1/q"), "2", each(some("q"), none))
  expect find(catalog, "3/q", "2") == "q?" and find(catalog, "2/q", "1") == "q"
  expect find(catalog, "3/q", "1") == "q?"

  correct(edit catalog, "1/old", "3", "q")  // This one reaches across the doubt.
  expect find(catalog, "3/q", "1") == "old"
}

test "the way back from a corrected merge is doubtful, and prefers the inferred page" {
  parts = [page("o", prose("o")), page("p", a), page("q", b)]
  merged = each("q", "r")
  var catalog = catalog_of([("1", parts), ("1.1", parts), ("2", [page(merged, prose("c"))])])
  for part in parts { correct(edit catalog, "1/{part.path}", "2", merged) }
  expect find(catalog, "2/{merged}", each("1", "1.1")) == if merged == "q" { "q?" } else { "o?" }
}

test "a correction that's reached by a doubtful link gives a doubtful way back" {
  var catalog =
    catalog_of([("1", [page("p", a)]), ("2", [page("q", b)]), ("3", [page("q", prose("c"))])])
  correct(edit catalog, "1/p", "2", "q")
  expect find(catalog, "2/q", "1") == "p" and find(catalog, "3/q", "1") == "p?"
}

test "a doubtful link doesn't lead back to a page that a maintainer says has no counterpart" {
  var catalog = catalog_of([("1", [page("p", a)]), ("2", [page("p", b)])])
  correct(edit catalog, "1/p", "2", none)
  expect find(catalog, "2/p", "1") == "gone from 1 after 2/p"
}

test "a doubtful link doesn't lead a topic back to a page whose topic was led elsewhere" {
  is_defined = each(false, true)
  topics: List<Topic> = if is_defined { ["t"] } else { [] }
  var catalog = catalog_of([
    ("1", [page("o", prose("o"), topics), page("p", a, topics)]),
    ("2", [page("p", b), page("q", prose("c"))]),
  ])
  correct(edit catalog, "1/p#t", "2", each(some("q"), none))
  expect find(catalog, "2/p#t", "1") == if is_defined { "p?" } else { "gone from 1 after 2/p" }
  expect find(catalog, "2/p", "1") == "p?"
}

test "the way back by a topic's correction goes on to the file that defines the topic" {
  var catalog = catalog_of([
    ("1", [page("o", prose("o"), ["t"]), page("p", a)]),
    ("2", [page("p", a)]),
    ("3", [page("q", b)]),
  ])
  correct(edit catalog, "2/p#t", "3", "q")
  expect find(catalog, "3/q#t", "2") == "p" and find(catalog, "3/q#t", "1") == "o"

  correct(edit catalog, "3/q", "2", none)  // This one is from 3 to 2, so it comes first.
  expect find(catalog, "3/q#t", "2") == "gone from 2 after 3/q"
}

test "the way back from topics that were corrected to one page is doubtful" {
  parts = ["o", "p", "q"].map(path => page(path, prose(path), ["t"]))
  var catalog = catalog_of([("1", parts), ("2", [page("r", a, ["t"])])])
  for path in ["p", "q"] { correct(edit catalog, "1/{path}#t", "2", "r") }
  expect find(catalog, "2/r#t", "1") == "p?"
}

// A page that may define the topic t. Pages with the same wording are linked.
type Wording = first | second | third
data Leaf { wording: Wording, has_topic: Bool }

fn leaves(drawn: [Leaf?]) -> List<Page> {
  var pages = List<Page>()
  for i, it in drawn {
    leaf = it else continue
    pages.push(page("p{i}", prose(leaf.wording.name), if leaf.has_topic { ["t"] } else { [] }))
  }

  pages + [page("index", "")]
}

fn answer(catalog: Catalog, address: Str, target: Str) -> Move {
  (start, topic) = parse_address(address)
  follow(catalog, start, topic, catalog.release(target)).move
}

// Each side has a patch, so that both of the correction's pages have a copy.
test "a topic's correction settles just the doubts about that topic between its pages" (
  sides: [[Leaf?; 3]; 2],
  is_forward: Bool,
) {
  (near, far) = (leaves(sides[0]), leaves(sides[1]))
  (from, from_copy, to_copy, to) = if is_forward {
    ("1", "2", "3", "4")
  } else {
    ("4", "3", "2", "1")
  }

  plain = catalog_of([(from, near), (from_copy, near), (to_copy, far), (to, far)])
  is_defined = near.any(it => it.topics.has("t"))
  for source in near {
    for target in far {
      var catalog = copy plain
      correct(edit catalog, "{from}/{source.path}#t", to, target.path)
      for here in [from, from_copy] {
        onward = answer(plain, "{here}/{source.path}#t", to_copy)
        expect find(catalog, "{here}/{source.path}#t", to_copy)
          == if is_sure(onward) { onward.path } else { some(target.path) }

        for there in [to, to_copy] {
          address = "{there}/{target.path}"
          back = answer(plain, "{address}#t", here)
          if is_sure(back) or (is_defined and not source.topics.has("t")) {
            expect find(catalog, "{address}#t", here) == find(plain, "{address}#t", here)
          } else {
            expect find(catalog, "{address}#t", here) == source.path
          }

          for other in [address, "{address}#u"] {
            expect answer(catalog, other, here) == answer(plain, other, here)
          }
        }
      }
    }
  }
}

fn is_sure(move: Move) -> Bool { move.path is not none and not move.is_doubtful() }
