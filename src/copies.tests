// Cases of the copies of a correction's two pages. copies_routes.tests has some through the server.
import ./samples { catalog_of, correct, Page, page, prose }
import ./trail_samples { a, b, find, steady }

test "a correction toward an older release holds for the copies on its way" {
  later = [page("q", b)]
  var catalog = catalog_of([("1", [page("p", a)]), ("2", later), ("2rc1", later)])
  correct(edit catalog, "2/q", "1", "p")
  expect find(catalog, "2rc1/q", "1") == "p" and find(catalog, "1/p", "2rc1") == "q"
}

test "a correction says nothing of a release between its two that has no copy" {
  (earlier, later) = ([page("p", a)], [page("q", b)])
  other = [page(each("q", "r"), prose("c"))]
  var catalog = catalog_of([("1", earlier), ("1.1", earlier), ("2rc1", other), ("2", later)])
  correct(edit catalog, "1/p", "2", "q")
  expect find(catalog, "1.1/p", "2") == "q"
  expect find(catalog, "1.1/p", "2rc1") == "gone from 2rc1 after 1.1/p"
}

test "a correction from the other side comes before a copy, even one that's met on the way" {
  (q, r) = (page("p", b), page("r", prose("c")))
  var catalog = catalog_of([("1", [page("p", a)]), ("2rc1", [q]), ("2rc2", [q, r]), ("2", [q])])
  correct(edit catalog, "1/p", "2", "p")
  expect find(catalog, "1/p", each("2rc1", "2rc2")) == "p"

  is_gone = each(false, true)
  if is_gone {
    correct(edit catalog, "2rc2/p", "1", none)
    expect find(catalog, "1/p", "2rc2") == "gone from 2rc1 after 1/p"
  }

  correct(edit catalog, "2rc2/r", "1", "p")
  expect find(catalog, "1/p", "2rc2") == "r"
}

test "a correction that rules out a doubtful link comes before a copy" {
  early = [page("p", a), page("q", b)]
  var catalog =
    catalog_of([("1", early), ("2", early), ("3", early), ("4", [page("q", prose("c"))])])
  correct(edit catalog, "4/q", "1", "q")
  expect find(catalog, "2/q", "4") == "q"

  correct(edit catalog, "4/q", each("2", "3"), "p")
  expect find(catalog, "2/q", "4") == "gone from 4 after 3/q"
}

test "a copy's own correction isn't got around by a later copy of the corrected page" {
  (early, late) = ([page("p", a)], [page("q", b), page("r", prose("c"))])
  var catalog = catalog_of([("1", early), ("2", early), ("3", late), ("4", late)])
  correct(edit catalog, "4/q", "1", "p")
  correct(edit catalog, "2/p", "4", "r")
  if each(false, true) { correct(edit catalog, "3/q#unrelated", "4", "q") }
  expect find(catalog, "4/q", "2") == "gone from 2 after 3/q"
}

test "a copy stands for the nearest of the pages that corrections lead to" {
  (early, late) = ([page("o", prose("o")), page("p", a)], [page("q", b), page("r", prose("c"))])
  var catalog = catalog_of([("1", early), ("2rc1", late), ("2rc2", late), ("2", late)])
  correct(edit catalog, "1/p", "2", "q")
  correct(edit catalog, "1/o", "2", "q")
  expect find(catalog, "1/p", "2rc1") == "q" and find(catalog, "2rc1/q", "1") == "o?"

  correct(edit catalog, "1/p", "2rc2", "q")
  expect find(catalog, "2rc1/q", "1") == "p"

  correct(edit catalog, "1/p", "2rc2", "r")
  expect find(catalog, "1/p", "2rc1") == "r" and find(catalog, "2rc1/q", "1") == "o"
}

test "a request that's renamed into a copy takes over its correction" {
  both = [page("p", a), page("q", b)]
  var catalog = catalog_of([("1", both), ("2", both), ("3", [page("r", prose("c"))])])
  correct(edit catalog, "1/p", "3", "r")
  correct(edit catalog, "1/q", "2", "p")
  expect find(catalog, "1/q", "3") == "r"
}

test "a page that a maintainer says has moved or gone has no copy at its old path" {
  var catalog = steady()
  correct(edit catalog, "1/p", "4", none)
  correct(edit catalog, "1/p", "3", each(some("q"), none))
  expect find(catalog, "2/p", "4").starts_with("gone") and find(catalog, "3/p", "4") == "p"
}

test "a doubt that a maintainer has settled, from either side, doesn't end a page's copies" {
  var releases: List<(Text, List<Page>)> = [
    ("1", [page("p", a)]),
    ("2", [page("p", b)]),
    ("3", [page("q", prose("c"))]),
  ]
  (from, to, text_between) = each(("1", "2", a), ("2", "1", a), ("2", "1", b))
  if each(false, true) { releases.push(("1.5", [page("p", text_between)])) }
  var catalog = catalog_of(releases)
  correct(edit catalog, "1/p", "3", "q")
  expect find(catalog, "2/p", "3") == "gone from 3 after 2/p"

  correct(edit catalog, "{from}/p", to, "p")
  expect find(catalog, "2/p", "3") == "q"
}

test "only a plain copy settles a doubt about another copy" {
  var catalog = catalog_of([
    ("0", [page("p", a)]),
    ("1", [page("p", b)]),
    ("2", [page("p", b)]),
    ("3", [page("p", prose("c"))]),
    ("4", [page("q", prose("d"))]),
  ])
  correct(edit catalog, "0/p", "4", "q")
  correct(edit catalog, "3/p", "0", "p")
  expect find(catalog, "1/p", "4").starts_with("gone")

  // This makes 1/p a copy of 3/p, but not a plain one.
  correct(edit catalog, "1/p", "3", "p")
  expect find(catalog, "0/p", "1") == "p" and find(catalog, "1/p", "0") == "p"
  expect find(catalog, "1/p", "4").starts_with("gone")

  correct(edit catalog, "2/p", "0", "p")
  expect find(catalog, "1/p", "4") == "q"
}

test "a page that a maintainer brings back takes over the corrections that it missed" {
  var catalog = steady()
  correct(edit catalog, "1/p", "2", none)
  correct(edit catalog, "1/p", "3", "p")
  correct(edit catalog, "2/p", "4", "q")
  expect find(catalog, "1/p", "4") == "q"
}

test "a patch doesn't reopen a doubt that a correction to its release has settled" {
  (old_page, rewritten) = (page("p", a), page("p", prose("c")))
  var releases: List<(Text, List<Page>)> = [
    ("0", [old_page]),
    ("1", [page("p", b)]),
    ("2", [rewritten]),
  ]
  is_patched = each(false, true)
  if is_patched { releases.push(("1.1", [page("p", b)])) }
  var catalog = catalog_of(releases)
  correct(edit catalog, "2/p", "0", "p")
  correct(edit catalog, "2/p", "1", "p")
  correct(edit catalog, "0/p", "2", none)
  if is_patched { expect find(catalog, "2/p", "1.1") == "p" }

  // 1/p is a copy of 2/p, but not a plain one, so it doesn't make itself a copy of 0/p too.
  expect find(catalog, "1/p", "0") == "p" and find(catalog, "1/p", "2") == "p"
}
