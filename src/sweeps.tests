// Tests that a history's one pass finds what separate requests do.
import ./catalog { Catalog, Place }
import ./manifest { Topic }
import ./samples { catalog_of, correct, page, parse_address, prose }
import ./trail { follow, follow_everywhere, follow_topics }
import ./trail_samples { a, addresses, b, fields, History, Manual, page_requests }

fn expect_sweeps_agree(catalog: Catalog) {
  for (start, topic) in addresses(catalog) {
    expect follow_everywhere(catalog, start, topic).map(((to, found)) => (to.name, fields(found)))
      == catalog.in_order().map(to => (to.name, fields(follow(catalog, start, topic, to))))
  }

  topics = List.filled_by(6, i => Topic("t{i}"))
  for (at, path, to) in page_requests(catalog) {
    (start, target) = (Place { release: "{at}", path }, catalog.release("{to}"))
    found = follow_topics(catalog, start, topics, target)
    for topic in topics {
      expect fields(found[topic]) == fields(follow(catalog, start, topic, target))
    }
  }
}

test "one pass finds what separate requests do, as pages split and merge" (history: History) {
  expect_sweeps_agree(history.catalog([0, 1, 2, 3]))
}

test "one pass finds what separate requests do, where corrections have copies" (manual: Manual) {
  expect_sweeps_agree(manual.catalog())
}

test "topics that a maintainer leads to one page part ways if it only defines some" {
  var catalog = catalog_of([
    ("1", [page("p", a, ["t0", "t1"])]),
    ("2", [page("q", b, ["t0"])]),
    ("3", [page("q", b), page("r", prose("c"), ["t0", "t1"])]),
  ])
  for topic in ["t0", "t1"] { correct(edit catalog, "1/p#{topic}", "2", "q") }
  found = follow_topics(catalog, parse_address("1/p").0, ["t0", "t1"], catalog.release("3"))
  expect found["t0"].move.path == "r" and found["t1"].move.path == "q"
}
