// What has to be true of the search in any generated history, including that it agrees with the
// slow model.
import ./catalog { Catalog, is_earlier, Place }
import ./corrections { whole_page }
import ./samples { catalog_of, Page, page, prose }
import ./trail { Finder, follow }
import ./trail_model { model_answer, stays, without_doubt_if_gone, written_out }
import ./trail_samples { add_corrections, addresses, fields, find, History, Manual, page_requests }

test "no answer depends on the order in which the releases were published" (history: History) {
  (in_order, shuffled) = (history.catalog([0, 1, 2, 3]), history.catalog([3, 0, 2, 1]))
  for from in in_order.in_order() {
    for path, _ in from.manifest.files {
      for address in ["{from.name}/{path}", "{from.name}/{path}#t1"] {
        for to in ["0", "3"] {
          expect find(in_order, address, to) == find(shuffled, address, to)
        }
      }
    }
  }
}

// The proof is about one request. This compares two, whose ways begin alike.
test "a request that reaches a corrected page is then answered by a correction" (history: History) {
  catalog = history.catalog([0, 1, 2, 3])
  for (from, path, topic, to) in catalog.corrections.all().keys() {
    if topic != whole_page or from == "0" or not is_earlier(from, to) { continue }
    for old_path, _ in catalog.release("0").manifest.files {
      start = Place { release: "0", path: old_path }
      if follow(catalog, start, none, catalog.release(from)).move.path == path {
        expect follow(catalog, start, none, catalog.release(to)).move.basis is :correction
      }
    }
  }
}

test "no copy depends on the order in which the releases were published" (manual: Manual) {
  (releases, in_order) = (manual.releases(), manual.catalog())
  var shuffled = catalog_of([5, 0, 3, 1, 4, 2].map(i => releases[i]))
  add_corrections(edit shuffled, manual.corrections)
  for (start, topic) in addresses(in_order) {
    for to in in_order.in_order() {
      expect fields(follow(in_order, start, topic, to))
        == fields(follow(shuffled, start, topic, to))
    }
  }
}

test "a doubtful first step leaves the rest of the way as it was" (manual: Manual) {
  var releases = manual.releases()
  (name, neighbor) = each(("0rc1", "0"), ("6", "5"))
  releases.push((name, [page("p", prose("c")), page("q", prose("d"))]))
  var catalog = catalog_of(releases)
  for (key, said) in manual.catalog().corrections.all().to_list() {
    catalog.corrections.put(key, said)
  }

  for path, _ in catalog.release(neighbor).manifest.files {
    for to in catalog.in_order().filter(release => release.name != name) {
      (whole, rest) = (Place { release: name, path }, Place { release: neighbor, path })
      expect follow(catalog, whole, none, to).move.path == follow(catalog, rest, none, to).move.path
    }
  }
}

fn expect_as_model(catalog: Catalog) {
  var finder = Finder(catalog)
  for (at, path, to) in page_requests(catalog) {
    (start, target) = (Place { release: "{at}", path }, catalog.release("{to}"))
    move = follow(catalog, start, none, target).move
    expect finder.follow(start, target).move == move

    found = without_doubt_if_gone(move)
    expect (at, path, to, found) == (at, path, to, model_answer(catalog, at, path, to))
  }
}

test "every page goes where the model says, as pages split and merge" (history: History) {
  expect_as_model(history.catalog([0, 1, 2, 3]))
}

// Compares every request with the model.
fn check_copies(manual: Manual) {
  catalog = manual.catalog()
  expect_as_model(catalog)
  written = written_out(catalog)
  for (start, topic) in addresses(catalog) {
    for to in catalog.in_order() {
      expected = written.correction(start, topic else whole_page, to.name)
      expect trail.correction_for(catalog, start, topic else whole_page, to.name) == expected
      said = expected else continue
      found = follow(catalog, start, topic, to)
      expect found.move.path == said.path and found.is_corrected and not found.move.is_doubtful()
    }
  }

  // Where maintainers send a page and its copy different ways, the copy can have further copies.
  // The rows that were written out then add those, so they're no measure of the other requests.
  if written_out(written).corrections.size() > written.corrections.size() { return }

  // Nor are they where it matters that a copy isn't plain, or that a patched page took one over.
  for (at, path, to) in page_requests(catalog) {
    if model_answer(catalog, at, path, to) != model_answer(written, at, path, to)
        or stays(catalog, at, path, to, false) != stays(written, at, path, to, false) {
      return
    }
  }

  added = written.corrections.all().keys().filter(key => not catalog.corrections.has(key))
  for (start, topic) in addresses(catalog) {
    for to in catalog.in_order() {
      // The model has no topics. For those, it may matter if the way meets a copy from the other
      // side, and there's another correction.
      meets_copy = added.any(((from, _, _, back_to)) => {
        way = if start.release < to.name {
          [start.release, back_to, from, to.name]
        } else {
          [to.name, from, back_to, start.release]
        }

        way.is_sorted()
      })

      if topic is not none and meets_copy and catalog.corrections.size() > 1 { continue }
      expect fields(follow(catalog, start, topic, to)) == fields(follow(written, start, topic, to))
    }
  }
}

test "a correction holds for each copy as if it had been made there too" (manual: Manual) {
  check_copies(manual)
}

test "copies are the same for every request, even where corrections depend on each other" {
  manual = each(
    Manual {
      changes: [:nothing, :rewrite, :nothing, :nothing, :rewrite],
      corrections: [
        (5, 0, 2, none, none),
        (3, 0, 1, none, 0),
        (0, 0, 5, none, none),
        (1, 0, 3, none, none),
      ],
    },
    Manual {
      changes: [:nothing, :nothing, :swap, :drop, :swap],
      corrections: [(4, 0, 0, none, 1), (5, 1, 3, none, none), (0, 1, 5, none, 1)],
    },
    Manual {
      changes: [:drop, :drop, :swap, :swap, :nothing],
      corrections: [(3, 0, 4, none, 0), (0, 1, 4, none, 0), (3, 1, 1, none, 0), (4, 0, 1, none, 0)],
    },
  )
  check_copies(manual)
}

test "a patch release never hands a corrected page back to an inferred link" (manual: Manual) {
  (releases, before) = (manual.releases(), manual.catalog())
  (made, written) = (before.corrections, written_out(before).corrections)
  for (name, pages) in releases {
    // A correction that leads back to this release leaves the sure links to its patch alone. If it
    // overruled one, copies that needed it are no longer sure.
    may_end_copies = made.all().keys().any(((from, _, topic, to)) => {
      to == name and topic == whole_page and is_earlier(name, from)
    })

    corrected = if may_end_copies { made } else { written }
    patch = ("{name}.1", pages.map(it => Page { ..it, text: it.text + "patched" }))
    var after = catalog_of(releases + [patch])
    for (key, said) in before.corrections.all().to_list() { after.corrections.put(key, said) }

    for (start, topic) in addresses(before).filter(((place, _)) => place.release == name) {
      for to in before.in_order().filter(release => is_earlier(name, release.name)) {
        if not corrected.has((name, start.path, topic else whole_page, to.name)) { continue }
        today = follow(before, start, topic, to)
        for release in [name, patch.0] {
          found = follow(after, Place { ..start, release }, topic, to)
          expect found.move == today.move and found.is_corrected
        }
      }
    }
  }
}
