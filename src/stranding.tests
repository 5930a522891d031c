import ./samples { catalog_of, Page, page, prose }
import ./corrections

const kept = page("kept", prose("kept"))
const p = page("p", prose("p"))

// What publishing the last of these releases would do to the page p of `from`.
fn effect(releases: [(Text, List<Page>)], from: Str) -> Text {
  (before, after) = (catalog_of(releases[..releases.size - 1]), catalog_of(releases))
  address = Place { release: from, path: "p" }
  found = check(before, after, releases[releases.size - 1].0, address) else return "nothing"
  "{found.leads_to.release}/{found.leads_to.path} is missing from {found.missing_from}"
}

test "a removal strands an address, however old, and a rename doesn't" {
  moved = page("q", prose("p"))
  expect effect([("1", [p]), ("2", [moved])], "1") == "nothing"
  expect effect([("1", [p]), ("2", [moved]), ("3", [kept])], "1") == "2/q is missing from 3"
}

test "an address that's already stranded isn't blamed on the new release" {
  expect effect([("1", [p]), ("2", [kept]), ("3", [kept])], "1") == "nothing"
}

test "a removal in a prerelease is reported then, and again when it reaches the latest" {
  expect effect([("1", [p]), ("2rc1", [kept])], "1") == "1/p is missing from 2rc1"
  expect effect([("1", [p]), ("2rc1", [kept]), ("2", [kept])], "1") == "1/p is missing from 2"
}

test "an old release strands only the addresses from before it" {
  expect effect([("2", [p]), ("1", [kept])], "2") == "nothing"
  expect effect([("1", [p]), ("3", [p]), ("2", [kept])], "3") == "nothing"
  expect effect([("1", [p]), ("3", [p]), ("2", [kept])], "1") == "1/p is missing from 2"
}

// Release 2 has the page, but nothing links its version of it to release 3's.
test "a release in the middle can cut an address off from the latest" {
  releases: List<(Text, List<Page>)> = [
    ("1", [page("p", prose("p"), ["t"])]),
    ("3", [page("r", prose("p"))]),
    ("2", [page("q", prose("other"), ["t"])]),
  ]
  expect effect(releases, "1") == "3/r is missing from 3"
}

test "a first final release can strand an address under /docs/latest that a prerelease served" {
  (before, after) = (catalog_of([("2rc1", [p])]), catalog_of([("2rc1", [p]), ("1", [kept])]))
  expect check_latest(before, after, "p")?.missing_from == "1"
  expect check_latest(before, after, "kept") is none
}

// A correction's release and path, and the release and path that it leads to.
type Made = (Text, Text, Text, Text?)

fn with_corrections(catalog: Catalog, made: [Made]) -> Catalog {
  var corrected = copy catalog
  for (from, path, to, to_path) in made {
    correction = corrections.Correction { path: to_path, made_by: "mia", made_at: Moment.epoch() }
    corrected.corrections.put((from, path, corrections.whole_page, to), correction)
  }

  corrected
}

// Publishes each release's files again as a patch, under each of these sets of corrections.
fn expect_patches_strand_nothing(releases: [(Text, List<Page>)], choices: [List<Made>]) {
  plain = catalog_of(releases)
  for (name, pages) in releases {
    patch = "{name}.1".replace("rc1.1", "rc2")
    patched = catalog_of(releases + [(patch, pages)])
    for made in choices {
      (before, after) = (with_corrections(plain, made), with_corrections(patched, made))
      for (release, files) in releases {
        for file in files {
          expect check(before, after, patch, Place { release, path: file.path }) is none
          expect check_latest(before, after, file.path) is none
        }
      }
    }
  }
}

// Which text each release has at the paths p and q.
type Wording = first | second | third
data Edition { p: Wording?, q: Wording }

test "whatever a correction says, a patch with the same files strands no address" (
  editions: [Edition; 3],
  ends_in_prerelease: Bool,
) {
  names = ["1", "2", if ends_in_prerelease { "3rc1" } else { "3" }]
  releases = List.filled_by(3, i => {
    var pages: List<Page> = [page("q", prose(editions[i].q.name))]
    if editions[i].p is some(wording) { pages.push(page("p", prose(wording.name))) }
    (Text(names[i]), pages)
  })

  var choices = List<List<Made>>()
  for (from, sources) in releases {
    for (to, targets) in releases.filter(((name, _)) => name != from) {
      for to_path in targets.map(it => some(it.path)) + [none] {
        for source in sources { choices.push([(from, source.path, to, to_path)]) }
      }
    }
  }

  expect_patches_strand_nothing(releases, choices)
}

test "a patch strands nothing where a second correction rules out a doubtful link" {
  (rewritten, other) = (page("p", prose("b")), page("q", prose("c")))

  // A prerelease's page is corrected to the latest's, whose own main successor is another.
  expect_patches_strand_nothing(
    [("1", [p]), ("2rc1", [rewritten, other])],
    [[("2rc1", "p", "1", "p"), ("1", "p", "2rc1", "q")]],
  )

  // The page's path has another page for one release.
  expect_patches_strand_nothing(
    [("1", [p]), ("2", [rewritten]), ("3rc1", [p]), ("3", [page("q", prose("p"))])],
    [[("3rc1", "p", "1", "p"), ("3rc1", "p", "2", none)]],
  )

  // The way to release 3 is doubtful, and its patch takes over what 4 says of release 1.
  expect_patches_strand_nothing(
    [("1", [p]), ("2", [rewritten]), ("3", [other]), ("4", [other])],
    [[("4", "q", "2", "p"), ("4", "q", "1", none)]],
  )
}
