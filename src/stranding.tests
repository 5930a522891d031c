import random
import ./samples { catalog_of, correct, Page, page, prose }
import ./catalog { Catalog }
import ./version { every_version }

const kept = page("kept", prose("kept"))
const p = page("p", prose("p"))

fn check(before: Catalog, after: Catalog, name: Str, address: Place) -> Stranding? {
  var forecast = Forecast { before: Finder(before), after: Finder(after) }
  forecast.check(name, address)
}

fn check_latest(before: Catalog, after: Catalog, path: Str) -> Stranding? {
  var forecast = Forecast { before: Finder(before), after: Finder(after) }
  forecast.check_alias(try forecast.alias("latest"), path)
}

// What publishing the last of these releases would do to the page p of `from`.
fn effect(releases: [(Text, List<Page>)], from: Str) -> Text {
  (before, after) = (catalog_of(releases[..releases.size - 1]), catalog_of(releases))
  address = Place { release: from, path: "p" }
  found = check(before, after, releases[releases.size - 1].0, address) else return "nothing"
  "{found.leads_to.release}/{found.leads_to.path} is missing from {found.missing_from}"
}

test "a removal strands an address, however old, and a rename doesn't" {
  moved = page("q", prose("p"))
  expect effect([("1", [p]), ("2", [moved])], "1") == "nothing"
  expect effect([("1", [p]), ("2", [moved]), ("3", [kept])], "1") == "2/q is missing from 3"
}

test "an address that's already stranded isn't blamed on the new release" {
  expect effect([("1", [p]), ("2", [kept]), ("3", [kept])], "1") == "nothing"
}

test "a removal in a prerelease is reported then, and again when it reaches the latest" {
  expect effect([("1", [p]), ("2rc1", [kept])], "1") == "1/p is missing from 2rc1"
  expect effect([("1", [p]), ("2rc1", [kept]), ("2", [kept])], "1") == "1/p is missing from 2"
}

test "an old release strands only the addresses from before it" {
  expect effect([("2", [p]), ("1", [kept])], "2") == "nothing"
  expect effect([("1", [p]), ("3", [p]), ("2", [kept])], "3") == "nothing"
  expect effect([("1", [p]), ("3", [p]), ("2", [kept])], "1") == "1/p is missing from 2"
}

// Release 2 has the page, but nothing links its version of it to release 3's.
test "a release in the middle can cut an address off from the latest" {
  releases: List<(Text, List<Page>)> = [
    ("1", [page("p", prose("p"), ["t"])]),
    ("3", [page("r", prose("p"))]),
    ("2", [page("q", prose("other"), ["t"])]),
  ]
  expect effect(releases, "1") == "3/r is missing from 3"
}

test "a first final release can strand an address under /docs/latest that a prerelease served" {
  (before, after) = (catalog_of([("2rc1", [p])]), catalog_of([("2rc1", [p]), ("1", [kept])]))
  expect check_latest(before, after, "p")?.missing_from == "1"
  expect check_latest(before, after, "kept") is none
}

// A corrected address, and the release and path that it leads to.
type Made = (Text, Text, Text?)

// Publishes each release's files again as a patch, under each of these sets of corrections.
fn expect_patches_strand_nothing(
  releases: [(Text, List<Page>)],
  choices: [List<Made>],
  only_sure: Bool = false,
) {
  plain = catalog_of(releases)
  for (name, pages) in releases {
    patch = "{name}.1".replace("rc1.1", "rc2")
    patched = catalog_of(releases + [(patch, pages)])
    for made in choices {
      var before = copy plain, after = copy patched
      for (address, to, path) in made { correct(edit before, address, to, path) }
      after.corrections = copy before.corrections
      newest = aliases.target(before, latest).name
      for (release, files) in releases {
        for file in files {
          address = Place { release, path: file.path }
          found = check(before, after, patch, address)
          expect found is none or (only_sure and was_doubtful(before, address, found))

          shown =
            aliases.last_place_of(before, file.path, every_version, up_to: newest) else continue
          lost = check_latest(before, after, file.path)
          expect lost is none or (only_sure and was_doubtful(before, shown, lost))
        }
      }
    }
  }
}

fn was_doubtful(before: Catalog, start: Place, found: Stranding?) -> Bool {
  target = before.release(found?.leads_to.release else return false)
  trail.follow(before, start, none, target).move.is_doubtful()
}

// Which text each release has at the paths p and q.
type Wording = first | second | third
data Edition { p: Wording?, q: Wording }

test "whatever a correction says, a patch with the same files strands no address" (
  editions: [Edition; 3],
  ends_in_prerelease: Bool,
) {
  names = ["1", "2", if ends_in_prerelease { "3rc1" } else { "3" }]
  releases = List.filled_by(3, i => {
    var pages: List<Page> = [page("q", prose(editions[i].q.name))]
    if editions[i].p is some(wording) { pages.push(page("p", prose(wording.name))) }
    (Text(names[i]), pages)
  })

  var choices = List<List<Made>>()
  for (from, sources) in releases {
    for (to, targets) in releases.filter(((name, _)) => name != from) {
      for to_path in targets.map(it => some(it.path)) + [none] {
        for source in sources { choices.push([("{from}/{source.path}", to, to_path)]) }
      }
    }
  }

  expect_patches_strand_nothing(releases, choices)
}

test "a patch strands nothing where a second correction rules out a doubtful link" {
  (rewritten, other) = (page("p", prose("b")), page("q", prose("c")))

  // A prerelease's page is corrected to the latest's, whose own main successor is another.
  expect_patches_strand_nothing(
    [("1", [p]), ("2rc1", [rewritten, other])],
    [[("2rc1/p", "1", "p"), ("1/p", "2rc1", "q")]],
  )

  // The page's path has another page for one release.
  expect_patches_strand_nothing(
    [("1", [p]), ("2", [rewritten]), ("3rc1", [p]), ("3", [page("q", prose("p"))])],
    [[("3rc1/p", "1", "p"), ("3rc1/p", "2", none)]],
  )

  // The way to release 3 is doubtful, and its patch takes over what 4 says of release 1.
  expect_patches_strand_nothing(
    [("1", [p]), ("2", [rewritten]), ("3", [other]), ("4", [other])],
    [[("4/q", "2", "p"), ("4/q", "1", none)]],
  )
}

test "a patch strands nothing where its path has another page for a while" {
  releases: List<(Text, List<Page>)> = [
    ("1", [p]),
    ("2rc1", [page("p", prose("b"))]),
    ("2", [page("x", prose("c"))]),
  ]
  made: List<Made> = [("2/x", "1", "p"), ("2rc1/p", "1", none), ("2rc1/p", "2", none)]
  expect_patches_strand_nothing(releases, [made])
}

// Where each of two pages is in a release, and in which wording. If they meet, the first is there.
type Spot = p | q | r
data Layout { first: (Spot, Wording)?, second: (Spot, Wording) }

// The release's files, each with the number of the page that it is.
fn Layout.pages(self) -> List<(Int, Page)> {
  var pages = Map<Spot, (Int, Page)>()
  for i, drawn in [some(@second), @first] {
    (spot, wording) = drawn else continue
    pages[spot] = (i, page(spot.name, prose("{wording.name}{i}x")))
  }

  pages.values()
}

test "if corrections say what really happened, a patch strands no address that was sure" (
  layouts: [Layout; 4],
  seed: u64,
) {
  names = ["1", "2rc1", "2", "3rc1"]
  var truths = List<Made>(), rng = random.new(seed)
  for from, sources in layouts {
    for to, targets in layouts {
      for (number, source) in sources.pages() {
        to_path = targets.pages().first_where(it => it.0 == number)?.1.path
        if from != to {
          truths.push(("{names[from]}/{source.path}", names[to], to_path))
        }
      }
    }
  }

  var choices = List<List<Made>>()
  for i in 0..30 {
    rng.shuffle(edit truths)
    choices.push(copy truths[..2 + i % 6])
  }

  releases = List.filled_by(4, i => (Text(names[i]), layouts[i].pages().map(it => it.1)))
  expect_patches_strand_nothing(releases, choices, only_sure: true)
}

// This is the exception to rule 7 in NOTES.md.
test "the report warns if corrections that disagree let a patch strand a doubtful address" {
  q = page("q", p.text)
  releases: List<(Text, List<Page>)> = [
    ("1", [q]),
    ("2rc1", [p]),
    ("2rc2", [page("p", prose("b"))]),
  ]
  var before = catalog_of(releases), after = catalog_of(releases + [("1.1", [q])])
  correct(edit before, "2rc1/p", "1", "q")
  correct(edit before, "1/q", "2rc2", none)
  after.corrections = copy before.corrections
  address = Place { release: "2rc2", path: "p" }
  expect was_doubtful(before, address, check(before, after, "1.1", address))

  correct(edit after, "2rc2/p", "1.1", "q")
  expect check(before, after, "1.1", address) is none
}
