import ./samples { catalog_of, correct, Page, page, pages_of, parse_address, prose, Sketch }

const a = prose("a")
const b = prose("b")

// Where an address leads, with a ? if that's doubtful.
fn find(catalog: Catalog, address: Str, target: Str) -> Text {
  (start, topic) = parse_address(address)
  found = follow(catalog, start, topic, catalog.release(target))
  seen = "{found.last_seen.release}/{found.last_seen.path}"
  answer = found.move.path else "gone from {found.missing_from else "nowhere"} after {seen}"
  if found.move.is_doubtful() { "{answer}?" } else { answer }
}

// All but the way, which only proofs have.
fn Counterpart.fields(self) -> (Move, Bool, Place, Text?) {
  Counterpart { move, is_corrected, last_seen, missing_from, way: _ } = self
  (move, is_corrected, last_seen, missing_from)
}

test "a page is followed through several renames, in both directions" {
  catalog =
    catalog_of([("1", [page("p", a)]), ("2", [page("q", a, ["t"])]), ("10", [page("r", b, ["t"])])])
  expect find(catalog, "1/p", "10") == "r" and find(catalog, "10/r", "1") == "p"
  expect find(catalog, "2/q", "2") == "q"
}

test "a reader learns in which release a page was removed, or first appeared" {
  other = page("other", b)
  catalog = catalog_of([
    ("1", [other]),
    ("2", [page("p", a)]),
    ("3", [page("q", a)]),
    ("4", [other]),
    ("5", [other]),
  ])
  expect find(catalog, "2/p", "5") == "gone from 4 after 3/q"
  expect find(catalog, "3/q", "1") == "gone from 1 after 2/p"
}

test "a page that comes back is found again, doubtfully, and a topic surely" {
  p = page("p", a, ["t"])
  catalog = catalog_of([("1", [p]), ("2", [page("other", b)]), ("3", [p]), ("4", [p])])
  expect find(catalog, "1/p", "4") == "p?" and find(catalog, "1/p#t", "4") == "p"
}

test "after a split, each topic leads to its own file, even once the topic is gone" {
  catalog = catalog_of([
    ("1", [page("p", a + b, ["x", "y", "z", "dropped"])]),
    ("2", [page("p", a, ["x", "z"]), page("q", b, ["y"])]),
    ("3", [page("p", a, ["x", "z"]), page("r", b)]),
  ])
  expect find(catalog, "1/p#x", "2") == "p" and find(catalog, "1/p#y", "2") == "q"
  expect find(catalog, "1/p#y", "3") == "r"
  expect find(catalog, each("1/p", "1/p#dropped", "1/p#unknown"), "3") == "p"
}

test "after a merge, both pages lead to the one, and its topics lead back to each" {
  catalog = catalog_of([
    ("1", [page("p", a, ["x"]), page("q", b, ["y"])]),
    ("2", [page("r", a + b, ["x", "y"])]),
  ])
  expect find(catalog, each("1/p", "1/q"), "2") == "r"
  expect find(catalog, "2/r#x", "1") == "p" and find(catalog, "2/r#y", "1") == "q"
}

test "of several files that define a topic, the page's own counterpart is chosen" {
  catalog = catalog_of([
    ("1", [page("p", a, ["t"]), page("x", "x", ["t"])]),
    ("2", [page("other", b, ["t"]), page("q", a, ["t"])]),
  ])
  expect find(catalog, "1/p#t", "2") == "q"
  expect find(catalog, "2/other#t", "1") == "x"  // Release 1's p has the topic as q's former self.

  tied = catalog_of([
    ("1", [page("p", a, ["t"]), page("x", "x", ["t"])]),
    ("2", [page("other", b, ["t"])]),
  ])
  expect find(tied, "2/other#t", "1") == "p?"
}

test "a page that loses a topic isn't traded for one that has had its name all along" {
  (other, p) = (page("other", b, ["usage"]), page("p", a, ["usage"]))
  catalog = catalog_of([
    ("1", [other, p]),
    ("2", [other, page("p", a)]),
    ("3", [other, p]),
    ("4", [page("other", b), page("p", a)]),
  ])
  expect find(catalog, "1/p#usage", "2") == "other"
  expect find(catalog, "1/p#usage", each("3", "4")) == "p"
}

test "a topic goes with the part that splits off, and not to another page that has its name" {
  (other, c) = (page("other", b, ["usage"]), prose("c"))
  later = [other, page("p", a), page("q", c, ["usage"])]
  catalog = catalog_of([("1", [other, page("p", a + c, ["usage"])]), ("2", later), ("3", later)])
  expect find(catalog, "1/p#usage", each("2", "3")) == "q?"
}

// Releases 1 to 4, which all have the same two pages.
fn steady() -> Catalog {
  pages: List<Page> = [page("p", a, ["x"]), page("q", b, ["y"])]
  catalog_of([("1", pages), ("2", pages), ("3", pages), ("4", pages)])
}

test "a correction beats a sure link, for every request that passes it" {
  var catalog = steady()
  correct(edit catalog, "2/p", "3", "q")
  expect find(catalog, each("1/p", "2/p"), each("3", "4")) == "q"
  expect find(catalog, "1/p", "2") == "p" and find(catalog, "3/p", "4") == "p"
}

test "a correction that skips a release wins over those on the way" {
  var catalog = steady()
  correct(edit catalog, "2/p", "4", "q")
  correct(edit catalog, "3/p", "4", none)
  expect find(catalog, each("1/p", "2/p"), "4") == "q"
  expect find(catalog, "3/p", "4") == "gone from 4 after 3/p"
}

test "a page that a maintainer says is gone doesn't come back by its path" {
  var catalog = steady()
  correct(edit catalog, "1/p", "2", none)
  expect find(catalog, "1/p", "4") == "gone from 2 after 1/p"
}

test "a topic outranks a correction of its page, but not one of its own" {
  var catalog = steady()
  correct(edit catalog, "1/p", "2", "q")
  expect find(catalog, "1/p#x", "4") == "p" and find(catalog, "1/p#unknown", "4") == "q"

  correct(edit catalog, "2/p#x", "3", "q")
  expect find(catalog, "1/p#x", "4") == "q" and find(catalog, "2/p", "4") == "p"

  correct(edit catalog, "2/p#x", "3", none)
  expect find(catalog, "1/p#x", "4") == "gone from 3 after 2/p"
}

test "on the way back, a correction overrules doubtful and missing links" {
  var catalog = catalog_of([("1", [page("p", a)]), ("2", [page("p", b), page("q", prose("c"))])])
  expect find(catalog, "2/p", "1") == "p?" and find(catalog, "2/q", "1") == "gone from 1 after 2/q"

  correct(edit catalog, "1/p", "2", "q")
  expect find(catalog, "2/q", "1") == "p" and find(catalog, "2/p", "1") == "gone from 1 after 2/p"
}

test "a page that another was merged into by a correction still leads back to itself" {
  var catalog = catalog_of([("1", [page("old", a), page("q", b)]), ("2", [page("q", b)])])
  correct(edit catalog, "1/old", "2", "q")
  expect find(catalog, "1/old", "2") == "q" and find(catalog, "2/q", "1") == "q"
}

test "a doubt earlier on the way back doesn't let a correction overrule a sure link" {
  var catalog = catalog_of([
    ("1", [page("old", a), page("q", b)]),
    ("2", [page("q", b)]),
    ("3", [page("q", prose("c"))]),
  ])
  correct(edit catalog, each("1/old", "1/q"), "2", each(some("q"), none))
  expect find(catalog, "3/q", "2") == "q?" and find(catalog, "2/q", "1") == "q"
  expect find(catalog, "3/q", "1") == "q?"

  correct(edit catalog, "1/old", "3", "q")  // This one reaches across the doubt.
  expect find(catalog, "3/q", "1") == "old"
}

test "a correction toward an older release holds for the copies on its way" {
  later = [page("q", b)]
  var catalog = catalog_of([("1", [page("p", a)]), ("2", later), ("2rc1", later)])
  correct(edit catalog, "2/q", "1", "p")
  expect find(catalog, "2rc1/q", "1") == "p" and find(catalog, "1/p", "2rc1") == "q"
}

test "a correction says nothing of a release between its two that has no copy" {
  (earlier, later) = ([page("p", a)], [page("q", b)])
  other = [page(each("q", "r"), prose("c"))]
  var catalog = catalog_of([("1", earlier), ("1.1", earlier), ("2rc1", other), ("2", later)])
  correct(edit catalog, "1/p", "2", "q")
  expect find(catalog, "1.1/p", "2") == "q"
  expect find(catalog, "1.1/p", "2rc1") == "gone from 2rc1 after 1.1/p"
}

test "a correction from the other side comes before a copy, even one that's met on the way" {
  (q, r) = (page("p", b), page("r", prose("c")))
  var catalog = catalog_of([("1", [page("p", a)]), ("2rc1", [q]), ("2rc2", [q, r]), ("2", [q])])
  correct(edit catalog, "1/p", "2", "p")
  expect find(catalog, "1/p", each("2rc1", "2rc2")) == "p"

  is_gone = each(false, true)
  if is_gone {
    correct(edit catalog, "2rc2/p", "1", none)
    expect find(catalog, "1/p", "2rc2") == "gone from 2rc1 after 1/p"
  }

  correct(edit catalog, "2rc2/r", "1", "p")
  expect find(catalog, "1/p", "2rc2") == "r"
}

test "a correction that rules out a doubtful link comes before a copy" {
  early = [page("p", a), page("q", b)]
  var catalog =
    catalog_of([("1", early), ("2", early), ("3", early), ("4", [page("q", prose("c"))])])
  correct(edit catalog, "4/q", "1", "q")
  expect find(catalog, "2/q", "4") == "q"

  correct(edit catalog, "4/q", each("2", "3"), "p")
  expect find(catalog, "2/q", "4") == "gone from 4 after 3/q"
}

test "a copy's own correction isn't got around by a later copy of the corrected page" {
  (early, late) = ([page("p", a)], [page("q", b), page("r", prose("c"))])
  var catalog = catalog_of([("1", early), ("2", early), ("3", late), ("4", late)])
  correct(edit catalog, "4/q", "1", "p")
  correct(edit catalog, "2/p", "4", "r")
  if each(false, true) { correct(edit catalog, "3/q#unrelated", "4", "q") }
  expect find(catalog, "4/q", "2") == "gone from 2 after 3/q"
}

test "a copy stands for the nearest of the pages that corrections lead to" {
  (early, late) = ([page("o", prose("o")), page("p", a)], [page("q", b), page("r", prose("c"))])
  var catalog = catalog_of([("1", early), ("2rc1", late), ("2rc2", late), ("2", late)])
  correct(edit catalog, "1/p", "2", "q")
  correct(edit catalog, "1/o", "2", "q")
  expect find(catalog, "1/p", "2rc1") == "q" and find(catalog, "2rc1/q", "1") == "o?"

  correct(edit catalog, "1/p", "2rc2", "q")
  expect find(catalog, "2rc1/q", "1") == "p"

  correct(edit catalog, "1/p", "2rc2", "r")
  expect find(catalog, "1/p", "2rc1") == "r" and find(catalog, "2rc1/q", "1") == "o"
}

test "a request that's renamed into a copy takes over its correction" {
  both = [page("p", a), page("q", b)]
  var catalog = catalog_of([("1", both), ("2", both), ("3", [page("r", prose("c"))])])
  correct(edit catalog, "1/p", "3", "r")
  correct(edit catalog, "1/q", "2", "p")
  expect find(catalog, "1/q", "3") == "r"
}

test "a page that a maintainer says has moved or gone has no copy at its old path" {
  var catalog = steady()
  correct(edit catalog, "1/p", "4", none)
  correct(edit catalog, "1/p", "3", each(some("q"), none))
  expect find(catalog, "2/p", "4").starts_with("gone") and find(catalog, "3/p", "4") == "p"
}

test "a doubt that a maintainer has settled, from either side, doesn't end a page's copies" {
  var releases: List<(Text, List<Page>)> = [
    ("1", [page("p", a)]),
    ("2", [page("p", b)]),
    ("3", [page("q", prose("c"))]),
  ]
  (from, to, text_between) = each(("1", "2", a), ("2", "1", a), ("2", "1", b))
  if each(false, true) { releases.push(("1.5", [page("p", text_between)])) }
  var catalog = catalog_of(releases)
  correct(edit catalog, "1/p", "3", "q")
  expect find(catalog, "2/p", "3") == "gone from 3 after 2/p"

  correct(edit catalog, "{from}/p", to, "p")
  expect find(catalog, "2/p", "3") == "q"
}

test "only a plain copy settles a doubt about another copy" {
  var catalog = catalog_of([
    ("0", [page("p", a)]),
    ("1", [page("p", b)]),
    ("2", [page("p", b)]),
    ("3", [page("p", prose("c"))]),
    ("4", [page("q", prose("d"))]),
  ])
  correct(edit catalog, "0/p", "4", "q")
  correct(edit catalog, "3/p", "0", "p")
  expect find(catalog, "1/p", "4").starts_with("gone")

  // This makes 1/p a copy of 3/p, but not a plain one.
  correct(edit catalog, "1/p", "3", "p")
  expect find(catalog, "0/p", "1") == "p" and find(catalog, "1/p", "0") == "p"
  expect find(catalog, "1/p", "4").starts_with("gone")

  correct(edit catalog, "2/p", "0", "p")
  expect find(catalog, "1/p", "4") == "q"
}

test "the way back from a corrected merge is doubtful, and prefers the inferred page" {
  parts = [page("o", prose("o")), page("p", a), page("q", b)]
  merged = each("q", "r")
  var catalog = catalog_of([("1", parts), ("1.1", parts), ("2", [page(merged, prose("c"))])])
  for part in parts { correct(edit catalog, "1/{part.path}", "2", merged) }
  expect find(catalog, "2/{merged}", each("1", "1.1")) == if merged == "q" { "q?" } else { "o?" }
}

test "a correction that's reached by a doubtful link gives a doubtful way back" {
  var catalog =
    catalog_of([("1", [page("p", a)]), ("2", [page("q", b)]), ("3", [page("q", prose("c"))])])
  correct(edit catalog, "1/p", "2", "q")
  expect find(catalog, "2/q", "1") == "p" and find(catalog, "3/q", "1") == "p?"
}

test "a doubtful link doesn't lead back to a page that a maintainer says has no counterpart" {
  var catalog = catalog_of([("1", [page("p", a)]), ("2", [page("p", b)])])
  correct(edit catalog, "1/p", "2", none)
  expect find(catalog, "2/p", "1") == "gone from 1 after 2/p"
}

test "a page that a maintainer brings back takes over the corrections that it missed" {
  var catalog = steady()
  correct(edit catalog, "1/p", "2", none)
  correct(edit catalog, "1/p", "3", "p")
  correct(edit catalog, "2/p", "4", "q")
  expect find(catalog, "1/p", "4") == "q"
}

test "a page that a maintainer brings back can later return by its path" {
  (p, other) = ([page("p", a)], [page("other", b)])
  var catalog = catalog_of([("1", p), ("2", p), ("3", p), ("4", other), ("5", p)])
  correct(edit catalog, "1/p", "2", none)
  correct(edit catalog, "1/p", "3", "p")
  expect find(catalog, "1/p", "5") == "p?"
}

test "if the page's counterpart lacks a topic, its old path comes before other files that have it" {
  later = [page("o", b, ["t"]), page("p", a, ["t"]), page("r", prose("c"))]
  var catalog = catalog_of([("1", [page("p", a, ["t"])]), ("2", later)])
  correct(edit catalog, "1/p", "2", "r")
  expect find(catalog, "1/p#t", "2") == "p?"
}

test "a topic is followed through a split, unless a correction led this very request away from it" {
  whole = [page("p", a, ["x"]), page("other", prose("c"))]
  var catalog = catalog_of([("1", whole), ("2", whole), ("3", [page("p", a), page("q", b, ["x"])])])
  correct(edit catalog, "1/p#x", "2", "p")
  correct(edit catalog, "1/other#x", "2", none)
  correct(edit catalog, "3/q#x", "2", none)
  expect find(catalog, "1/p#x", "3") == "q"
}

test "a corrected topic is followed through a split, once its page defines it" {
  var catalog = catalog_of([
    ("1", [page("p", a, ["x"])]),
    ("2", [page("q", b)]),
    ("3", [page("q", b, ["x"])]),
    ("4", [page("q", b), page("r", prose("c"), ["x"])]),
  ])
  correct(edit catalog, "1/p#x", "2", "q")
  expect find(catalog, "1/p#x", "3") == "q" and find(catalog, "3/q#x", "4") == "r"
  expect find(catalog, "1/p#x", "4") == "r"
}

// What a release does to a page's section, and to another page that has a section of that name.
type Section = kept | left_out | split_off
data Edition { section: Section, is_other_renamed: Bool, other_drops_it: Bool }

test "another page's topic of the same name never takes a reader from their own" (
  editions: [Edition; 4],
) {
  var path = "p", parts = List<Page>(), other = page("o", b, ["t"])
  var releases: List<(Text, List<Page>)> = [("0", [other, page(path, a, ["t"])])]
  for i, edition in editions {
    if edition.is_other_renamed { other.path = "o{i}" }
    if edition.other_drops_it { other.topics = [] }

    has_it = edition.section is not :left_out
    if edition.section is :split_off {
      parts.push(page(path, prose("rest{i}x")))
      path = "p{i}"
    }

    name = "{i + 1}"
    releases.push((name, [other, page(path, a, if has_it { ["t"] } else { [] })] + parts))
    expected = if has_it or other.topics.is_empty() { path } else { other.path }
    expect find(catalog_of(releases), "0/p#t", name).trim_suffix("?") == expected
  }
}

test "a topic that's in two pages while it moves meets the corrections of its new page" {
  (p, q) = (page("p", a, ["x"]), page("q", b, ["x"]))
  var catalog = catalog_of([
    ("1", [p]),
    ("2", [p, q]),
    ("3", [page("p", a), q]),
    ("4", [page("p", a), page("r", prose("c"))]),
  ])
  correct(edit catalog, "3/q#x", "4", "r")
  expect find(catalog, "1/p#x", "4") == "r"
}

// Numbers that pick a correction's release, page, other release, topic and counterpart.
type DrawnCorrection = (u8, u8, u8, u8?, u8?)

fn pick(choices: [Text], number: u8) -> Text { choices[Int(number) % choices.size] }

// The releases have to be named 0, 1, 2 and so on.
fn add_corrections(edit catalog: Catalog, drawn: [DrawnCorrection]) {
  count = catalog.releases.size()
  for (from_number, path_number, to_number, topic, target) in drawn {
    (from, to) = ("{Int(from_number) % count}", "{Int(to_number) % count}")
    if from == to { continue }
    address = "{from}/{pick(catalog.release(from).manifest.files.keys(), path_number)}"
    path = target.map(number => pick(catalog.release(to).manifest.files.keys(), number))
    correct(edit catalog, address + (topic.map(number => "#t{number % 6}") else ""), to, path)
  }
}

data History { releases: [List<Sketch>; 4], corrections: List<DrawnCorrection> }

fn History.catalog(self, order: [Int]) -> Catalog {
  var catalog = catalog_of(order.map(i => ("{i}", pages_of(@releases[i]) + [page("index", "")])))
  add_corrections(edit catalog, @corrections)
  catalog
}

test "no answer depends on the order in which the releases were published" (history: History) {
  (in_order, shuffled) = (history.catalog([0, 1, 2, 3]), history.catalog([3, 0, 2, 1]))
  for from in in_order.in_order() {
    for path, _ in from.manifest.files {
      for address in ["{from.name}/{path}", "{from.name}/{path}#t1"] {
        for to in ["0", "3"] {
          expect find(in_order, address, to) == find(shuffled, address, to)
        }
      }
    }
  }
}

// The proof is about one request. This compares two, whose ways begin alike.
test "a request that reaches a corrected page is then answered by a correction" (history: History) {
  catalog = history.catalog([0, 1, 2, 3])
  for (from, path, topic, to) in catalog.corrections.all().keys() {
    if topic != whole_page or from == "0" or not is_earlier(from, to) { continue }
    for old_path, _ in catalog.release("0").manifest.files {
      start = Place { release: "0", path: old_path }
      if follow(catalog, start, none, catalog.release(from)).move.path == path {
        expect follow(catalog, start, none, catalog.release(to)).move.basis is :correction
      }
    }
  }
}

// What a release does to the pages p and q. Most leave p where it is, so corrections have copies.
type Change = nothing | patch | rewrite | drop | swap
data Manual { changes: [Change; 5], corrections: List<DrawnCorrection> }

// The releases 0 to 5.
fn Manual.releases(self) -> List<(Text, List<Page>)> {
  var p = page("p", a, ["t0"]), q = page("q", b, ["t1"])
  var releases: List<(Text, List<Page>)> = [("0", [p, q])]
  for i, change in @changes {
    match change {
      :patch => p.text.add("patch{i} ")
      :rewrite => p = page("p", prose("new{i}x"))
      :swap => {
        swap(edit p.text, edit q.text)
        swap(edit p.topics, edit q.topics)
      }
      :nothing | :drop => {}
    }

    releases.push(("{i + 1}", if change is :drop { [q] } else { [p, q] }))
  }

  releases
}

fn Manual.catalog(self) -> Catalog {
  var catalog = catalog_of(@releases())
  add_corrections(edit catalog, @corrections)
  catalog
}

// A slow model of the correction that holds for a page, in releases that are named by numbers.
fn holding(
  catalog: Catalog,
  at: Int,
  path: Str,
  topic: Str,
  to: Int,
  only_plain: Bool = false,
) -> Correction? {
  if at == to { return none }
  var from = at
  while 0 <= from < catalog.releases.size() {
    if catalog.corrections.get(("{from}", path, topic, "{to}")) is some(said)
        and stays(catalog, from, path, at, only_plain) {
      return said
    }

    from -= (to - at).sign()
  }

  none
}

// Whether a page keeps its path, without doubt, in every release up to `until`.
fn stays(catalog: Catalog, from: Int, path: Str, until: Int, only_plain: Bool) -> Bool {
  var passed = List<Passed>(), at = from
  while at != until {
    passed.push(Passed { at, path })
    next = at + (until - from).sign()
    linked = linked_move(catalog, passed, next)
    move = if only_plain { linked } else { model_move(catalog, passed, next, linked, true) }
    is_moved = only_plain and numbers(catalog).any(source => {
      (next - source).sign() == next - at
        and catalog.corrections.get(("{source}", path, whole_page, "{next}")) is some(said)
        and said.path != path
    })

    if move.path != path or move.is_doubtful() or is_moved { return false }
    at = next
  }

  true
}

fn numbers(catalog: Catalog) -> List<Int> { List.filled_by(catalog.releases.size(), it => it) }

fn files_in(catalog: Catalog, at: Int) -> Map<Text, manifest.File> {
  catalog.published("{at}").manifest.files
}

// The page that a correction leads this one to, if it has a copy in `to`, and its release.
fn beyond(catalog: Catalog, at: Int, path: Str, to: Int, only_plain: Bool) -> (Text, Int)? {
  if holding(catalog, at, path, whole_page, to, only_plain) is not none { return none }
  farther = numbers(catalog).filter(it => (it - to).sign() == (to - at).sign())
  for release in farther.sorted_by(it => (it - to).abs()) {
    led_to = holding(catalog, at, path, whole_page, release, only_plain)?.path else continue
    if stays(catalog, release, led_to, to, only_plain) { return (led_to, release) }
  }

  none
}

data Passed { at: Int, path: Text, sure_from: Size = 0 }

fn is_new_path(passed: [Passed], i: Int) -> Bool {
  i == 0 or passed[i].path != passed[i - 1].path or (passed[i].at - passed[i - 1].at).abs() > 1
}

fn linked_move(catalog: Catalog, passed: [Passed], next: Int) -> Move {
  last = passed[passed.size - 1]
  link = catalog.inferred_link("{last.at}", last.path, catalog.published("{next}"))
  sure_from = if link?.is_doubtful == true { passed.size } else { last.sure_from }
  Move { path: link?.path, sure_from }
}

// Where a request for a whole page goes in the release `next`, if links alone say `linked`.
fn model_move(
  catalog: Catalog,
  passed: [Passed],
  next: Int,
  linked: Move,
  only_plain: Bool,
) -> Move {
  for i, it in passed {
    if is_new_path(passed, i)
        or catalog.corrections.has(("{it.at}", it.path, whole_page, "{next}")) {
      said = holding(catalog, it.at, it.path, whole_page, next, only_plain) else continue
      return Move { path: said.path, sure_from: it.sure_from, basis: :correction }
    }
  }

  unsure = if linked.path is none { passed } else { passed[..linked.sure_from] }
  paths = files_in(catalog, next).keys().sorted_by(path => (path != linked.path, path[..]))
  open = passed[..max(unsure.size, linked.bridged)]
  for it in open {
    sources = paths.filter(path => {
      holding(catalog, next, path, whole_page, it.at, only_plain)?.path == it.path
    })

    if not sources.is_empty() { return to_first(sources, it, passed) }
  }

  // In a page that's as it was in the release before, what it takes over comes last or not at all.
  is_forward = passed[0].at < next
  is_patched = linked.path is some(path)
    and next > 0
    and files_in(catalog, next - 1).get(path)?.sha256 == files_in(catalog, next)[path].sha256
    and not (is_forward and linked.sure_from == passed.size)
  var is_ruled_out = false
  for it in unsure {
    if linked.path is some(path)
        and holding(catalog, next, path, whole_page, it.at, only_plain) is some(said)
        and said.path != it.path {
      if not is_patched or catalog.corrections.has(("{next}", path, whole_page, "{it.at}")) {
        return Move { path: none, basis: :correction }
      }

      is_ruled_out = not is_forward
    }
  }

  for i, it in unsure {
    if beyond(catalog, it.at, it.path, next, only_plain) is some((path, to))
        and (is_new_path(passed, i)
          or catalog.corrections.has(("{it.at}", it.path, whole_page, "{to}")))
        and not (catalog.corrections.get(("{next}", path, whole_page, "{it.at}")) is some(own)
          and own.path != it.path) {
      return Move { ..to_first([path], it, passed), bridged: i + 1 }
    }

    if not is_new_path(passed, i) { continue }
    for release in numbers(catalog).sorted_by(release => (release - it.at).abs()) {
      sources = paths.filter(path => {
        beyond(catalog, next, path, it.at, only_plain) == (it.path, release)
      })

      if not sources.is_empty() {
        return Move { ..to_first(sources, it, passed), bridged: i + 1 }
      }
    }
  }

  for it in open {
    own = catalog.corrections.get(("{next}", linked.path else break, whole_page, "{it.at}"))
    if own is some(said) and said.path != it.path { is_ruled_out = true }
  }

  if not is_ruled_out { return linked }
  Move { path: none, basis: :correction }
}

fn to_first(paths: [Text], from: Passed, passed: [Passed]) -> Move {
  sure_from = if paths.size > 1 { passed.size } else { from.sure_from }
  Move { path: paths[0], sure_from, basis: :correction }
}

fn model_answer(catalog: Catalog, start: Int, path: Str, last: Int) -> Move {
  var passed: List<Passed> = [Passed { at: start, path }], move = Move { path }
  var at = start, stays_gone = false
  while at != last {
    at += (last - start).sign()
    seen = passed[passed.size - 1]
    linked = if (at - seen.at).abs() == 1 {
      Move { ..linked_move(catalog, passed, at), bridged: move.bridged }
    } else if not stays_gone and files_in(catalog, at).has(seen.path) {
      Move { path: seen.path, sure_from: passed.size }
    } else {
      Move { path: none }
    }

    move = model_move(catalog, passed, at, linked, only_plain: false)
    stays_gone = move.path is none and (stays_gone or move.basis is :correction)
    if move.path is some(found) {
      passed.push(Passed { at, path: found, sure_from: move.sure_from })
    }
  }

  without_doubt_if_gone(move)
}

fn without_doubt_if_gone(move: Move) -> Move {
  if move.path is none { Move { path: none, basis: move.basis } } else { move }
}

// The catalog in which maintainers made each correction in its copies too.
fn written_out(catalog: Catalog) -> Catalog {
  var written = copy catalog
  for (_, path, topic, to) in catalog.corrections.all().keys() {
    for at in 0..catalog.releases.size() {
      if holding(catalog, at, path, topic, to.to_int() else panic("a number")) is some(said) {
        written.corrections.put(("{at}", path, topic, to), said)
      }
    }
  }

  written
}

// Every page of every release, by itself and with a topic.
fn addresses(catalog: Catalog) -> List<(Place, Topic?)> {
  var all = List<(Place, Topic?)>()
  for release in catalog.in_order() {
    for path, _ in release.manifest.files {
      for topic in ["", "#t0", "#t1"] { all.push(parse_address("{release.name}/{path}{topic}")) }
    }
  }

  all
}

test "no copy depends on the order in which the releases were published" (manual: Manual) {
  (releases, in_order) = (manual.releases(), manual.catalog())
  var shuffled = catalog_of([5, 0, 3, 1, 4, 2].map(i => releases[i]))
  add_corrections(edit shuffled, manual.corrections)
  for (start, topic) in addresses(in_order) {
    for to in in_order.in_order() {
      expect follow(in_order, start, topic, to).fields()
        == follow(shuffled, start, topic, to).fields()
    }
  }
}

test "a doubtful first step leaves the rest of the way as it was" (manual: Manual) {
  var releases = manual.releases()
  (name, neighbor) = each(("0rc1", "0"), ("6", "5"))
  releases.push((name, [page("p", prose("c")), page("q", prose("d"))]))
  var catalog = catalog_of(releases)
  for (key, said) in manual.catalog().corrections.all().to_list() {
    catalog.corrections.put(key, said)
  }

  for path, _ in catalog.release(neighbor).manifest.files {
    for to in catalog.in_order().filter(release => release.name != name) {
      (whole, rest) = (Place { release: name, path }, Place { release: neighbor, path })
      expect follow(catalog, whole, none, to).move.path == follow(catalog, rest, none, to).move.path
    }
  }
}

// Every request for a whole page.
fn page_requests(catalog: Catalog) -> List<(Int, Text, Int)> {
  all = numbers(catalog)
  all.flat_map(at => files_in(catalog, at).keys().flat_map(path => all.map(to => (at, path, to))))
}

fn expect_as_model(catalog: Catalog) {
  var finder = Finder(catalog)
  for (at, path, to) in page_requests(catalog) {
    (start, target) = (Place { release: "{at}", path }, catalog.release("{to}"))
    move = follow(catalog, start, none, target).move
    expect finder.follow(start, target).move == move

    found = without_doubt_if_gone(move)
    expect (at, path, to, found) == (at, path, to, model_answer(catalog, at, path, to))
  }
}

test "every page goes where the model says, as pages split and merge" (history: History) {
  expect_as_model(history.catalog([0, 1, 2, 3]))
}

// Compares every request with the model.
fn Manual.check_copies(self) {
  catalog = @catalog()
  expect_as_model(catalog)
  written = written_out(catalog)
  for (start, topic) in addresses(catalog) {
    for to in catalog.in_order() {
      var copies = Copies {}
      expected = written.correction(start, topic else whole_page, to.name)
      expect copies.correction(catalog, start, topic else whole_page, to.name) == expected
      said = expected else continue
      found = follow(catalog, start, topic, to)
      expect found.move.path == said.path and found.is_corrected and not found.move.is_doubtful()
    }
  }

  // Where maintainers send a page and its copy different ways, the copy can have further copies.
  // The rows that were written out then add those, so they're no measure of the other requests.
  if written_out(written).corrections.size() > written.corrections.size() { return }

  // Nor are they where it matters that a copy isn't plain, or that a patched page took one over.
  for (at, path, to) in page_requests(catalog) {
    if model_answer(catalog, at, path, to) != model_answer(written, at, path, to)
        or stays(catalog, at, path, to, false) != stays(written, at, path, to, false) {
      return
    }
  }

  added = written.corrections.all().keys().filter(key => not catalog.corrections.has(key))
  for (start, topic) in addresses(catalog) {
    for to in catalog.in_order() {
      // The model has no topics. For those, it may matter if the way meets a copy from the other
      // side, and there's another correction.
      meets_copy = added.any(((from, _, _, back_to)) => {
        way = if start.release < to.name {
          [start.release, back_to, from, to.name]
        } else {
          [to.name, from, back_to, start.release]
        }

        way.is_sorted()
      })

      if topic is not none and meets_copy and catalog.corrections.size() > 1 { continue }
      expect follow(catalog, start, topic, to).fields()
        == follow(written, start, topic, to).fields()
    }
  }
}

test "a correction holds for each copy as if it had been made there too" (manual: Manual) {
  manual.check_copies()
}

test "copies are the same for every request, even where corrections depend on each other" {
  manual = each(
    Manual {
      changes: [:nothing, :rewrite, :nothing, :nothing, :rewrite],
      corrections: [
        (5, 0, 2, none, none),
        (3, 0, 1, none, 0),
        (0, 0, 5, none, none),
        (1, 0, 3, none, none),
      ],
    },
    Manual {
      changes: [:nothing, :nothing, :swap, :drop, :swap],
      corrections: [(4, 0, 0, none, 1), (5, 1, 3, none, none), (0, 1, 5, none, 1)],
    },
    Manual {
      changes: [:drop, :drop, :swap, :swap, :nothing],
      corrections: [(3, 0, 4, none, 0), (0, 1, 4, none, 0), (3, 1, 1, none, 0), (4, 0, 1, none, 0)],
    },
  )
  manual.check_copies()
}

test "a patch release never hands a corrected page back to an inferred link" (manual: Manual) {
  (releases, before) = (manual.releases(), manual.catalog())
  (made, written) = (before.corrections, written_out(before).corrections)
  for (name, pages) in releases {
    // A correction that leads back to this release leaves the sure links to its patch alone. If it
    // overruled one, copies that needed it are no longer sure.
    may_end_copies = made.all().keys().any(((from, _, topic, to)) => {
      to == name and topic == whole_page and is_earlier(name, from)
    })

    corrected = if may_end_copies { made } else { written }
    patch = ("{name}.1", pages.map(it => Page { ..it, text: it.text + "patched" }))
    var after = catalog_of(releases + [patch])
    for (key, said) in before.corrections.all().to_list() { after.corrections.put(key, said) }

    for (start, topic) in addresses(before).filter(((place, _)) => place.release == name) {
      for to in before.in_order().filter(release => is_earlier(name, release.name)) {
        if not corrected.has((name, start.path, topic else whole_page, to.name)) { continue }
        today = follow(before, start, topic, to)
        for release in [name, patch.0] {
          found = follow(after, Place { ..start, release }, topic, to)
          expect found.move == today.move and found.is_corrected
        }
      }
    }
  }
}

test "a patch doesn't reopen a doubt that a correction to its release has settled" {
  (old_page, rewritten) = (page("p", a), page("p", prose("c")))
  var releases: List<(Text, List<Page>)> = [
    ("0", [old_page]),
    ("1", [page("p", b)]),
    ("2", [rewritten]),
  ]
  is_patched = each(false, true)
  if is_patched { releases.push(("1.1", [page("p", b)])) }
  var catalog = catalog_of(releases)
  correct(edit catalog, "2/p", "0", "p")
  correct(edit catalog, "2/p", "1", "p")
  correct(edit catalog, "0/p", "2", none)
  if is_patched { expect find(catalog, "2/p", "1.1") == "p" }

  // 1/p is a copy of 2/p, but not a plain one, so it doesn't make itself a copy of 0/p too.
  expect find(catalog, "1/p", "0") == "p" and find(catalog, "1/p", "2") == "p"
}

// A page that may define the topic t. Pages with the same wording are linked.
type Wording = first | second | third
data Leaf { wording: Wording, has_topic: Bool }

fn leaves(drawn: [Leaf?]) -> List<Page> {
  var pages = List<Page>()
  for i, it in drawn {
    leaf = it else continue
    pages.push(page("p{i}", prose(leaf.wording.name), if leaf.has_topic { ["t"] } else { [] }))
  }

  pages + [page("index", "")]
}

fn answer(catalog: Catalog, address: Str, target: Str) -> Move {
  (start, topic) = parse_address(address)
  follow(catalog, start, topic, catalog.release(target)).move
}

// Each side has a patch, so that both of the correction's pages have a copy.
test "a topic's correction settles just the doubts about that topic between its pages" (
  sides: [[Leaf?; 3]; 2],
  is_forward: Bool,
) {
  (near, far) = (leaves(sides[0]), leaves(sides[1]))
  (from, from_copy, to_copy, to) = if is_forward {
    ("1", "2", "3", "4")
  } else {
    ("4", "3", "2", "1")
  }

  plain = catalog_of([(from, near), (from_copy, near), (to_copy, far), (to, far)])
  is_defined = near.any(it => it.topics.has("t"))
  for source in near {
    for target in far {
      var catalog = copy plain
      correct(edit catalog, "{from}/{source.path}#t", to, target.path)
      for here in [from, from_copy] {
        onward = answer(plain, "{here}/{source.path}#t", to_copy)
        expect find(catalog, "{here}/{source.path}#t", to_copy)
          == if is_sure(onward) { onward.path } else { some(target.path) }

        for there in [to, to_copy] {
          address = "{there}/{target.path}"
          back = answer(plain, "{address}#t", here)
          if is_sure(back) or (is_defined and not source.topics.has("t")) {
            expect find(catalog, "{address}#t", here) == find(plain, "{address}#t", here)
          } else {
            expect find(catalog, "{address}#t", here) == source.path
          }

          for other in [address, "{address}#u"] {
            expect answer(catalog, other, here) == answer(plain, other, here)
          }
        }
      }
    }
  }
}

fn is_sure(move: Move) -> Bool { move.path is not none and not move.is_doubtful() }

test "a doubtful link doesn't lead a topic back to a page whose topic was led elsewhere" {
  is_defined = each(false, true)
  topics: List<Topic> = if is_defined { ["t"] } else { [] }
  var catalog = catalog_of([
    ("1", [page("o", prose("o"), topics), page("p", a, topics)]),
    ("2", [page("p", b), page("q", prose("c"))]),
  ])
  correct(edit catalog, "1/p#t", "2", each(some("q"), none))
  expect find(catalog, "2/p#t", "1") == if is_defined { "p?" } else { "gone from 1 after 2/p" }
  expect find(catalog, "2/p", "1") == "p?"
}

test "the way back by a topic's correction goes on to the file that defines the topic" {
  var catalog = catalog_of([
    ("1", [page("o", prose("o"), ["t"]), page("p", a)]),
    ("2", [page("p", a)]),
    ("3", [page("q", b)]),
  ])
  correct(edit catalog, "2/p#t", "3", "q")
  expect find(catalog, "3/q#t", "2") == "p" and find(catalog, "3/q#t", "1") == "o"

  correct(edit catalog, "3/q", "2", none)  // This one is from 3 to 2, so it comes first.
  expect find(catalog, "3/q#t", "2") == "gone from 2 after 3/q"
}

test "the way back from topics that were corrected to one page is doubtful" {
  parts = ["o", "p", "q"].map(path => page(path, prose(path), ["t"]))
  var catalog = catalog_of([("1", parts), ("2", [page("r", a, ["t"])])])
  for path in ["p", "q"] { correct(edit catalog, "1/{path}#t", "2", "r") }
  expect find(catalog, "2/r#t", "1") == "p?"
}

fn expect_sweeps_agree(catalog: Catalog) {
  for (start, topic) in addresses(catalog) {
    expect follow_everywhere(catalog, start, topic).map(((to, found)) => (to.name, found.fields()))
      == catalog.in_order().map(to => (to.name, follow(catalog, start, topic, to).fields()))
  }

  topics = List.filled_by(6, i => Topic("t{i}"))
  for (at, path, to) in page_requests(catalog) {
    (start, target) = (Place { release: "{at}", path }, catalog.release("{to}"))
    found = follow_topics(catalog, start, topics, target)
    for topic in topics {
      expect found[topic].fields() == follow(catalog, start, topic, target).fields()
    }
  }
}

test "one pass finds what separate requests do, as pages split and merge" (history: History) {
  expect_sweeps_agree(history.catalog([0, 1, 2, 3]))
}

test "one pass finds what separate requests do, where corrections have copies" (manual: Manual) {
  expect_sweeps_agree(manual.catalog())
}

test "topics that a maintainer leads to one page part ways if it only defines some" {
  var catalog = catalog_of([
    ("1", [page("p", a, ["t0", "t1"])]),
    ("2", [page("q", b, ["t0"])]),
    ("3", [page("q", b), page("r", prose("c"), ["t0", "t1"])]),
  ])
  for topic in ["t0", "t1"] { correct(edit catalog, "1/p#{topic}", "2", "q") }
  found = follow_topics(catalog, parse_address("1/p").0, ["t0", "t1"], catalog.release("3"))
  expect found["t0"].move.path == "r" and found["t1"].move.path == "q"
}
