// Hand-made and generated catalogs for the tests of the search, and ways to ask about them.
import ./catalog { Catalog, Place }
import ./manifest { Topic }
import ./samples { catalog_of, correct, Page, page, pages_of, parse_address, prose, Sketch }
import ./trail { Counterpart, follow, Move }

pub const a = prose("a")
pub const b = prose("b")

// Where an address leads, with a ? if that's doubtful.
pub fn find(catalog: Catalog, address: Str, target: Str) -> Text {
  (start, topic) = parse_address(address)
  found = follow(catalog, start, topic, catalog.release(target))
  seen = "{found.last_seen.release}/{found.last_seen.path}"
  answer = found.move.path else "gone from {found.missing_from else "nowhere"} after {seen}"
  if found.move.is_doubtful() { "{answer}?" } else { answer }
}

// All but the way, which only proofs have.
pub fn fields(found: Counterpart) -> (Move, Bool, Place, Text?) {
  Counterpart { move, is_corrected, last_seen, missing_from, way: _ } = found
  (move, is_corrected, last_seen, missing_from)
}

// Releases 1 to 4, which all have the same two pages.
pub fn steady() -> Catalog {
  pages: List<Page> = [page("p", a, ["x"]), page("q", b, ["y"])]
  catalog_of([("1", pages), ("2", pages), ("3", pages), ("4", pages)])
}

// Numbers that pick a correction's release, page, other release, topic and counterpart.
pub type DrawnCorrection = (u8, u8, u8, u8?, u8?)

fn pick(choices: [Text], number: u8) -> Text { choices[Int(number) % choices.size] }

// The releases have to be named 0, 1, 2 and so on.
pub fn add_corrections(edit catalog: Catalog, drawn: [DrawnCorrection]) {
  count = catalog.releases.size()
  for (from_number, path_number, to_number, topic, target) in drawn {
    (from, to) = ("{Int(from_number) % count}", "{Int(to_number) % count}")
    if from == to { continue }
    address = "{from}/{pick(catalog.release(from).manifest.files.keys(), path_number)}"
    path = target.map(number => pick(catalog.release(to).manifest.files.keys(), number))
    correct(edit catalog, address + (topic.map(number => "#t{number % 6}") else ""), to, path)
  }
}

pub data History { releases: [List<Sketch>; 4], corrections: List<DrawnCorrection> }

pub fn History.catalog(self, order: [Int]) -> Catalog {
  var catalog = catalog_of(order.map(i => ("{i}", pages_of(@releases[i]) + [page("index", "")])))
  add_corrections(edit catalog, @corrections)
  catalog
}

// What a release does to the pages p and q. Most leave p where it is, so corrections have copies.
pub type Change = nothing | patch | rewrite | drop | swap
pub data Manual { changes: [Change; 5], corrections: List<DrawnCorrection> }

// The releases 0 to 5.
pub fn Manual.releases(self) -> List<(Text, List<Page>)> {
  var p = page("p", a, ["t0"]), q = page("q", b, ["t1"])
  var releases: List<(Text, List<Page>)> = [("0", [p, q])]
  for i, change in @changes {
    match change {
      :patch => p.text.add("patch{i} ")
      :rewrite => p = page("p", prose("new{i}x"))
      :swap => {
        swap(edit p.text, edit q.text)
        swap(edit p.topics, edit q.topics)
      }
      :nothing | :drop => {}
    }

    releases.push(("{i + 1}", if change is :drop { [q] } else { [p, q] }))
  }

  releases
}

pub fn Manual.catalog(self) -> Catalog {
  var catalog = catalog_of(@releases())
  add_corrections(edit catalog, @corrections)
  catalog
}

pub fn numbers(catalog: Catalog) -> List<Int> { List.filled_by(catalog.releases.size(), it => it) }

pub fn files_in(catalog: Catalog, at: Int) -> Map<Text, manifest.File> {
  catalog.published("{at}").manifest.files
}

// Every page of every release, by itself and with a topic.
pub fn addresses(catalog: Catalog) -> List<(Place, Topic?)> {
  var all = List<(Place, Topic?)>()
  for release in catalog.in_order() {
    for path, _ in release.manifest.files {
      for topic in ["", "#t0", "#t1"] { all.push(parse_address("{release.name}/{path}{topic}")) }
    }
  }

  all
}

// Every request for a whole page.
pub fn page_requests(catalog: Catalog) -> List<(Int, Text, Int)> {
  all = numbers(catalog)
  all.flat_map(at => files_in(catalog, at).keys().flat_map(path => all.map(to => (at, path, to))))
}
