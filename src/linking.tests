import ./manifest { Topic }
import ./samples { catalog_of, Few, index_of, Page, page, pages_of, passages_in, prose, Sketch }

fn infer(before: [Page], after: [Page]) -> Links {
  pages = before + after
  infer_links(index_of(before), index_of(after), hash => passages_in(pages, hash))
}

// The stored links as "from>to", with a ? after a doubtful one.
fn links(before: [Page], after: [Page]) -> Text {
  infer(before, after).by_path
    .map((path, link) => "{path}>{link.path}{if link.is_doubtful { "?" } else { "" }}")
    .join(" ")
}

const a = prose("a")
const b = prose("b")
const c = prose("c")

test "a page that stays at its path needs no link, unless it was wholly rewritten" {
  expect links([page("p", a)], [page("p", each(a, a + b))]) == ""
  expect links([page("p", a, ["t"])], [page("p", b, ["t"])]) == ""
  expect links([page("p.png", "\u{0}1")], [page("p.png", "\u{0}2")]) == ""
  expect links([page("p", a)], [page("p", b)]) == "p>p?"
}

test "a rename is found by bytes, by topics or by text, and doubtfully by name alone" {
  expect links([page("p", "\u{0}")], [page("q", "\u{0}"), page("r", c)]) == "p>q"
  expect links([page("p", a, ["t"])], [page("q", b, ["t"]), page("r", c)]) == "p>q"
  expect links([page("p", a)], [page("q", "{a} and more"), page("r", c)]) == "p>q"
  expect links([page("x/p", a)], [page("y/p", b)]) == "x/p>y/p?"
  expect links([page("p", a, ["t"])], [page("q", b, ["u"])]) == ""
}

test "a link is sure from half of the page's topics on" {
  before = [page("p", a, List.filled_by(100, i => "t{i}"))]
  path = each("p", "q")
  after = List.filled_by(2, more => [page(path, b, List.filled_by(49 + more, i => "t{i}"))])
  expect links(before, after[0]) == "p>{path}?"
  expect links(before, after[1]) == if path == "p" { "" } else { "p>q" }
}

test "a page is linked by its text from a quarter of it on" {
  before = [page("p", prose("a", 102))]  // That's 100 passages.
  after = List.filled_by(2, more => [page("q", prose("a", 26 + more) + b)])
  expect links(before, after[0]) == "" and links(before, after[1]) == "p>q?"
}

test "a rewritten page leaves its path only if half of it is in another file" {
  before = [page("p", a, ["t", "u", "v", "w"])]
  expect links(before, [page("p", b), page("q", c, ["t"])]) == "p>p?"
  expect links(before, [page("p", b), page("q", c, ["t", "u"])]) == "p>q?"
}

test "a page that splits goes to its largest part, and each part comes from it" {
  whole = [page("p", a + b + c, ["a", "b", "c"])]
  uneven = [page("q", a, ["a"]), page("r", b + c + "more", ["b", "c"])]
  expect links(whole, uneven).starts_with("p>r")
  expect links(uneven, whole) == "q>p r>p"
  expect links([page("p", a + b)], [page("q", a), page("r", b)]) is "p>q?" | "p>r?"
}

test "a page that splits into many small parts isn't taken to be removed" {
  parts = List.filled_by(10, i => page("q{i}", prose("part{i}x", 300)))
  expect links([page("p", parts.map(part => part.text).join(""))], parts).starts_with("p>q")
}

test "a page that's merged into a much longer one is found there" {
  long = prose("long", 600)
  expect links([page("p", prose("a", 100)), page("q", long)], [page("q", long + prose("a", 100))])
    == "p>q"
}

test "a page is followed when its path is reused" {
  expect links([page("p", a), page("q", b)], [page("p", b), page("q", a)]) == "p>q? q>p?"
  expect links([page("p", a, ["t"])], [page("p", "moved"), page("q", b, ["t"])]) == "p>q?"
}

test "a file that changes keeps its path, though its old twin is still there" {
  (first, second) = each(("\u{0}old", "\u{0}new"), ("", "body \{}"))
  twin = page("twin", first)
  expect links([page("p", first), twin], [page("p", second), twin]) == ""
  expect links([page("p", first), twin], [twin]) == "p>twin"
}

test "a removed page isn't linked by a sidebar, or to a sibling that was always like it" {
  sidebar = prose("sidebar", 200)
  before = ["p", "q", "r", "s"].map(name => page(name, sidebar + prose(name)))
  expect links(before, ["q", "r", "s", "new"].map(name => page(name, sidebar + prose(name)))) == ""

  sibling = page("cos", a + "cosine", ["cos", "usage"])
  expect links([page("sin", a + "sine", ["sin", "usage"]), sibling], [sibling]) == ""
}

test "a move is doubtful if a rival has more than half as much of the page" {
  (topics, before) =
    (List.filled_by(9, i => Topic("t{i}")), [page("p", a, List.filled_by(9, i => "t{i}"))])
  expect links(before, [page("q", b, topics[..5]), page("r", c, topics[5..])]) == "p>q?"
  expect links(before, [page("q", b, topics[..7]), page("r", c, topics[7..])]) == "p>q"
}

test "a tie is doubtful, and goes to the first path in any order" {
  (q, r) = (page("q", a), page("r", a))
  expect links([page("p", a)], each([q, r], [r, q])) == "p>q?"
}

test "any link joins two real pages, with percentages in range" (
  xs: List<Sketch>,
  ys: List<Sketch>,
) {
  (from, to) = (index_of(pages_of(xs)), index_of(pages_of(ys)))
  for path, link in infer(pages_of(xs), pages_of(ys)).by_path {
    expect from.id_at(path) is not none and to.id_at(link.path) is not none
    expect 0 <= link.evidence.topics_percent <= 100 and 0 <= link.evidence.text_percent <= 100
  }

  expect infer(pages_of(xs), pages_of(xs)).by_path.is_empty()
}

test "a page that hasn't changed takes no reader from a path that's still there" (
  xs: List<Sketch>,
  edits: List<Sketch>,
) {
  (before, after) = (pages_of(xs), pages_of(xs + edits))
  unchanged = after.filter(it => before.has(it)).map(it => it.path)
  for path, link in infer(before, after).by_path {
    expect link.path == path or not unchanged.has(link.path)
  }
}

// Where a page of the first release leads in the second.
fn lead(path: Str, before: List<Page>, after: List<Page>) -> Text? {
  catalog = catalog_of([("1", before), ("2", after)])
  catalog.inferred_link("1", path, catalog.release("2"))?.path
}

table Length | words: Size {
  empty      | 0
  short      | 200
  long       | 6_000
}

table Crowd | pages: Size {
  nobody    | 0
  few       | 3
  dozens    | 22
}

type OwnWords = Int where 50 <= it <= 400
type Pieces = Int where 1 <= it <= 5

// The page p has text of its own, in pieces, among a section that a crowd of other pages has too.
data Class { subject: u16, own: OwnWords, pieces: Pieces, section: Length, crowd: Crowd }

fn Class.own_pieces(self) -> List<Text> {
  List.filled_by(@pieces, i => prose("own{@subject}x{i}x", @own.ceil_div(@pieces)))
}

fn Class.text_with(self, pieces: [Text]) -> Text {
  size = if @crowd is :nobody { 0 } else { @section.words / @pieces }
  List.filled_by(@pieces, i => pieces[i] + prose("section{i}x", size)).join("")
}

fn Class.others(self, prefix: Str, ending: Str) -> List<Page> {
  siblings = List.filled_by(@crowd.pages, i => {
    text = @text_with(List.filled_by(@pieces, at => prose("sibling{i}x{at}x", 20)))
    page("{prefix}{i}", text + ending)
  })

  siblings + List.filled_by(30, i => page("plain{i}", prose("plain{i}x")))
}

test "a page is found wherever its own text stands, and nowhere once that's gone" (
  class: Class,
  host: Length,
  is_host_new: Bool,
  keeps_section: Bool,
  renames_others: Bool,
) {
  set_time_limit(120s)
  (p, guide) = (page("p", class.text_with(class.own_pieces())), prose("guide", host.words))
  before = class.others("c", "") + [p] + if is_host_new { [] } else { [page("host", guide)] }
  others = if renames_others { class.others("d", "\n") } else { class.others("c", "") }
  kept = if keeps_section { p.text } else { class.own_pieces().join("") }
  expect lead("p", before, others + [page("host", "{guide}{kept}\n")]) == "host"
  expect lead("p", before, class.others("c", "") + [page("host", guide)]) is none
}

// What happens to a page between two releases.
type Fate = stays | moves | removed | edited | edited_and_renamed

// The choices are few, so that pages often share a name, a topic, a template or all of their text.
data Plan { name: Few, template: Few, own: Few?, topic: Few?, fate: Fate }

fn Plan.page_in(self, folder: Str) -> Page {
  text = prose("template{@template % 3}x", 70) + (@own.map(it => prose("own{it}x", 30)) else "")
  page("{folder}/p{@name}", text, if @topic is some(it) { ["t{it}"] } else { [] })
}

test "moving pages to new folders, unchanged, gives no removed page a counterpart" (
  plans: [Plan; 7],
  added: Plan?,
) {
  var before = List<Page>(), staying = List<Page>(), moving = List<Page>(), gone = List<Text>()
  for i, plan in plans {
    (it, fate) = (plan.page_in("d{i}"), plan.fate)
    before.push(it)
    later = match fate {
      :stays | :moves => it
      :edited => Page { ..it, text: "{it.text} edit" }
      :edited_and_renamed => Page { ..it, path: "renamed{i}", text: "{it.text} edit" }
      :removed => {
        gone.push(it.path)
        continue
      }
    }

    staying.push(later)
    moving.push(if fate is :moves { Page { ..it, path: "new/{it.path}" } } else { later })
  }

  new = [added].filter_map(it => it?.page_in("added"))
  (still, moved) = (infer(before, staying + new), infer(before, moving + new))
  for path in gone {
    expect still.by_path.has(path) or not moved.by_path.has(path)
  }
}

type Change = unchanged | newline | added_words | cut_short
type Destination = folder | new_name | behind_a_stub | next_ones_path

fn Change.applied_to(self, text: Str) -> Text {
  match self {
    :unchanged => text
    :newline => "{text}\n"
    :added_words => "in the new version {text} see also the index"
    :cut_short => text.cut(' ').1 else panic("it has several words")
  }
}

type Siblings = Int where 1 <= it <= 6
type FewWords = Int where 25 <= it <= 80

// The page p and its siblings are written from one template. They move, and p goes.
test "pages that move with small changes take only the readers of a page that's merged into one" (
  subject: u16,
  template: Length,
  own: FewWords,
  siblings: Siblings,
  change: Change,
  destination: Destination,
  has_topics: Bool,
) {
  set_time_limit(120s)
  pages = List.filled_by(siblings + 1, i => {
    text = prose("template{subject}x", template.words) + prose("own{i}x", own)
    page("s{i}", text, if has_topics { ["usage", "topic{i}"] } else { [] })
  })

  var others = List.filled_by(12, i => page("plain{i}", prose("plain{i}x"), ["plain{i}"]))
  (before, p) = (pages + others, pages[0])
  var moved = List<Page>()
  for i in 1..=siblings {
    path = match destination {
      :folder => "new/s{i}"
      :new_name | :behind_a_stub => "r{i}"
      :next_ones_path => "s{i + 1}"
    }

    moved.push(Page { ..pages[i], path, text: change.applied_to(pages[i].text) })
    if destination is :behind_a_stub { others.push(page("s{i}", "This page has moved.")) }
  }

  links = infer(before, moved + others).by_path
  expect not links.has(p.path)
  for i, it in moved { expect links.get("s{i + 1}")?.path == it.path }

  moved[0].text += " {prose("own0x", own)}"
  expect lead(p.path, before, moved + others) == moved[0].path
}

test "a page is followed when it makes way for a new one from its template" {
  template = prose("t", 200)
  (whole, others) = (template + a + each("", "\n"), ["x", "y", "z"].map(it => page(it, prose(it))))
  steady = others + [page("ch1", template + c)]
  before = steady + [page("ch2", template + a)]
  expect links(before, steady + [page("ch2", template + b), page("ch3", whole)]) == "ch2>ch3?"

  // It stays if only a part of it goes, or if the other file is just a copy.
  expect links(before, steady + [page("ch2", template), page("overview", a + b)]) == ""
  expect links(before, steady + [page("ch2", template + a + b), page("old/ch2", whole)]) == ""
}

test "a file that changes keeps its path, though its old twin has moved" {
  before = [page("p", "\u{0}old"), page("twin", "\u{0}old")]
  expect links(before, [page("p", "\u{0}new"), page("moved", "\u{0}old")]) == "twin>moved"
}

test "a few words of its own find a page that's renamed, but not one that's only quoted" {
  base = prose("base", 5_000)
  classes = List.filled_by(25, i => page("c{i}", prose("own{i}x", 5) + base))
  renamed = page("d0", "{classes[0].text}\n")
  expect links(classes, classes[1..] + [renamed]) == "c0>d0?"
  expect links(classes, classes[1..] + [page("news", a + prose("own0x", 5) + "base0 base1")]) == ""
}

test "a removed page isn't sure of its path when a sibling moves onto it" {
  template = prose("t", 200)
  expect links([page("p", template + a), page("q", template + b)], [page("p", template + b)])
    == "p>p? q>p"
}
