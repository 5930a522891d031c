// These tests break each rule in `State.rules` on purpose. The routes never do, so nothing else
// would notice if a rule were weakened or removed.
import ./catalog { Release }
import ./contents { Upload }
import ./fingerprint { Fingerprint }
import ./linking { Evidence, Link, Links }
import ./samples { page }

fn sample_manifest(path: Str = "a") -> Frozen<Manifest> {
  Frozen.of(Manifest.of([page(path, "text").entry()]))
}

fn draft_by(uploader: Str) -> Draft {
  Draft { manifest: sample_manifest(), uploader, revision: "r" }
}

fn add_release(edit state: State, name: Str, manifest: Frozen<Manifest>) {
  state.catalog.releases.put(name, Release { name, manifest, published_at: Moment.epoch() })
}

// Publishes a draft, with links to its neighbors, and without the route's checks.
fn publish(edit state: State, name: Str) {
  manifest = state.drafts.get(name)?.manifest else panic("there's such a draft")
  links = state.catalog.link_to_neighbors(name, manifest, _ => Fingerprint {}, _ => [])
  state.drafts.remove(name)
  state.catalog.add(Release { name, manifest, published_at: Moment.epoch() }, links)
}

fn correct(edit state: State, to: Str, path: Text?) {
  correction = Correction { path, made_by: "mia", made_at: Moment.epoch() }
  state.catalog.corrections.put(("1", "a", "", to), correction)
}

fn sample_state() -> State {
  var state = State {}
  _ = state.contents.add(Upload.of("text"))
  add_release(edit state, "1", sample_manifest())
  state.drafts.put("2", draft_by("val"))
  state.drafts.put("3", draft_by("val"))
  unsent = Frozen.of(Manifest.of([page("a", "unsent").entry()]))
  state.drafts.put("5", Draft { ..draft_by("val"), manifest: unsent })
  correct(edit state, "3", "a")
  state
}

// Returns whether the rules let this user make this edit to the sample state.
fn is_allowed<E>(user_id: Str, role: Int, make_edit: fn(edit State) fails E) -> Bool {
  broken_rule(user_id, role, make_edit) is none
}

// Whether a maintainer's edit is refused, by the rule that has these words in its name.
fn breaks<E>(words: Str, make_edit: fn(edit State) fails E) -> Bool {
  broken_rule("mia", roles.maintainer, make_edit) is some(name) and name.contains(words)
}

fn broken_rule<E>(user_id: Str, role: Int, make_edit: fn(edit State) fails E) -> Text? {
  before = sample_state()
  var after = copy before, tx = saved_state.fake_tx(user_id, Moment.epoch(), role)
  make_edit(edit after)
  saved_state.run_rules(before, after, edit tx)
  tx.broken_rule.map(it => Text(it.text()))
}

test "only its uploader or a maintainer changes a draft" {
  expect is_allowed("val", roles.volunteer, state => state.drafts.remove("2"))
  expect is_allowed("mia", roles.maintainer, state => state.drafts.remove("2"))
  expect not is_allowed("vic", roles.volunteer, state => state.drafts.remove("2"))
  expect not is_allowed("rae", 0, state => state.drafts.put("4", draft_by("rae")))
}

test "only a volunteer uploads files, and nobody removes one" {
  expect is_allowed("val", roles.volunteer, state => { _ = state.contents.add(Upload.of("new")) })
  expect not is_allowed("rae", 0, state => { _ = state.contents.add(Upload.of("new")) })
  expect not is_allowed("olga", roles.owner, state => state.contents = Contents())
}

test "a published release never changes" {
  removed = broken_rule("olga", roles.owner, state => state.catalog.releases.remove("1"))
  replaced =
    broken_rule("olga", roles.owner, state => add_release(edit state, "1", sample_manifest("b")))
  expect each(removed, replaced) == "a published release never changes"
}

test "only a maintainer publishes, and only a release that has all of its files" {
  expect is_allowed("mia", roles.maintainer, state => publish(edit state, "2"))
  expect broken_rule("val", roles.volunteer, state => publish(edit state, "2"))
    == "only a maintainer publishes"
  expect breaks("all of its files", state => publish(edit state, "5"))
}

test "a release is published as it was drafted, and its draft goes" {
  expect breaks("as it was drafted", state => add_release(edit state, "4", sample_manifest()))
  expect breaks("as it was drafted", state => add_release(edit state, "2", sample_manifest()))
  expect breaks("as it was drafted", state => {
    state.drafts.put("2", Draft { ..draft_by("val"), manifest: sample_manifest("b") })
    publish(edit state, "2")
  })
}

test "just neighbors are linked, both ways, and only to real files" {
  link = Link { path: "b", is_doubtful: false, evidence: Evidence {} }
  (pair, by_path) = each(
    (("1", "2"), none),
    (("2", "1"), none),
    (("1", "3"), some(Map<Text, Link>())),
    (("1", "2"), some(Map.of_pairs([(Text("a"), link)]))),
  )
  expect breaks("neighbors are linked", state => {
    for name in ["3", "2"] { publish(edit state, name) }
    match by_path {
      some(rows) => state.catalog.links.put(pair, Frozen.of(Links { by_path: rows }))
      none => state.catalog.links.remove(pair)
    }
  })
}

test "even a maintainer's upload ends a correction only if its file has gone" {
  key: Key = ("1", "a", "", "3")
  expect is_allowed("mia", roles.maintainer, state => {
    state.drafts.remove("3")
    state.catalog.corrections.remove(key)
  })

  expect breaks("an upload ends a correction", state => {
    publish(edit state, "3")
    if each(false, true) {
      state.catalog.corrections.remove(key)
    } else {
      correct(edit state, "3", none)
    }
  })
}

test "only a maintainer makes or removes a correction" {
  expect is_allowed("mia", roles.maintainer, state => correct(edit state, "2", "a"))
  expect not is_allowed("val", roles.volunteer, state => correct(edit state, "2", "a"))
  expect not is_allowed(
    "val",
    roles.volunteer,
    state => state.catalog.corrections.remove(("1", "a", "", "3")),
  )
}

test "a correction names real files" {
  expect breaks("names real files", state => correct(edit state, "2", "b"))
  expect breaks("names real files", state => correct(edit state, "9", none))
  expect breaks("names real files", state => state.drafts.remove("3"))
}

test "links that an earlier build stored may be renewed for nobody, and no others may change" {
  var published = sample_state()
  publish(edit published, "2")
  pair: (Text, Text) = ("1", "2")
  aged = Frozen.of(Links { by_path: Map() })
  current = published.catalog.links_between("1", "2")
  moved = Link { path: "a", is_doubtful: true, evidence: Evidence {} }
  for (was, is_allowed_to) in [(aged, true), (current, false)] {
    for new in [aged, current] {
      var before = copy published
      before.catalog.links.put(pair, was)
      var after = copy before, tx = saved_state.fake_tx("", Moment.epoch(), 0)
      by_path = Map.of_pairs([(Text("a"), moved)])
      after.catalog.links.put(pair, Frozen.of(Links { by_path, method: new.method }))
      saved_state.run_rules(before, after, edit tx)
      expect (tx.broken_rule is none) == (is_allowed_to and new == current)
    }
  }
}
