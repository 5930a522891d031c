// These tests break each rule in `State.rules` on purpose. The routes never do, so nothing else
// would notice if a rule were weakened or removed.
import ./catalog { Release }
import ./contents { Upload }
import ./samples { page }

fn sample_manifest(path: Str = "a") -> Frozen<Manifest> {
  Frozen.of(Manifest.of([page(path, "text").entry()]))
}

fn draft_by(uploader: Str) -> Draft {
  Draft { manifest: sample_manifest(), uploader, revision: "r" }
}

fn add_release(edit state: State, name: Str, manifest: Frozen<Manifest>) {
  state.catalog.releases.put(name, Release { name, manifest, published_at: Moment.epoch() })
}

fn correct(edit state: State, to: Str, path: Text?) {
  correction = Correction { path, made_by: "mia", made_at: Moment.epoch() }
  state.catalog.corrections.put(("1", "a", "", to), correction)
}

fn sample_state() -> State {
  var state = State {}
  _ = state.contents.add(Upload.of("text"))
  add_release(edit state, "1", sample_manifest())
  state.drafts.put("2", draft_by("val"))
  state.drafts.put("3", draft_by("val"))
  correct(edit state, "3", "a")
  state
}

// Returns whether the rules let this user make this edit to the sample state.
fn is_allowed(user_id: Str, role: Int, make_edit: fn(edit State)) -> Bool {
  before = sample_state()
  var after = copy before, tx = saved_state.fake_tx(user_id, Moment.epoch(), role)
  make_edit(edit after)
  saved_state.run_rules(before, after, edit tx)
  tx.broken_rule is none
}

test "only its uploader or a maintainer changes a draft" {
  expect is_allowed("val", roles.volunteer, state => state.drafts.remove("2"))
  expect is_allowed("mia", roles.maintainer, state => state.drafts.remove("2"))
  expect not is_allowed("vic", roles.volunteer, state => state.drafts.remove("2"))
  expect not is_allowed("rae", 0, state => state.drafts.put("4", draft_by("rae")))
}

test "only a volunteer uploads files, and nobody removes one" {
  expect is_allowed("val", roles.volunteer, state => { _ = state.contents.add(Upload.of("new")) })
  expect not is_allowed("rae", 0, state => { _ = state.contents.add(Upload.of("new")) })
  expect not is_allowed("olga", roles.owner, state => state.contents = Contents())
}

test "a published release never changes" {
  expect not is_allowed("olga", roles.owner, state => state.catalog.releases.remove("1"))
  expect not is_allowed(
    "olga",
    roles.owner,
    state => add_release(edit state, "1", sample_manifest("b")),
  )
}

test "only a maintainer publishes, and only a release that has all of its files" {
  (whole, partial) = (sample_manifest(), Frozen.of(Manifest.of([page("a", "unsent").entry()])))
  expect is_allowed("mia", roles.maintainer, state => add_release(edit state, "4", whole))
  expect not is_allowed("val", roles.volunteer, state => add_release(edit state, "4", whole))
  expect not is_allowed("mia", roles.maintainer, state => add_release(edit state, "4", partial))
}

test "only a maintainer makes or removes a correction" {
  expect is_allowed("mia", roles.maintainer, state => correct(edit state, "2", "a"))
  expect not is_allowed("val", roles.volunteer, state => correct(edit state, "2", "a"))
  expect not is_allowed(
    "val",
    roles.volunteer,
    state => state.catalog.corrections.remove(("1", "a", "", "3")),
  )
}

test "a correction names real files" {
  expect not is_allowed("mia", roles.maintainer, state => correct(edit state, "2", "b"))
  expect not is_allowed("mia", roles.maintainer, state => correct(edit state, "9", none))
  expect not is_allowed("mia", roles.maintainer, state => state.drafts.remove("3"))
}
