// The stored data, and the rules that every change to it follows.
import server/saved_state { Tx }
import server/store
import ./catalog { Catalog }
import ./contents { Contents }
import ./corrections { Correction, Key }
import ./manifest { Manifest }
import ./roles

// An upload that readers can't see yet. It gets a new `revision` whenever its manifest is replaced.
pub data Draft { manifest: Frozen<Manifest>, uploader: Text, revision: Text }

// The index's keys are negative, so that the most visited come first and ties are in key order.
pub data VisitIndexes { popularity: store.Index<Int> }

pub VisitIndexes is store.Indexes<(Text, Text), Int> {
  fn add_keys(edit self, _address: (Text, Text), visits: Int) { @popularity.add(-visits) }
}

pub type State {
  pub catalog: Catalog = Catalog {},
  pub contents: Contents = Contents(),
  pub drafts: store.Table<Text, Draft> = store.Table(),  // by the release's name

  // By the release's name and the file's path.
  pub visits: store.Table<(Text, Text), Int, store.InMemory, VisitIndexes> = store.Table(),
}

pub State is store.Tables

// `rules` has it proved that every change keeps this true.
pub proof fn new_state_is_intact() { claim State {}.contents.is_intact() }

pub const database = saved_state.Database<State>.new()

// A name belongs to a published release or to a draft, and never to both.
pub fn State.manifest_of(self, name: Str) -> Frozen<Manifest>? {
  @catalog.releases.get(name)?.manifest else @drafts.get(name)?.manifest
}

pub fn State.has_files_of(self, key: Key, correction: Correction) -> Bool {
  (from, from_path, _, to) = key
  (source, target) = (@manifest_of(from) else return false, @manifest_of(to) else return false)
  source.has(from_path) and (if correction.path is some(path) { target.has(path) } else { true })
}

// The corrections that name a file which this draft no longer has.
pub fn State.dangling_corrections(self, name: Str) -> List<Key> {
  rows = @catalog.corrections.all_with_key(it => it.release, name).to_list()
  rows.filter(((key, correction)) => not @has_files_of(key, correction)).map(((key, _)) => key)
}

pub State is saved_state.Stored {
  keeps_members = true

  // This runs after every change, whichever route made it. If a rule is broken, nothing is saved.
  fn rules(before: State, after: State, edit tx: Tx) {
    // A new table won't compile until it's listed here. Give it a rule, or write `name: _`.
    State { catalog, contents, drafts, visits: _ } = after
    Catalog { releases, links, corrections } = catalog
    is_volunteer = tx.role >= roles.volunteer
    is_maintainer = tx.role >= roles.maintainer

    releases_are_fixed = releases.all_old_rows(before.catalog.releases, _ => false)
    kept_releases_are_fixed = tx.keeps_rule("a published release never changes", releases_are_fixed)
    proved require kept_releases_are_fixed

    is_whole = releases.all_new_values(
      before.catalog.releases,
      release => release.manifest,
      manifest => contents.has_all(manifest),
    )
    kept_whole = tx.keeps_rule("a published release has all of its files", is_whole)
    proved require kept_whole

    was_draft = releases.all_changes(before.catalog.releases, (name, _, new) => {
      new?.name == name
        and new?.manifest == before.drafts.get(name)?.manifest
        and not drafts.has(name)
    })

    kept_was_draft = tx.keeps_rule("a release is published as it was drafted", was_draft)
    proved require kept_was_draft

    // Only a new build makes links again, so a bad one would fail its readers until then.
    is_linked = releases.all_changes(
      before.catalog.releases,
      (name, _, _) => catalog.is_linked(name),
    )
      and links.all_changes(
        before.catalog.links,
        ((from, to), _, _) => catalog.has_right_links(from, to),
      )
    tx.guard_rule("just neighbors are linked, and only to real files", is_linked)

    by_maintainer = releases.all_changes(before.catalog.releases, (_, _, _) => is_maintainer)
      and links.all_changes(before.catalog.links, (_, was, new) => {
        is_maintainer or (was?.is_outdated() == true and new?.is_outdated() == false)
      })

    tx.guard_rule("only a maintainer publishes", by_maintainer)

    maintainer_corrects =
      corrections.all_changes(before.catalog.corrections, (_, _, _) => is_maintainer)
    tx.guard_rule("only a maintainer makes or removes a correction", maintainer_corrects)

    names_files = corrections.all_changes(before.catalog.corrections, (key, _, new) => {
      if new is some(correction) { after.has_files_of(key, correction) } else { true }
    })

    keeps_files =
      drafts.all_changes(before.drafts, (name, _, _) => after.dangling_corrections(name).is_empty())
    tx.guard_rule("a correction names real files", names_files and keeps_files)

    is_upload = not drafts.all_changes(before.drafts, (_, _, _) => false)
    keeps_corrections = not is_upload
      or corrections.all_changes(before.catalog.corrections, (key, was, new) => {
        new is none and was is some(correction) and not after.has_files_of(key, correction)
      })

    kept_corrections =
      tx.keeps_rule("an upload ends a correction only if its file has gone", keeps_corrections)
    proved require kept_corrections

    bytes_are_fixed = contents.keeps_all_of(before.contents)
    kept_bytes_are_fixed = tx.keeps_rule("stored bytes never change", bytes_are_fixed)
    proved require kept_bytes_are_fixed

    if not tx.skips_proof {
      proved require if before.contents.is_intact() { contents.is_intact() }
    }

    by_volunteer = is_volunteer or contents.is_unchanged_since(before.contents)
    tx.guard_rule("only a volunteer uploads files", by_volunteer)

    own_drafts = drafts.all_changes(before.drafts, (_, old_draft, _) => {
      is_maintainer or (is_volunteer and (old_draft is none or old_draft?.uploader == tx.user_id))
    })

    tx.guard_rule("only its uploader or a maintainer changes a draft", own_drafts)
  }
}
