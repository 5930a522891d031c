// The stored data, and the rules that every change to it follows.
import server/saved_state { Tx }
import server/store
import ./contents { Contents }
import ./manifest { Manifest }
import ./roles

// An upload that readers can't see yet. It gets a new `revision` whenever its manifest is replaced.
pub data Draft { manifest: Frozen<Manifest>, uploader: Text, revision: Text }

pub type State {
  pub contents: Contents = Contents(),
  pub drafts: store.Table<Text, Draft> = store.Table(),  // by the release's name
}

pub State is store.Tables

pub const database = saved_state.Database<State>.new()

pub State is saved_state.Stored {
  keeps_members = true

  // This runs after every change, whichever route made it. If a rule is broken, nothing is saved.
  fn rules(before: State, after: State, edit tx: Tx) {
    // A new table won't compile until it's listed here. Give it a rule, or write `name: _`.
    State { contents, drafts } = after
    is_volunteer = tx.role >= roles.volunteer
    is_maintainer = tx.role >= roles.maintainer

    tx.guard_rule("stored bytes never change", contents.keeps_all_of(before.contents))

    by_volunteer = is_volunteer or contents.is_unchanged_since(before.contents)
    tx.guard_rule("only a volunteer uploads files", by_volunteer)

    own_drafts = drafts.all_changes(before.drafts, (_, old_draft, _) => {
      is_maintainer or (is_volunteer and (old_draft is none or old_draft?.uploader == tx.user_id))
    })

    tx.guard_rule("only its uploader or a maintainer changes a draft", own_drafts)
  }
}
