// Publishing a draft, which can't be undone.
import error
import json { Json }
import server/http { Request, Response }
import server/verbs { Verbs }
import ./catalog { Catalog, NewLinks, Release }
import ./manifest { Manifest }
import ./roles { Maintainer }
import ./state { database, Draft, State }
import ./texts { batches_for, Texts }

// For a route that links a whole release, which takes seconds if it's large.
pub const linking_limits = http.Options { cpu: 60s, time_limit: 5m, memory: 2 << 30 }

pub fn add_routes(edit router: http.Router<Text>) {
  router.with(linking_limits, group => group.write("POST /drafts/:name/publish", publish_draft))
}

// What linking this draft will compare.
pub fn read_texts(request: Request, name: Str) -> Texts {
  batches = database.read(request, state => {
    if state.drafts.has(name) { batches_for(state, name) } else { [] }
  })

  Texts.gather(batches, batch => database.read(request, state => Texts.of(state.contents, batch)))
}

// The catalog as it would be if this draft were published. Nothing is saved.
pub fn preview(state: State, name: Str, texts: Texts) -> Catalog {
  draft = complete_draft(state, name)
  var catalog = copy state.catalog
  release = Release { name, manifest: draft.manifest, published_at: Moment.epoch() }
  catalog.add(release, link_release(state, name, draft.manifest, texts))
  catalog
}

// The maintainer names the revision that they reviewed, since its uploader may have replaced it.
data Approval is Json { revision: Text }

fn publish_draft(by: Maintainer, request: Request, name: Str, approval: Approval) -> Response {
  texts = read_texts(request, name)

  // A repeat under an idempotency key has to reach the write, though its draft is gone by then.
  links = database.read(request, state => {
    if not state.drafts.has(name) { return none }
    some(link_release(state, name, approved_draft(state, name, approval).manifest, texts))
  })

  database.write(request, by, (state, tx) => {
    draft = approved_draft(state, name, approval)
    state.drafts.remove(name)
    state.catalog.add(
      Release { name, manifest: draft.manifest, published_at: tx.now },
      error.found(links),
    )
    http.empty(204)
  })
}

fn approved_draft(state: State, name: Str, approval: Approval) -> Draft {
  draft = complete_draft(state, name)
  if draft.revision != approval.revision {
    fail error.conflict("the draft has been replaced", code: "wrong_revision")
  }

  draft
}

pub fn link_release(state: State, name: Str, manifest: Manifest, texts: Texts) -> NewLinks {
  state.catalog.link_to_neighbors(
    name,
    manifest,
    hash => state.contents.fingerprint(hash),
    hash => texts.passages(state.contents, hash),
  )
}

fn complete_draft(state: State, name: Str) -> Draft {
  draft = error.found(state.drafts.get(name))
  state.catalog.check_unpublished(name)
  if not state.contents.has_all(draft.manifest) {
    fail error.conflict("some of the draft's files haven't been uploaded", code: "incomplete")
  }

  draft
}
