// Publishing a draft, which can't be undone.
import error
import json { Json }
import server/http { Request, Response }
import server/verbs { Verbs }
import ./catalog { Release }
import ./roles { Maintainer }
import ./state { database, Draft, State }

pub fn add_routes(edit router: http.Router<Text>) {
  router.with(http.Options { cpu: 10s, memory: 1 << 30 }, group => {
    group.write("POST /drafts/:name/publish", publish_draft)
  })
}

// The maintainer names the revision that they reviewed, since its uploader may have replaced it.
data Approval is Json { revision: Text }

fn publish_draft(by: Maintainer, request: Request, name: Str, approval: Approval) -> Response {
  database.write(request, by, (state, tx) => {
    draft = complete_draft(state, name)
    if draft.revision != approval.revision {
      fail error.conflict("the draft has been replaced", code: "wrong_revision")
    }

    state.drafts.remove(name)
    state.catalog.releases.insert(name, Release {
      name,
      manifest: draft.manifest,
      published_at: tx.now,
    })

    http.empty(204)
  })
}

fn complete_draft(state: State, name: Str) -> Draft {
  draft = error.found(state.drafts.get(name))
  state.catalog.check_unpublished(name)
  if not state.contents.has_all(draft.manifest) {
    fail error.conflict("some of the draft's files haven't been uploaded", code: "incomplete")
  }

  draft
}
