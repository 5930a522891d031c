// The routes by which a volunteer uploads a release.
import error
import json { Json }
import server/http { Request, Response }
import server/saved_state { Tx }
import server/verbs { Verbs }
import ./manifest { Entry, Manifest }
import ./roles { Volunteer }
import ./state { database, Draft, State }
import ./version

const max_manifest_bytes = 16 << 20
const max_drafts_per_volunteer = 100

pub fn add_routes(edit router: http.Router<Text>) {
  router.with(http.Options { max_body: max_manifest_bytes, cpu: 10s, memory: 1 << 30 }, group => {
    group.write("PUT /drafts/:name", put_draft)
  })
}

data NewDraft is Json { files: List<Entry> }
data DraftSaved is Json { name: Text, revision: Text }

fn put_draft(by: Volunteer, request: Request, name: Str, new: NewDraft) -> Response {
  _ = version.parse_or_fail(name)
  manifest = request.compute(() => Frozen.of(Manifest.of(new.files)))
  database.write(request, by.caller, (state, tx) => {
    is_new = not state.drafts.has(name)
    if is_new { check_quota(state, tx) } else { check_may_change(state, tx, name) }

    uploader = state.drafts.get(name)?.uploader else tx.user_id
    revision = tx.new_id()
    state.drafts.put(name, Draft { manifest, uploader, revision })
    http.json_of(if is_new { 201 } else { 200 }, DraftSaved { name, revision })
  })
}

fn check_quota(state: State, tx: Tx) {
  count = state.drafts.all().values().count(draft => draft.uploader == tx.user_id)
  if count >= max_drafts_per_volunteer {
    fail error.conflict("you have too many drafts", code: "too_many_drafts")
  }
}

fn check_may_change(state: State, tx: Tx, name: Str) {
  draft = error.found(state.drafts.get(name))
  if tx.role >= roles.maintainer { return }
  if draft.uploader != tx.user_id { fail error.forbidden("this is another volunteer's draft") }
}
