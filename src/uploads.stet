// The routes by which a volunteer uploads a release. They send its manifest first, and then only
// the files whose bytes the store doesn't have yet.
import error
import json { Json }
import server/http { Request, Response }
import server/saved_state { Tx }
import server/verbs { Verbs }
import ./contents { max_file_bytes, Upload }
import ./manifest { Entry, Manifest }
import ./roles { Volunteer }
import ./state { database, Draft, State }

const max_manifest_bytes = 16 << 20
const max_drafts_per_volunteer = 100

pub fn add_routes(edit router: http.Router<Text>) {
  router.with(http.Options { max_body: max_manifest_bytes, cpu: 10s, memory: 1 << 30 }, group => {
    group.write("PUT /drafts/:name", put_draft)
    group.with(http.Options { max_body: max_file_bytes, time_limit: 30m }, large => {
      large.write("PUT /drafts/:name/files/*", put_file)
    })
  })

  router.read("GET /drafts", list_drafts)
  router.read("GET /drafts/:name", show_draft)
  router.write("DELETE /drafts/:name", discard_draft)
}

data NewDraft is Json { files: List<Entry> }
data DraftStatus is Json { name: Text, revision: Text, file_count: Int, missing: List<Text> }
data DraftNames is Json { drafts: List<Text> }

fn status_of(state: State, name: Str) -> DraftStatus {
  draft = error.found(state.drafts.get(name))
  missing = state.contents.missing_paths(draft.manifest)
  DraftStatus { name, revision: draft.revision, file_count: draft.manifest.files.size, missing }
}

fn list_drafts(_: Volunteer, request: Request) -> DraftNames {
  database.read(request, state => DraftNames { drafts: state.drafts.all().keys() })
}

fn show_draft(_: Volunteer, request: Request, name: Str) -> DraftStatus {
  database.read(request, state => status_of(state, name))
}

fn put_draft(by: Volunteer, request: Request, name: Str, new: NewDraft) -> Response {
  manifest = request.compute(() => Frozen.of(Manifest.of(new.files)))
  database.write(request, by.caller, (state, tx) => {
    state.catalog.check_unpublished(name)
    is_new = not state.drafts.has(name)
    if is_new { check_quota(state, tx) } else { check_may_change(state, tx, name) }

    uploader = state.drafts.get(name)?.uploader else tx.user_id
    state.drafts.put(name, Draft { manifest, uploader, revision: tx.new_id() })
    drop_dangling_corrections(edit state, tx, name)
    http.json_of(if is_new { 201 } else { 200 }, status_of(state, name))
  })
}

// Any volunteer may supply a draft's file, since only the bytes that its manifest names will do.
fn put_file(
  by: Volunteer,
  request: Request,
  name: Str,
  path: http.Rest,
  body: http.Body,
) -> Response {
  upload = request.compute(() => Frozen.of(Upload.of(body.bytes)))
  database.write(request, by.caller, (state, _) => {
    draft = error.found(state.drafts.get(name))
    file = error.found(draft.manifest.files.get(path.text))
    if file.sha256 != upload.sha256 {
      fail error.new(422, "these bytes don't have the hash in the manifest", code: "wrong_hash")
    }

    is_new = state.contents.add(upload)
    http.empty(if is_new { 201 } else { 204 })
  })
}

fn discard_draft(by: Volunteer, request: Request, name: Str) -> Response {
  database.write(request, by.caller, (state, tx) => {
    check_may_change(state, tx, name)
    state.drafts.remove(name)
    drop_dangling_corrections(edit state, tx, name)
    http.empty(204)
  })
}

fn check_quota(state: State, tx: Tx) {
  count = state.drafts.all().values().count(draft => draft.uploader == tx.user_id)
  if count >= max_drafts_per_volunteer {
    fail error.conflict("you have too many drafts", code: "too_many_drafts")
  }
}

fn check_may_change(state: State, tx: Tx, name: Str) {
  draft = error.found(state.drafts.get(name))
  if tx.role >= roles.maintainer { return }
  if draft.uploader != tx.user_id { fail error.forbidden("this is another volunteer's draft") }
}

// A volunteer mustn't undo a maintainer's work by changing a draft.
fn drop_dangling_corrections(edit state: State, tx: Tx, name: Str) {
  for key in state.dangling_corrections(name) {
    if tx.role < roles.maintainer {
      fail error.conflict("a correction needs a file of this draft", code: "has_corrections")
    }

    state.catalog.corrections.remove(key)
  }
}
