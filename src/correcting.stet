// The routes by which a maintainer corrects links, between published releases or drafts.
import error
import json { Json }
import server/http { Request, Response }
import server/verbs { Verbs }
import ./corrections { Correction, Key, whole_page }
import ./manifest { FilePath, Topic }
import ./roles { Maintainer }
import ./state { database }
import ./catalog

pub fn add_routes(edit router: http.Router<Text>) {
  router.read("GET /corrections", list_corrections)
  router.write("PUT /corrections/:name/*", put_correction)
  router.write("DELETE /corrections/:name/*", withdraw_correction)
}

// A correction is addressed like the request for a counterpart that it answers.
data Question { to: Text, topic: Topic? = none }
Question is http.Query { null_is_none = false }

fn Question.key(self, name: Str, address: http.Rest) -> Key {
  (name, manifest.path_of(address.text), @topic else whole_page, @to)
}

// A null says that the page has no counterpart, so the field can't just be left out.
data NewCorrection is Json { path: FilePath?? }

fn put_correction(
  by: Maintainer,
  request: Request,
  name: Str,
  address: http.Rest,
  question: Question,
  new: NewCorrection,
) -> Response {
  path = error.check_field("path", new.path, "is needed")
  error.check(
    question.to != name,
    "a correction joins two different releases",
    code: "same_release",
  )
  key = question.key(name, address)
  database.write(request, by, (state, tx) => {
    correction = Correction { path, made_by: tx.user_id, made_at: tx.now }
    if not state.has_files_of(key, correction) { fail catalog.no_file() }
    state.catalog.corrections.put(key, correction)
    http.empty(204)
  })
}

fn withdraw_correction(
  by: Maintainer,
  request: Request,
  name: Str,
  address: http.Rest,
  question: Question,
) -> Response {
  key = question.key(name, address)
  database.write(request, by, (state, _) => {
    if not state.catalog.corrections.has(key) { fail error.not_found() }
    state.catalog.corrections.remove(key)
    http.empty(204)
  })
}

type PageSize = Int where 1 <= it <= 1_000
data Paging is http.Query { cursor: Text = "", limit: PageSize = 100 }

data Listed {
  release: Text,
  path: Text,
  topic: Text?,
  to: Text,
  to_path: Text?,
  made_by: Text?,
  made_at: Moment,
}

data Listing { corrections: List<Listed>, next: Text? }
Listed is Json { writes_null = true }
Listing is Json { writes_null = true }

fn list_corrections(_: Maintainer, request: Request, paging: Paging) -> Listing {
  members = database.members()
  database.read(request, state => {
    rows = state.catalog.corrections.all()
    page = rows.page(
      paging.cursor,
      paging.limit,
      ((release, path, topic, to), correction) => Listed {
        release,
        path,
        topic: if topic == whole_page { none } else { topic },
        to,
        to_path: correction.path,
        made_by: members.get(correction.made_by)?.name,
        made_at: correction.made_at,
      },
    )

    Listing { corrections: page.items, next: page.next }
  })
}
