// The routes that anyone may read.
import json { Json }
import server/http { Anyone, Request, Response }
import server/verbs { Verbs }
import ./catalog { Place }
import ./file_responses
import ./manifest { Entry, Manifest }
import ./state { database }
import ./visits

pub fn add_routes(edit router: http.Router<Text>) {
  router.read("GET /releases", list_releases)
  router.read("GET /releases/:name", show_release)

  // A sandboxed page has no origin, so even its own fonts and script modules need CORS.
  router.any_origin(group => group.read("GET /docs/:name/*", send_file))
}

data ReleaseSummary { name: Text, file_count: Int, published_at: Moment }
data ReleaseList is Json { releases: List<ReleaseSummary>, latest: Text? }

fn list_releases(_: Anyone, request: Request) -> ReleaseList {
  database.read(request, state => {
    releases = state.catalog.in_order().map(release => ReleaseSummary {
      name: release.name,
      file_count: release.manifest.files.size,
      published_at: release.published_at,
    })

    ReleaseList { releases, latest: state.catalog.latest()?.name }
  })
}

data ReleaseFiles is Json { files: List<Entry> }

fn show_release(_: Anyone, request: Request, name: Str) -> Response {
  database.read(request, state => {
    http.json_of(200, ReleaseFiles { files: state.catalog.release(name).manifest.entries() })
  })
}

// An address that names a release is never redirected, whatever links and corrections say.
fn send_file(_: Anyone, request: Request, name: Str, address: http.Rest) -> Response {
  path = manifest.path_of(address.text)
  (sha256, bytes) = database.read(request, state => {
    file = state.catalog.release(name).file(path)
    (file.sha256, state.contents.bytes(file.sha256))
  })

  visits.count(Place { release: name, path })
  var response = file_responses.for_file(path, sha256, bytes)
  response.apply_conditions(request)
  response
}
