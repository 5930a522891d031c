// The routes that anyone may read.
import codec
import json { Json }
import sha256
import server/http { Anyone, Request, Response }
import server/verbs { Verbs }
import ./catalog { Place }
import ./file_responses
import ./manifest { Entry, Manifest }
import ./state { database, State }
import ./visits

pub fn add_routes(edit router: http.Router<Text>) {
  router.read("GET /releases", list_releases)
  router.read("GET /releases/:name", show_release)

  // A sandboxed page has no origin, so even its own fonts and script modules need CORS.
  router.any_origin(group => group.read("GET /docs/:name/*", send_file))
}

data ReleaseSummary { name: Text, file_count: Int, published_at: Moment }
data ReleaseList is Json { releases: List<ReleaseSummary>, latest: Text? }

fn list_releases(_: Anyone, request: Request) -> ReleaseList {
  database.read(request, state => {
    releases = state.catalog.in_order().map(release => ReleaseSummary {
      name: release.name,
      file_count: release.manifest.files.size,
      published_at: release.published_at,
    })

    ReleaseList { releases, latest: state.catalog.latest()?.name }
  })
}

data ReleaseFiles is Json { files: List<Entry> }

fn show_release(_: Anyone, request: Request, name: Str) -> Response {
  database.read(request, state => {
    http.json_of(200, ReleaseFiles { files: state.catalog.release(name).manifest.entries() })
  })
}

// An address that names a release is never redirected, whatever links and corrections say.
fn send_file(_: Anyone, request: Request, name: Str, address: http.Rest) -> Response {
  // The library gets the whole file, which it sends unless it's asked for a range or it's cached.
  claim if succeeds { Response.apply_conditions called }
  claim before Response.apply_conditions(response, _) {
    any file_at(_, release, path) returned file {
      release == name and path == manifest.path_of(address.text) and response.bytes() == file.1
    }
  }

  path = manifest.path_of(address.text)
  (hash, bytes) = database.read(request, state => file_at(state, name, path))

  visits.count(Place { release: name, path })
  var response = file_responses.for_file(path, hash, bytes)
  response.apply_conditions(request)
  response
}

// A published file's hash and its bytes.
fn file_at(state: State, name: Str, path: Str) -> (Text, List<u8>) {
  spec listed = state.catalog.releases.row(name)?.manifest.files.get(path)
  claim succeeds == (listed is not none)
  claim if succeeds { result.0 == listed?.sha256 }
  claim if succeeds and state.contents.is_intact() {
    codec.hex(sha256.sha256(result.1)) == listed?.sha256
  }

  file = state.catalog.release(name).file(path)
  (file.sha256, state.contents.bytes(file.sha256))
}
