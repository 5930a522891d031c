// The routes that anyone may read.
import codec
import json { Json }
import sha256
import server/http { Anyone, Request, Response }
import server/verbs { Verbs }
import ./catalog { Place }
import ./contents { Upload }
import ./file_responses { Excerpt }
import ./manifest { Entry, Manifest }
import ./state { database, State }
import ./visits

pub fn add_routes(edit router: http.Router<Text>) {
  router.read("GET /releases", list_releases)
  router.read("GET /releases/:name", show_release)

  // A sandboxed page has no origin, so even its own fonts and script modules need CORS.
  router.any_origin(group => group.read("GET /docs/:name/*", send_file))
}

data ReleaseSummary { name: Text, file_count: Int, published_at: Moment }
data ReleaseList is Json { releases: List<ReleaseSummary>, latest: Text? }

fn list_releases(_: Anyone, request: Request) -> ReleaseList {
  database.read(request, state => {
    releases = state.catalog.in_order().map(release => ReleaseSummary {
      name: release.name,
      file_count: release.manifest.files.size,
      published_at: release.published_at,
    })

    ReleaseList { releases, latest: state.catalog.latest()?.name }
  })
}

data ReleaseFiles is Json { files: List<Entry> }

fn show_release(_: Anyone, request: Request, name: Str) -> Response {
  database.read(request, state => {
    http.json_of(200, ReleaseFiles { files: state.catalog.release(name).manifest.entries() })
  })
}

// An address that names a release is never redirected, whatever links and corrections say.
fn send_file(_: Anyone, request: Request, name: Str, address: http.Rest) -> Response {
  claim if succeeds {
    any excerpt_of(_, release, path, _) returned excerpt {
      release == name
        and path == manifest.path_of(address.text)
        and if excerpt.wanted is :full | :partial(_, _) { result.bytes() == excerpt.bytes }
    }
  }

  path = manifest.path_of(address.text)
  excerpt = database.read(request, state => excerpt_of(state, name, path, request))
  visits.count(Place { release: name, path })
  file_responses.for_file(path, excerpt)
}

// What a request wants of a published file.
fn excerpt_of(state: State, name: Str, path: Str, request: Request) -> Excerpt {
  spec listed = state.catalog.releases.row(name)?.manifest.files.get(path)
  claim succeeds == (listed is not none)
  claim if succeeds { result.sha256 == listed?.sha256 }
  claim if succeeds and state.contents.is_intact() {
    any file: Upload {
      codec.hex(sha256.sha256(file.bytes)) == listed?.sha256
        and result.file_size == file.bytes.size
        and match result.wanted {
          :full => result.bytes == file.bytes
          :partial(first, upto) => file.bytes.slice(first, upto) == result.bytes
          else => true
        }
    }
  }

  hash = state.catalog.release(name).file(path).sha256
  file_size = state.contents.size(hash)
  wanted = file_responses.wanted_of(request, path, hash, file_size)
  bytes = match wanted {
    :full => state.contents.bytes(hash, 0, file_size)
    :partial(first, upto) => state.contents.bytes(hash, first, upto)
    :not_modified | :precondition_failed | :unsatisfiable => []
  }

  Excerpt { sha256: hash, file_size, wanted, bytes }
}
