// The routes that anyone may read.
import codec
import json { Json }
import sha256
import server/http { Anyone, Request, Response }
import server/verbs { Verbs }
import ./aliases
import ./answers { answer_for }
import ./browsers { is_browser, page_reply, varying }
import ./catalog { Place }
import ./contents { chunk_bytes, Stored, Upload }
import ./counterparts { go_to_newest, WantedTopic }
import ./file_responses
import ./manifest { Entry, Manifest }
import ./pages
import ./state { database, State }
import ./version
import ./visits

pub fn add_routes(edit router: http.Router<Text>) {
  router.read("GET /", show_home)
  router.any_origin(group => {
    group.read("GET /releases", list_releases)
    group.read("GET /releases/:name", show_release)
  })

  // This is the longest that the library waits for a reader. It stops sooner if others need room.
  // A stream can't run past its `cpu`, and a series or a missing path takes a search.
  router.with(http.Options { write_timeout: 24h, cpu: 30s }, patient => {
    // A sandboxed page has no origin, so even its own fonts and script modules need CORS.
    patient.any_origin(group => group.stream("GET /docs/:name/*", send_file_or_page))
  })
}

fn show_home(_: Anyone, request: Request) -> Response {
  page_reply(200, database.read(request, state => pages.home(state.catalog)))
}

data ReleaseSummary { name: Text, file_count: Int, published_at: Moment }
data ReleaseList is Json { releases: List<ReleaseSummary>, latest: Text? }

fn list_releases(_: Anyone, request: Request) -> ReleaseList {
  database.read(request, state => {
    releases = state.catalog.in_order().map(release => ReleaseSummary {
      name: release.name,
      file_count: release.manifest.files.size,
      published_at: release.published_at,
    })

    ReleaseList { releases, latest: state.catalog.latest()?.name }
  })
}

data ReleaseFiles is Json { files: List<Entry> }

fn show_release(_: Anyone, request: Request, name: Str) -> Response {
  database.read(request, state => {
    http.json_of(200, ReleaseFiles { files: state.catalog.release(name).manifest.entries() })
  })
}

fn send_file_or_page(
  by: Anyone,
  edit out: http.Stream,
  request: Request,
  name: Str,
  address: http.Rest,
  wanted: http.Later<WantedTopic>,  // A file is sent whatever its query says.
) {
  // Whoever asks, the file comes first, and anything else is only sent in place of a failure.
  claim if succeeds {
    send_file returned _ or page_in_place_of returned _ or go_to_newest returned _
  }

  claim before send_file(_, _, _, release, at) { release == name and at.text == address.text }
  claim before page_in_place_of(_, _, _) { send_file called and not (send_file returned _) }
  claim before go_to_newest(_, _, series, at, _) {
    send_file called
      and not (send_file returned _)
      and version.parse_series(name) == series
      and at.text == address.text
  }

  send_file(by, edit out, request, name, address) catch e {
    // /docs/latest has a route of its own.
    is_published = e.client_code() != "no_release"
    if aliases.meaning_of(name, is_published) is :series(series) {
      return out.send(go_to_newest(request, name, series, address, wanted.read().topic))
    }

    if e.client_code() != "no_file" or not is_browser(request) { fail e }
    out.send(page_in_place_of(request, name, manifest.path_of(address.text)))
  }
}

// For a path that this published release lacks. It fails if no other has it either.
fn page_in_place_of(request: Request, name: Str, path: Str) -> Response {
  claim if succeeds { result.status == 404 }
  claim visits.count never called

  content = database.read(request, state => {
    start = state.catalog.nearest_place_of(path, name) else fail catalog.no_file()
    pages.missing(start, none, answer_for(state.catalog, start, none, state.catalog.release(name)))
  })

  varying(page_reply(404, content))
}

// An address that names a release is never redirected, whatever links and corrections say.
fn send_file(_: Anyone, edit out: http.Stream, request: Request, name: Str, address: http.Rest) {
  // It sends the file that was asked for, or the range of it that was.
  claim before send_bytes(_, _, _, sent, first, upto) {
    any published_file(_, release, path) returned file {
      release == name and path == manifest.path_of(address.text) and file == sent
    }
      and any file_responses.wanted_of(_, _, _) returned wanted {
        wanted == :partial(first, upto) or (wanted is :full and first == 0 and upto == sent.size)
      }
  }

  claim if succeeds {
    any file_responses.wanted_of(_, _, _) returned wanted {
      send_bytes.calls.size == Int(wanted is :full | :partial(_, _))
    }
  }

  path = manifest.path_of(address.text)
  file = database.read(request, state => published_file(state, name, path))
  visits.count(Place { release: name, path })
  wanted = file_responses.wanted_of(request, path, file)
  head = file_responses.head(path, file, wanted)
  match wanted {
    :full => send_bytes(request, edit out, head, file, 0, file.size)
    :partial(first, upto) => send_bytes(request, edit out, head, file, first, upto)
    :not_modified | :precondition_failed | :unsatisfiable => out.send(head)
  }
}

fn published_file(state: State, name: Str, path: Str) -> Stored {
  spec listed = state.catalog.releases.row(name)?.manifest.files.get(path)
  claim succeeds == (listed is not none)
  claim if succeeds { result.sha256 == listed?.sha256 }
  claim if succeeds and state.contents.is_intact() {
    any upload: Upload {
      codec.hex(sha256.sha256(upload.bytes)) == result.sha256 and upload.bytes.size == result.size
    }
  }

  hash = state.catalog.release(name).file(path).sha256
  Stored { sha256: hash, size: state.contents.size(hash) }
}

// Each chunk is a read of its own, so a slow reader holds one chunk, and no view of the store.
fn send_bytes(
  request: Request,
  edit out: http.Stream,
  head: Response,
  file: Stored,
  first: Int,
  upto: Int,
) {
  require 0 <= first <= upto
  spec skipped = first / chunk_bytes

  // What's written is each chunk's share of the range in turn, to the end unless the reader leaves.
  claim before http.Stream.write(_, bytes) {
    index = skipped + http.Stream.write.calls.size
    last read_excerpt(_, hash, start, end) returned piece
      and bytes == piece
      and hash == file.sha256
      and start == max(index * chunk_bytes, first)
      and end == min((index + 1) * chunk_bytes, upto)
  }

  claim if succeeds and request.method != "HEAD" {
    http.Stream.start_response returned false
      or http.Stream.write returned false
      or (skipped + http.Stream.write.calls.size) * chunk_bytes >= upto
  }

  claim if request.method == "HEAD" { read_excerpt never called }

  if not out.start_response(head, upto - first) or request.method == "HEAD" { return }
  for index in first / chunk_bytes..upto.ceil_div(chunk_bytes) {
    invariant index == skipped + http.Stream.write.calls.size

    (start, end) = (max(index * chunk_bytes, first), min((index + 1) * chunk_bytes, upto))
    if not out.write(read_excerpt(request, file.sha256, start, end)) { return }
  }
}

fn read_excerpt(request: Request, hash: Str, first: Int, upto: Int) -> List<u8> {
  claim if succeeds {
    any excerpt(_, stored, start, end) returned bytes {
      bytes == result and stored == hash and start == first and end == upto
    }
  }

  database.read(request, state => excerpt(state, hash, first, upto))
}

fn excerpt(state: State, hash: Str, first: Int, upto: Int) -> List<u8> {
  claim if state.contents.is_intact() {
    any upload: Upload {
      codec.hex(sha256.sha256(upload.bytes)) == hash and upload.bytes.slice(first, upto) == result
    }
  }

  state.contents.bytes(hash, first, upto)
}
