// How a stored file is sent to a browser.
import server/http { ConditionalResult, Request, Response }

// Built documentation needs its own scripts, as for search and formulas, and may load them from
// anywhere. The sandbox gives its pages no origin, so they can't act as this site. Nor is there a
// cookie for them to use, since members sign in with bearer tokens.
const sandbox_policy =
  "sandbox allow-scripts allow-forms allow-popups allow-popups-to-escape-sandbox "
    + "allow-downloads; default-src * data: blob: 'unsafe-inline' 'unsafe-eval'"

// As much of a file as a request needs, which is nothing if the reader's copy is current.
pub data Excerpt { sha256: Text, file_size: Size, wanted: ConditionalResult, bytes: List<u8> }

// What a request's conditional and Range headers ask for.
pub fn wanted_of(request: Request, path: Str, sha256: Str, size: Size) -> ConditionalResult {
  // The library refuses to send a range of a file that can run scripts.
  size_for_ranges = if runs_scripts(extension_of(path)) { none } else { some(Int(size)) }
  request.check_preconditions(http.Version { tag: sha256, size: size_for_ranges })
}

pub fn for_file(path: Str, take excerpt: Excerpt) -> Response {
  claim if (old excerpt).wanted is :full | :partial(_, _) { result.bytes() == (old excerpt).bytes }

  claim if (old excerpt).wanted is :full { result.status == 200 }
  claim if (old excerpt).wanted is :partial(_, _) { result.status == 206 }

  Excerpt { sha256, file_size, wanted, bytes } = take excerpt
  extension = extension_of(path)
  kind = content_type(extension)
  response = match wanted {
    :full if runs_scripts(extension) => http.any_asset(kind, bytes).header("accept-ranges", "none")
    :full => http.bytes(200, kind, bytes).header("accept-ranges", "bytes")
    :partial(first, upto) => http.bytes(206, kind, bytes)
      .header("accept-ranges", "bytes")
      .header("content-range", "bytes {first}-{upto - 1}/{file_size}")
    :not_modified => return cached_for_good(http.empty(304), sha256)
    :precondition_failed | :unsatisfiable => {
      return wanted.empty_response(http.Version { tag: sha256, size: file_size })
    }
  }

  cached_for_good(response.script_policy(http.any_script_policy(sandbox_policy)), sha256)
}

// A published file never changes, so any cache may keep it.
fn cached_for_good(take response: Response, sha256: Str) -> Response {
  response
    .header("etag", "\"{sha256}\"")
    .header("cache-control", "public, max-age=31536000, immutable")
}

fn extension_of(path: Str) -> Text { path.cut_last('.').1?.lower_ascii() else "" }

fn runs_scripts(extension: Str) -> Bool {
  extension is "html" | "htm" | "js" | "mjs" | "svg" | "xml"
}

// HTML and CSS name their own character sets.
table content_type(extension: Str) -> Literal {
  "html" or "htm"                => "text/html"
  "css"                          => "text/css"
  "js" or "mjs"                  => "text/javascript; charset=utf-8"
  "json" or "ipynb" or "map"     => "application/json"
  "txt" or "rst" or "md" or "py" => "text/plain; charset=utf-8"
  "xml"                          => "application/xml"
  "svg"                          => "image/svg+xml"
  "png"                          => "image/png"
  "jpg" or "jpeg"                => "image/jpeg"
  "gif"                          => "image/gif"
  "webp"                         => "image/webp"
  "ico"                          => "image/x-icon"
  "mp4"                          => "video/mp4"
  "pdf"                          => "application/pdf"
  "woff"                         => "font/woff"
  "woff2"                        => "font/woff2"
  "ttf"                          => "font/ttf"
  "wasm"                         => "application/wasm"
  else                           => "application/octet-stream"
}
