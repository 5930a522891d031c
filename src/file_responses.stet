// The status and headers with which a stored file is sent to a browser.
import server/http { ConditionalResult, Request, Response }
import ./contents { Stored }

// Built documentation needs its own scripts, as for search and formulas, and may load them from
// anywhere. The sandbox gives its pages no origin, so they can't act as this site. Nor is there a
// cookie for them to use, since members sign in with bearer tokens. Any site may frame
// them. There's no `frame-ancestors *`, because that doesn't match a page with no origin.
const sandbox_policy =
  "sandbox allow-scripts allow-forms allow-popups allow-popups-to-escape-sandbox "
    + "allow-downloads; default-src * data: blob: 'unsafe-inline' 'unsafe-eval'"

// A published file never changes, so any cache may keep it.
const cached_for_good = "public, max-age=31536000, immutable"

// What a request's conditional and Range headers ask for.
pub fn wanted_of(request: Request, path: Str, file: Stored) -> ConditionalResult {
  // A range is sent with no sandbox, so a file that can run scripts has none.
  size_for_ranges = if runs_scripts(extension_of(path)) { none } else { some(Int(file.size)) }
  request.check_preconditions(http.Version { tag: file.sha256, size: size_for_ranges })
}

// The response without its body.
pub fn head(path: Str, file: Stored, wanted: ConditionalResult) -> Response {
  claim if wanted is :full { result.status == 200 }
  claim if wanted is :partial(_, _) { result.status == 206 }

  (extension, etag) = (extension_of(path), "\"{file.sha256}\"")
  headers: List<(Str, Str)> = [
    ("content-type", content_type(extension)),
    ("accept-ranges", if runs_scripts(extension) { "none" } else { "bytes" }),
    ("etag", etag),
    ("cache-control", cached_for_good),
  ]

  // Only as a relayed response does the library stream pages, scripts and SVG, or leave out its own
  // policy. No header of this one comes from an uploader.
  match wanted {
    :full => {
      http.any_relay_trusted(200, headers + [("content-security-policy", sandbox_policy)], [])
    }
    :partial(first, upto) => {
      range = "bytes {first}-{upto - 1}/{file.size}"
      http.any_relay_trusted(206, headers + [("content-range", range)], [])
    }
    :not_modified => http.empty(304).header("etag", etag).header("cache-control", cached_for_good)
    :precondition_failed | :unsatisfiable => {
      wanted.empty_response(http.Version { tag: file.sha256, size: file.size })
    }
  }
}

fn extension_of(path: Str) -> Text { path.cut_last('.').1?.lower_ascii() else "" }

fn runs_scripts(extension: Str) -> Bool {
  extension is "html" | "htm" | "js" | "mjs" | "svg" | "xml"
}

// HTML and CSS name their own character sets.
table content_type(extension: Str) -> Literal {
  "html" or "htm"                => "text/html"
  "css"                          => "text/css"
  "js" or "mjs"                  => "text/javascript; charset=utf-8"
  "json" or "ipynb" or "map"     => "application/json"
  "txt" or "rst" or "md" or "py" => "text/plain; charset=utf-8"
  "xml"                          => "application/xml; charset=utf-8"
  "svg"                          => "image/svg+xml; charset=utf-8"
  "png"                          => "image/png"
  "jpg" or "jpeg"                => "image/jpeg"
  "gif"                          => "image/gif"
  "webp"                         => "image/webp"
  "ico"                          => "image/x-icon"
  "mp4"                          => "video/mp4"
  "pdf"                          => "application/pdf"
  "woff"                         => "font/woff"
  "woff2"                        => "font/woff2"
  "ttf"                          => "font/ttf"
  "wasm"                         => "application/wasm"
  else                           => "application/octet-stream"
}
