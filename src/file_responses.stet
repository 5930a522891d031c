// How a stored file is sent to a browser.
import server/http { Response }

// Built documentation needs its own scripts, as for search and formulas, and may load them from
// anywhere. The sandbox gives its pages no origin, so they can't act as this site. Nor is there a
// cookie for them to use, since members sign in with bearer tokens.
const sandbox_policy =
  "sandbox allow-scripts allow-forms allow-popups allow-popups-to-escape-sandbox "
    + "allow-downloads; default-src * data: blob: 'unsafe-inline' 'unsafe-eval'"

// A published file never changes, so any cache may keep it for good.
pub fn for_file(path: Str, sha256: Str, take bytes: List<u8>) -> Response {
  claim result.status == 200
  claim result.bytes() == old bytes

  extension = path.cut_last('.').1?.lower_ascii() else ""
  kind = content_type(extension)

  // The library refuses to send a range of an asset, which a video or a resumed download needs.
  response = if runs_scripts(extension) {
    http.any_asset(kind, bytes)
  } else {
    http.bytes(200, kind, bytes)
  }

  response.script_policy(http.any_script_policy(sandbox_policy))
    .header("etag", "\"{sha256}\"")
    .header("cache-control", "public, max-age=31536000, immutable")
}

fn runs_scripts(extension: Str) -> Bool {
  extension is "html" | "htm" | "js" | "mjs" | "svg" | "xml"
}

// HTML and CSS name their own character sets.
table content_type(extension: Str) -> Literal {
  "html" or "htm"                => "text/html"
  "css"                          => "text/css"
  "js" or "mjs"                  => "text/javascript; charset=utf-8"
  "json" or "ipynb" or "map"     => "application/json"
  "txt" or "rst" or "md" or "py" => "text/plain; charset=utf-8"
  "xml"                          => "application/xml"
  "svg"                          => "image/svg+xml"
  "png"                          => "image/png"
  "jpg" or "jpeg"                => "image/jpeg"
  "gif"                          => "image/gif"
  "webp"                         => "image/webp"
  "ico"                          => "image/x-icon"
  "mp4"                          => "video/mp4"
  "pdf"                          => "application/pdf"
  "woff"                         => "font/woff"
  "woff2"                        => "font/woff2"
  "ttf"                          => "font/ttf"
  "wasm"                         => "application/wasm"
  else                           => "application/octet-stream"
}
