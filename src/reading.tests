import server/scenarios { Reply, anonymous, power_loss, start }
import ./contents { Upload }
import ./manifest { FilePath }
import ./samples { page }
import ./scenes { approve, escaped, location, owner, publish, upload, with_server }

with scenarios

test "each release keeps its own bytes, through later releases and a power failure" {
  with_server(() => {
    olga = owner()
    publish(olga, "1.0", [page("a.html", "<p>old"), page("logo.png", "logo")])
    publish(olga, "2.0", [page("a.html", "<p>new"), page("img/logo.png", "logo")])
    power_loss()
    start([])
    expect anonymous().get("/docs/1.0/a.html").body == "<p>old"
    expect anonymous().get("/docs/2.0/a.html").body == "<p>new"
    expect anonymous().get("/docs/2.0/img/logo.png").body == "logo"
    expect anonymous().get("/docs/2.0/logo.png").text_at("error") == "no_file"
    expect anonymous().get("/docs/3.0/a.html").text_at("error") == "no_release"
    expect anonymous().get("/releases/2.0").text_at("files.1.path") == "img/logo.png"
  })
}

test "any bytes come back exactly, whatever the file's name and type" {
  with_server(() => {
    olga = owner()
    bytes = List.filled_by(256, i => u8(255 - i))
    paths = ["a.html", "a.svg", "a.xml", "a.json", "a.js", "a b/é+%41?#;.txt", ".buildinfo"]
    sha256 = Upload.of(bytes).sha256
    files = json.object().put("files", paths.map(path => Entry { path, sha256 })).finish()
    revision = olga.put("/drafts/1", files).text_at("revision")
    expect olga.call_with_bytes("PUT", "/drafts/1/files/a.html", bytes).status() == 201
    expect approve(olga, "1", revision).status() == 204
    for path in paths {
      expect anonymous().get("/docs/1/{escaped(path)}").bytes() == bytes
    }

    publish(olga, "2", paths.map(path => page(path, "")))
    for path in paths {
      reply = anonymous().get("/docs/2/{escaped(path)}")
      expect reply.status() == 200 and reply.body == ""
    }
  })
}

test "a page is sent as sandboxed HTML, and can be cached" {
  with_server(() => {
    publish(owner(), "1", [page("index.html", "home"), page("api/index.html", "api")])
    reply = anonymous().get("/docs/1/")
    expect reply.body == "home" and anonymous().get("/docs/1/api/").body == "api"
    expect reply.header("content-type").starts_with("text/html")
    expect reply.header("content-security-policy").contains("sandbox allow-scripts")
    expect not reply.contains("allow-same-origin")
    expect reply.header("cache-control").contains("immutable")
    expect anonymous().with_header("if-none-match", reply.header("etag")).get("/docs/1/").status()
      == 304
  })
}

test "releases are listed by version, without drafts, and a prerelease isn't the latest" {
  with_server(() => {
    (olga, pages) = (owner(), [page("a", "a")])
    publish(olga, "2.0rc1", pages)
    expect anonymous().get("/releases").text_at("latest") == "2.0rc1"

    for name in ["1.10", "1.9"] { publish(olga, name, pages) }
    _ = upload(olga, "3.0", pages)
    list = anonymous().get("/releases")
    expect list.int_at("releases.size") == 3 and list.text_at("releases.0.name") == "1.9"
    expect list.text_at("latest") == "1.10"
    expect anonymous().get("/docs/3.0/a").status() == 404
  })
}

// The server refuses some odd addresses, so a manifest has to refuse the paths that would need one.
test "every path that a manifest accepts can be read, and redirected to" {
  set_time_limit(120s)
  with_server(() => {
    pieces = ["", ".", "..", ";", " ", "%", "%2e", "%2f", "%00", "/", ":", "*", "\u{85}", "a"]
    var paths = Set<Text>()
    for a in pieces {
      for b in pieces {
        for c in ["", "a"] { paths.add(a + b + c) }
      }
    }

    pages = paths.keys().filter(path => FilePath.of(path) is not none).map(path => page(path, path))
    publish(owner(), "1", pages)
    for page in pages {
      expect anonymous().get("/docs/1/{escaped(page.path)}").body == page.path
      expect anonymous().get(location("/go/1/{escaped(page.path)}")).body == page.path
    }
  })
}

test "a sandboxed page can load its own fonts" {
  with_server(() => {
    publish(owner(), "1", [page("font.woff2", "font")])
    reply = anonymous().with_header("origin", "null").get("/docs/1/font.woff2")
    expect reply.header("access-control-allow-origin") == "*"
  })
}

test "a download resumes with the right bytes, and not from another file's etag" {
  with_server(() => {
    publish(owner(), "1", [page("a.pdf", "0123456789"), page("B.PDF", "abcdefghij")])
    (first, second) = (anonymous().get("/docs/1/a.pdf"), anonymous().get("/docs/1/B.PDF"))
    expect second.header("content-type") == "application/pdf"

    resuming =
      anonymous().with_header("range", "bytes=7-").with_header("if-range", first.header("etag"))
    (part, whole) = (resuming.get("/docs/1/a.pdf"), resuming.get("/docs/1/B.PDF"))
    expect part.status() == 206 and part.body == "789"
    expect whole.status() == 200 and whole.body == "abcdefghij"
  })
}

// Each policy is enforced, so any other directive, even `frame-ancestors *`, would stop something
// that a sandboxed page embeds.
fn expect_only_sandbox(reply: Reply) {
  directives = reply.header("content-security-policy").split_in(ascii_set(",;")).list()
  expect directives.map(it => it.trim().cut(' ').0) == ["sandbox", "default-src"]
  expect directives[1].words().has("*") and not reply.contains("allow-same-origin")
  expect not reply.contains("x-frame-options") and not reply.contains("cross-origin-")
}

// Pages and scripts are always sent whole.
test "every type of file has its content type, is sandboxed, and answers a request for a range" {
  with_server(() => {
    whole = "html:text/html htm:text/html js:text/javascript mjs:text/javascript "
      + "svg:image/svg+xml xml:application/xml"
    ranged = "css:text/css json:application/json ipynb:application/json map:application/json "
      + "txt:text/plain rst:text/plain md:text/plain py:text/plain png:image/png jpg:image/jpeg "
      + "jpeg:image/jpeg gif:image/gif webp:image/webp ico:image/x-icon mp4:video/mp4 "
      + "pdf:application/pdf woff:font/woff woff2:font/woff2 ttf:font/ttf wasm:application/wasm "
      + "zip:application/octet-stream"
    kinds = "{whole} {ranged}"
    publish(owner(), "1", kinds.words().map(kind => page("a.{kind.cut(':').0}", "0123456789")))
    for kind in kinds.words() {
      (extension, content_type) = kind.cut(':')
      reply = anonymous().with_header("range", "bytes=2-4").get("/docs/1/a.{extension}")
      expect reply.header("content-type").cut(';').0 == content_type
      if whole.words().has(kind) {
        expect reply.status() == 200 and reply.body == "0123456789"
        expect reply.header("content-security-policy").starts_with("sandbox")
      } else {
        // The library sends a range with no policy, so it mustn't be taken for a page.
        expect reply.status() == 206 and reply.body == "234"
        expect reply.header("x-content-type-options") == "nosniff"
      }

      plain = anonymous().get("/docs/1/a.{extension}")
      expect plain.header("content-security-policy").starts_with("sandbox")

      // The library doesn't know an icon's type, so it adds a stricter sandbox of its own.
      if extension != "ico" { expect_only_sandbox(plain) }
    }
  })
}

test "a page may show its own diagram, and both are still sandboxed" {
  with_server(() => {
    files = [
      page("classes.html", `<object data="classes.svg" type="image/svg+xml"></object>`),
      page("classes.svg", `<svg xmlns="http://www.w3.org/2000/svg"></svg>`),
    ]
    publish(owner(), "1.0", files)
    for file in files {
      reply = anonymous().get("/docs/1.0/{file.path}")
      expect reply.body == file.text
      expect reply.header("content-security-policy").starts_with("sandbox")
      for ban in ["object-src 'none'", "base-uri 'none'", "frame-ancestors 'self'"] {
        expect not reply.contains(ban)
      }
    }
  })
}
