import server/scenarios { anonymous, power_loss, start }
import ./contents { Upload }
import ./manifest { FilePath }
import ./samples { page }
import ./scenes { approve, escaped, owner, publish, upload, with_server }

with scenarios

test "each release keeps its own bytes, through later releases and a power failure" {
  with_server(() => {
    olga = owner()
    publish(olga, "1.0", [page("a.html", "<p>old"), page("logo.png", "logo")])
    publish(olga, "2.0", [page("a.html", "<p>new"), page("img/logo.png", "logo")])
    power_loss()
    start([])
    expect anonymous().get("/docs/1.0/a.html").body == "<p>old"
    expect anonymous().get("/docs/2.0/a.html").body == "<p>new"
    expect anonymous().get("/docs/2.0/img/logo.png").body == "logo"
    expect anonymous().get("/docs/2.0/logo.png").text_at("error") == "no_file"
    expect anonymous().get("/docs/3.0/a.html").text_at("error") == "no_release"
    expect anonymous().get("/releases/2.0").text_at("files.1.path") == "img/logo.png"
  })
}

test "any bytes come back exactly, whatever the file's name and type" {
  with_server(() => {
    olga = owner()
    bytes = List.filled_by(256, i => u8(255 - i))
    paths = ["a.html", "a.svg", "a.xml", "a.json", "a.js", "a b/é+%41?#;.txt", ".buildinfo"]
    sha256 = Upload.of(bytes).sha256
    files = json.object().put("files", paths.map(path => Entry { path, sha256 })).finish()
    revision = olga.put("/drafts/1", files).text_at("revision")
    expect olga.call_with_bytes("PUT", "/drafts/1/files/a.html", bytes).status() == 201
    expect approve(olga, "1", revision).status() == 204
    for path in paths {
      expect anonymous().get("/docs/1/{escaped(path)}").bytes() == bytes
    }

    publish(olga, "2", paths.map(path => page(path, "")))
    for path in paths {
      reply = anonymous().get("/docs/2/{escaped(path)}")
      expect reply.status() == 200 and reply.body == ""
    }
  })
}

test "a page is sent as sandboxed HTML, and can be cached" {
  with_server(() => {
    publish(owner(), "1", [page("index.html", "home"), page("api/index.html", "api")])
    reply = anonymous().get("/docs/1/")
    expect reply.body == "home" and anonymous().get("/docs/1/api/").body == "api"
    expect reply.header("content-type").starts_with("text/html")
    expect reply.header("content-security-policy").contains("sandbox allow-scripts")
    expect not reply.contains("allow-same-origin")
    expect reply.header("cache-control").contains("immutable")
    expect anonymous().with_header("if-none-match", reply.header("etag")).get("/docs/1/").status()
      == 304
  })
}

test "releases are listed by version, without drafts, and a prerelease isn't the latest" {
  with_server(() => {
    (olga, pages) = (owner(), [page("a", "a")])
    publish(olga, "2.0rc1", pages)
    expect anonymous().get("/releases").text_at("latest") == "2.0rc1"

    for name in ["1.10", "1.9"] { publish(olga, name, pages) }
    _ = upload(olga, "3.0", pages)
    list = anonymous().get("/releases")
    expect list.int_at("releases.size") == 3 and list.text_at("releases.0.name") == "1.9"
    expect list.text_at("latest") == "1.10"
    expect anonymous().get("/docs/3.0/a").status() == 404
  })
}

// The server refuses some odd addresses, so a manifest has to refuse the paths that would need one.
test "every path that a manifest accepts can be read, and redirected to" {
  set_time_limit(120s)
  with_server(() => {
    pieces = ["", ".", "..", ";", " ", "%", "%2e", "%2f", "%00", "/", ":", "*", "\u{85}", "a"]
    var paths = Set<Text>()
    for a in pieces {
      for b in pieces {
        for c in ["", "a"] { paths.add(a + b + c) }
      }
    }

    pages = paths.keys().filter(path => FilePath.of(path) is not none).map(path => page(path, path))
    publish(owner(), "1", pages)
    for page in pages {
      expect anonymous().get("/docs/1/{escaped(page.path)}").body == page.path
      location = anonymous().get("/go/1/{escaped(page.path)}").header("location")
      expect anonymous().get(location).body == page.path
    }
  })
}

test "a sandboxed page can load its own fonts" {
  with_server(() => {
    publish(owner(), "1", [page("font.woff2", "font")])
    reply = anonymous().with_header("origin", "null").get("/docs/1/font.woff2")
    expect reply.header("access-control-allow-origin") == "*"
  })
}
