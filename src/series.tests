// Tests of addresses that name a series, such as 1.2, in place of a release.
import tasks
import server/scenarios { TestClient, anonymous, kill, start, wait }
import ./browsing { browser, read_page, varies_by_accept }
import ./samples { Page, page, prose }
import ./scenes { approve, correct, location, owner, publish, upload, with_server }

with scenarios

const home = page("index.html", prose("home"))
const fit = page("fit.html", prose("fit"))
const regress = page("regress.html", fit.text)

// In 1.2.1, fit.html is renamed, linalg.html splits and tips.html goes. This returns the revision
// of the draft 1.2.3.
fn publish_lines() -> Text {
  olga = owner()
  earlier: List<Page> = [
    home,
    fit,
    page("linalg.html", prose("linalg"), ["det", "inv", "norm", "solve"]),
  ]
  later: List<Page> = [
    home,
    regress,
    page("norm.html", prose("norm"), ["norm"]),
    page("solve.html", prose("solve"), ["inv", "solve"]),
  ]
  publish(olga, "1.1.0", earlier + [page("old.html", prose("old"))])
  publish(olga, "1.2.0", earlier + [page("tips.html", prose("tips"))])
  for name in ["1.2.1", "1.20.0", "2.0.0rc1"] { publish(olga, name, later) }
  publish(olga, "1.2.2rc1", later + [page("plot.html", prose("plot"))])
  upload(olga, "1.2.3", later)
}

fn error_at(address: Str) -> Text {
  reply = anonymous().get(address)
  expect reply.status() == 404
  reply.text_at("error")
}

test "a series leads to its newest release, which is a prerelease only if it has no other" {
  with_server(() => {
    _ = publish_lines()
    for client in [anonymous(), browser()] {
      expect location("/docs/1.2/index.html", client) == "/docs/1.2.1/index.html"
      for (series, newest) in [
        ("1.2", "1.2.1"),
        ("1", "1.20.0"),
        ("1.1", "1.1.0"),
        ("2", "2.0.0rc1"),
        ("2.0", "2.0.0rc1"),
      ] {
        expect location("/docs/{series}/", client) == "/docs/{newest}/index.html"
      }
    }
  })
}

test "a series follows a page that's renamed or split, and counts a visit to where it started" {
  with_server(() => {
    _ = publish_lines()
    expect location("/docs/1.2/fit.html") == "/docs/1.2.1/regress.html"
    _ = location("/docs/1.2/")  // This is counted if its redirect is followed.
    wait(6s)
    expect owner().get("/popular").json_at("addresses")
      == `[{"release":"1.2.0","path":"fit.html","visits":1}]`

    expect location("/docs/1.2/linalg.html") == "/docs/1.2.1/solve.html"
    expect location("/docs/1.2/linalg.html?topic=norm", each(anonymous(), browser()))
      == "/docs/1.2.1/norm.html"
    expect location("/docs/1.2/linalg.html", browser()) == "/history/1.2.0/linalg.html?to=1.2.1"
    expect anonymous().get("/docs/1.2/linalg.html?topic={"t".repeat(1_025)}").status() == 400
  })
}

test "a series says when a page was removed, until that's corrected" {
  with_server(() => {
    _ = publish_lines()
    reply = anonymous().get("/docs/1.2/tips.html")
    expect reply.status() == 410 and varies_by_accept(reply)
    expect reply.header("cache-control").ends_with("no-cache")
    expect reply.body
      == `{"status":"removed","release":"1.2.1","missing_from":"1.2.1",`
        + `"last_seen":{"release":"1.2.0","path":"tips.html"},"doubtful":false,"corrected":false}`
    expect read_page("/docs/1.2/tips.html", 410) == read_page("/go/1.2.0/tips.html?to=1.2.1", 410)
    expect read_page("/docs/1.2/tips.html", 410).has("It was removed in 1.2.1.")

    correct("1.2.0/tips.html?to=1.2.1", "index.html")
    expect location("/docs/1.2/tips.html") == "/docs/1.2.1/index.html"
  })
}

test "a series is 404 if it has no release, or no page to start from" {
  with_server(() => {
    _ = publish_lines()
    for address in ["/docs/1.2/old.html", "/docs/1.2/plot.html"] {
      expect error_at(address) == "no_file"
      expect read_page(address, 404)[1] == "There's no page at {address}."
    }

    gone = anonymous().get("/docs/1/old.html")
    expect gone.status() == 410
    expect gone.text_at("release") == "1.20.0" and gone.text_at("missing_from") == "1.2.0"
    for name in ["1.3", "3", "v1.2"] {
      address = "/docs/{name}/index.html"
      expect error_at(address) == "no_release"
      expect read_page(address, 404)[1] == "You asked for {address}, but there's no release {name}."
    }
  })
}

test "a series leads to a patch once it's published, also after a restart" {
  with_server(() => {
    revision = publish_lines()
    expect location("/docs/1.2/fit.html") == "/docs/1.2.1/regress.html"
    expect approve(owner(), "1.2.3", revision).status() == 204
    for _ in 0..2 {
      expect location("/docs/1.2/fit.html") == "/docs/1.2.3/regress.html"
      expect location("/go/1.1.0/fit.html?to=1.2") == "/docs/1.2.3/regress.html"
      expect location("/docs/1/fit.html") == "/docs/1.20.0/regress.html"
      kill()
      start([])
    }
  })
}

test "readers who come while a patch is published are led to a file that's there" {
  with_server(() => {
    (olga, revision) = (owner(), publish_lines())
    simulate(only: [], () => {
      _ = tasks.map_index(4, i => {
        if i == 1 { expect approve(olga, "1.2.3", revision).status() == 204 }
        url = location("/docs/1.2/fit.html")
        expect url == "/docs/1.2.3/regress.html" or (i != 1 and url == "/docs/1.2.1/regress.html")
        expect anonymous().get(url).body == fit.text
      })
    })
  })
}

test "a draft is no part of a series, even if it has the series' name" {
  with_server(() => {
    olga = owner()
    _ = upload(olga, each("1.2.3", "1.2"), [home, fit])
    expect error_at("/docs/1.2/") == "no_release"
    publish(olga, "1.2.1", [home])
    expect location("/docs/1.2/") == "/docs/1.2.1/index.html"
    expect error_at("/docs/1.2/fit.html") == "no_file"
  })
}

test "a release that's named like a series still gives its exact bytes, and never redirects" {
  with_server(() => {
    publish(owner(), "1.2.1", [page("index.html", "patched"), fit])
    publish(owner(), "1.2", [home])
    for client in [anonymous(), browser()] {
      for query in ["", "?topic=a&topic=b", "?topic={"t".repeat(1_025)}", "?topic=%ff"] {
        expect client.get("/docs/1.2/{query}").body == home.text
      }

      expect client.get("/docs/1.2/fit.html").status() == 404
    }

    expect location("/docs/1/") == "/docs/1.2.1/index.html"
  })
}

test "`to` may be a series, and stands for its newest release" {
  with_server(() => {
    _ = publish_lines()
    expect anonymous().get("/counterpart/1.1.0/fit.html?to=1.2").body
      == anonymous().get("/counterpart/1.1.0/fit.html?to=1.2.1").body
    expect location("/go/1.20.0/regress.html?to=1.1") == "/docs/1.1.0/fit.html"
    expect location("/go/1.1.0/linalg.html?to=1.2", browser())
      == "/history/1.1.0/linalg.html?to=1.2.1"
    expect anonymous().get("/history/1.1.0/linalg.html?to=1.2").text_at("to") == "1.2.1"
    for route in ["counterpart", "go", "history"] {
      for to in ["1.3", "v1.2"] {
        expect error_at("/{route}/1.1.0/fit.html?to={to}") == "no_release"
      }
    }
  })
}

test "a series isn't understood as a start, or by members' routes" {
  with_server(() => {
    _ = publish_lines()
    for address in ["/releases/1.2", "/counterpart/1.2/index.html", "/go/1.2/", "/history/1.2/"] {
      expect error_at(address) == "no_release"
    }

    olga = owner()
    expect olga.put("/corrections/1.1.0/fit.html?to=1.2", `{"path":"regress.html"}`).status() == 404
    expect olga.get("/releases/1.2/doubtful").status() == 404
    expect olga.get("/drafts/1.2").status() == 404
  })
}

test "each route understands `latest` and a series in just the places where it should" {
  with_server(() => {
    for name in ["1.2.0", "1.2.1", "2.0.0rc1"] { publish(owner(), name, [home]) }
    for (to, release) in [
      ("latest", "1.2.1"),
      ("1", "1.2.1"),
      ("1.2", "1.2.1"),
      ("2", "2.0.0rc1"),
      ("1.2.0", "1.2.0"),
    ] {
      expect location("/go/1.2.0/?to={to}") == "/docs/{release}/index.html"
    }

    for address in [
      "/go/1.2.0/?to=1.2.2", "/go/1.2.0/?to=v1.2.0", "/counterpart/latest/", "/go/latest/",
      "/releases/latest", "/history/1.2/",
    ] {
      expect error_at(address) == "no_release"
    }

    history = anonymous().get("/history/latest/?to=2")
    expect history.json_at("from") == `{"release":"1.2.1","path":"index.html"}`
    expect history.text_at("to") == "2.0.0rc1"
    expect owner().put("/corrections/1.2.0/?to=latest", `{"path":"index.html"}`).status() == 404
  })
}

test "a release that's named like a series comes before it in `to`" {
  with_server(() => {
    for name in ["1.1", "1.2", "1.2.1"] { publish(owner(), name, [home, fit]) }
    correct("1.1/fit.html?to=1.2", "index.html")
    expect location("/go/1.1/fit.html?to=1.2") == "/docs/1.2/index.html"
    expect location("/go/1.1/?to=1") == "/docs/1.2.1/index.html"
  })
}

test "no cache may keep an answer about a series, or that it has none" {
  with_server(() => {
    _ = publish_lines()
    for client in [anonymous(), browser()] {
      for address in ["/docs/1.2/plot.html", "/docs/1.3/"] {
        expect client.get(address).header("cache-control") == "private, no-cache"
      }

      for route in ["counterpart", "go", "history"] {
        expect client.get("/{route}/1.1.0/?to=1.2").header("cache-control") == "no-cache"
        expect client.get("/{route}/1.1.0/?to=1.3").header("cache-control") == "private, no-cache"
      }
    }
  })
}
