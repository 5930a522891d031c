// Tests of addresses that name a series, such as 1.2, in place of a release.
import server/scenarios { TestClient, anonymous }
import ./browsing { browser, varies_by_accept }
import ./samples { Page, page, prose }
import ./scenes { correct, owner, publish, upload, with_server }

with scenarios

const home = page("index.html", prose("home"))
const fit = page("fit.html", prose("fit"))
const regress = page("regress.html", fit.text)

// In 1.2.1, fit.html is renamed, linalg.html splits and tips.html goes. This returns the revision
// of the draft 1.2.3.
fn publish_lines() -> Text {
  olga = owner()
  earlier: List<Page> = [
    home,
    fit,
    page("linalg.html", prose("linalg"), ["det", "inv", "norm", "solve"]),
  ]
  later: List<Page> = [
    home,
    regress,
    page("norm.html", prose("norm"), ["norm"]),
    page("solve.html", prose("solve"), ["inv", "solve"]),
  ]
  publish(olga, "1.1.0", earlier + [page("old.html", prose("old"))])
  publish(olga, "1.2.0", earlier + [page("tips.html", prose("tips"))])
  for name in ["1.2.1", "1.20.0", "2.0.0rc1"] { publish(olga, name, later) }
  publish(olga, "1.2.2rc1", later + [page("plot.html", prose("plot"))])
  upload(olga, "1.2.3", later)
}

fn location(address: Str, client: TestClient = anonymous()) -> Text {
  reply = client.get(address)
  expect reply.status() == 302 and varies_by_accept(reply)
  expect reply.header("cache-control") == "no-cache"
  reply.header("location")
}

fn error_at(address: Str) -> Text {
  reply = anonymous().get(address)
  expect reply.status() == 404
  reply.text_at("error")
}

test "`to` may be a series, and stands for its newest release" {
  with_server(() => {
    _ = publish_lines()
    expect anonymous().get("/counterpart/1.1.0/fit.html?to=1.2").body
      == anonymous().get("/counterpart/1.1.0/fit.html?to=1.2.1").body
    expect location("/go/1.20.0/regress.html?to=1.1") == "/docs/1.1.0/fit.html"
    expect location("/go/1.1.0/linalg.html?to=1.2", browser())
      == "/history/1.1.0/linalg.html?to=1.2.1"
    expect anonymous().get("/history/1.1.0/linalg.html?to=1.2").text_at("to") == "1.2.1"
    for route in ["counterpart", "go", "history"] {
      for to in ["1.3", "v1.2"] {
        expect error_at("/{route}/1.1.0/fit.html?to={to}") == "no_release"
      }
    }
  })
}

test "a series isn't understood as a start, or by members' routes" {
  with_server(() => {
    _ = publish_lines()
    for address in ["/releases/1.2", "/counterpart/1.2/index.html", "/go/1.2/", "/history/1.2/"] {
      expect error_at(address) == "no_release"
    }

    olga = owner()
    expect olga.put("/corrections/1.1.0/fit.html?to=1.2", `{"path":"regress.html"}`).status() == 404
    expect olga.get("/releases/1.2/doubtful").status() == 404
    expect olga.get("/drafts/1.2").status() == 404
  })
}

test "a release that's named like a series comes before it in `to`" {
  with_server(() => {
    for name in ["1.1", "1.2", "1.2.1"] { publish(owner(), name, [home, fit]) }
    correct("1.1/fit.html?to=1.2", "index.html")
    expect location("/go/1.1/fit.html?to=1.2") == "/docs/1.2/index.html"
    expect location("/go/1.1/?to=1") == "/docs/1.2.1/index.html"
  })
}

test "no cache may keep an answer about a series, or that it has none" {
  with_server(() => {
    _ = publish_lines()
    for client in [anonymous(), browser()] {
      for route in ["counterpart", "go", "history"] {
        expect client.get("/{route}/1.1.0/?to=1.2").header("cache-control") == "no-cache"
        expect client.get("/{route}/1.1.0/?to=1.3").header("cache-control") == "private, no-cache"
      }
    }
  })
}
