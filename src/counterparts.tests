import server/scenarios { anonymous, kill, start, wait }
import ./samples { page, prose }
import ./scenes { approve, correct, counterpart, location, owner, publish, upload, with_server }

with scenarios

// linalg.html splits in 2.0, where the guide moves and old.html is removed. They're published out
// of order.
fn publish_history() {
  (olga, solve, norm, guide) = (owner(), prose("solve", 200), prose("norm"), prose("guide"))
  later = [
    page("linalg/solve.html", solve, ["solve", "lstsq"]),
    page("linalg/norm.html", norm, ["norm"]),
    page("user guide/index.html", guide),
  ]
  publish(olga, "3.0", later + [page("new.html", prose("new"))])
  publish(olga, "1.0", [
    page("linalg.html", solve + norm, ["solve", "lstsq", "norm"]),
    page("guide/index.html", guide),
    page("old.html", prose("old")),
  ])
  publish(olga, "2.0", later)
}

test "an old address leads to its counterpart, also after a restart" {
  with_server(() => {
    publish_history()
    kill()
    start([])
    expect anonymous().get("/counterpart/1.0/linalg.html?to=2.0&topic=norm").body
      == `{"status":"found","release":"2.0","path":"linalg/norm.html",`
        + `"url":"/docs/2.0/linalg/norm.html","defines_topic":true,"doubtful":false,"corrected":false}`

    unknown = anonymous().get("/counterpart/1.0/linalg.html?topic=unknown")
    expect unknown.text_at("url") == "/docs/3.0/linalg/solve.html"
    expect unknown.json_at("defines_topic") == "false"

    url = location("/go/1.0/guide/")
    expect url == "/docs/3.0/user%20guide/index.html"
      and anonymous().get(url).body == prose("guide")
  })
}

test "a reader learns when a page was removed or added" {
  with_server(() => {
    publish_history()
    expect anonymous().get("/counterpart/1.0/old.html").body
      == `{"status":"removed","release":"3.0","missing_from":"2.0",`
        + `"last_seen":{"release":"1.0","path":"old.html"},"doubtful":false,"corrected":false}`
    expect anonymous().get("/counterpart/3.0/new.html?to=1.0").text_at("status") == "not_yet_added"
    expect anonymous().get("/go/1.0/old.html").status() == 410
    expect anonymous().get("/go/3.0/new.html?to=1.0").status() == 404
    expect anonymous().get("/counterpart/1.0/never.html").text_at("error") == "no_file"
    expect anonymous().get("/counterpart/1.0/old.html?to=9").text_at("error") == "no_release"
  })
}

test "an address under /docs/latest outlives its path" {
  with_server(() => {
    expect anonymous().get("/docs/latest/").text_at("error") == "no_release"
    publish_history()
    publish(owner(), "4.0rc1", [page("old.html", prose("reused"))])
    expect location("/docs/latest/new.html") == "/docs/3.0/new.html"
    expect location("/docs/latest/linalg.html?topic=norm") == "/docs/3.0/linalg/norm.html"
    expect anonymous().get("/docs/latest/old.html").status() == 410
    expect anonymous().get("/docs/latest/never.html").status() == 404
  })
}

test "an address under /docs/latest doesn't mean what a prerelease left at its path" {
  with_server(() => {
    (olga, moved) = (owner(), page("q", prose("p")))
    publish(olga, "1", [page("p", prose("p"))])
    publish(olga, "2rc1", [moved, page("p", "This page has moved to another place.")])
    expect location("/docs/latest/p") == "/docs/1/p"
    publish(olga, "2", [moved])
    expect location("/docs/latest/p") == "/docs/2/q"
  })
}

test "a correction decides the answer through later uploads, until it's withdrawn" {
  with_server(() => {
    publish_history()
    olga = owner()
    expect olga.put("/corrections/1.0/old.html?to=3.0", `{"path":"new.html"}`).status() == 204
    publish(olga, "2.5", [page("old.html", prose("old"))])
    publish(olga, "4.0", [page("newer.html", prose("new"))])
    answer = anonymous().get("/counterpart/1.0/old.html")
    expect answer.text_at("path") == "newer.html" and answer.json_at("corrected") == "true"
    expect anonymous().get("/docs/1.0/old.html").body == prose("old")

    expect olga.delete("/corrections/1.0/old.html?to=3.0").status() == 204
    expect anonymous().get("/counterpart/1.0/old.html").text_at("status") == "removed"
  })
}

const home = page("index.html", "<p>Welcome to the manual of this library and its many parts.</p>")
const fit = page("fit.html", "<p>Fit a line to points by least squares and read off the slope.</p>")
const patched = page("fit.html", fit.text + "<p>Patched.</p>")

const regress = page(
  "regress.html",
  "<p>Regression models estimate coefficients from observed samples with error bars.</p>",
)

fn correct_fit_then_patch() {
  olga = owner()
  publish(olga, "1.0", [home, fit])
  publish(olga, "2.0", [home, regress])
  expect olga.put("/corrections/1.0/fit.html?to=2.0", `{"path":"regress.html"}`).status() == 204
  publish(olga, "1.0.1", [home, patched])
}

test "a patch release keeps a correction, in both directions and after a restart" {
  with_server(() => {
    correct_fit_then_patch()
    for _ in 0..2 {
      for address in ["/docs/latest/fit.html", "/go/1.0.1/fit.html"] {
        expect location(address) == "/docs/2.0/regress.html"
      }

      expect counterpart("1.0.1/fit.html") == "regress.html corrected"
      expect counterpart("2.0/regress.html?to=1.0.1") == "fit.html corrected"
      expect counterpart("1.0/fit.html?to=1.0.1") == "fit.html"
      kill()
      start([])
    }
  })
}

test "copies follow the nearest correction, until it's withdrawn or their page is in doubt" {
  with_server(() => {
    correct_fit_then_patch()
    olga = owner()
    publish(olga, "1.0.2", [home, patched])
    publish(olga, "3.0", [home, regress])
    expect location("/docs/latest/fit.html") == "/docs/3.0/regress.html"
    expect olga.get("/corrections").int_at("corrections.size") == 1

    expect olga.put("/corrections/1.0.1/fit.html?to=2.0", `{"path":"index.html"}`).status() == 204
    expect counterpart("1.0/fit.html?to=2.0") == "regress.html corrected"
    expect counterpart("1.0.1/fit.html?to=2.0") == "index.html corrected"
    expect counterpart("1.0.2/fit.html?to=2.0") == "index.html corrected"
    expect olga.delete("/corrections/1.0.2/fit.html?to=2.0").status() == 404
    expect olga.delete("/corrections/1.0.1/fit.html?to=2.0").status() == 204
    for name in ["1.0", "1.0.1", "1.0.2"] {
      expect counterpart("{name}/fit.html?to=2.0") == "regress.html corrected"
    }

    pulse = page("fit.html", "<p>Athletes measure their heart rate during a long run uphill.</p>")
    publish(olga, "1.5", [home, pulse])
    expect counterpart("1.5/fit.html?to=2.0") == "removed"
    expect counterpart("1.0.2/fit.html?to=2.0") == "regress.html corrected"

    expect olga.delete("/corrections/1.0/fit.html?to=2.0").status() == 204
    expect counterpart("1.0.1/fit.html?to=2.0") == "removed doubtful"  // It passes through 1.5.
    expect anonymous().get("/counterpart/1.0.1/fit.html?to=2.0").text_at("missing_from") == "2.0"
  })
}

test "a copy takes over the corrections of a split page and of its topics" {
  with_server(() => {
    (olga, linalg) = (owner(), page("linalg.html", "<h1>linalg</h1>", ["solve", "norm"]))
    for name in ["1.0", "1.0.1"] { publish(olga, name, [linalg]) }
    publish(olga, "2.0", [
      page("solve.html", "<h1>solve</h1>", ["solve"]),
      page("norm.html", "<h1>norm</h1>", ["norm"]),
    ])
    doubt = `"from":{"release":"1.0.1","path":"linalg.html"}`
    expect olga.get("/releases/2.0/doubtful").body.contains(doubt)

    expect olga.put("/corrections/1.0/linalg.html?to=2.0", `{"path":"solve.html"}`).status() == 204
    expect olga.get("/releases/2.0/doubtful").body == `{"doubtful":[]}`
    expect counterpart("1.0.1/linalg.html") == "solve.html corrected"
    expect counterpart("1.0.1/linalg.html?topic=norm") == "norm.html"

    expect olga.put("/corrections/1.0/linalg.html?to=2.0&topic=norm", `{"path":null}`).status()
      == 204
    expect counterpart("1.0.1/linalg.html?topic=norm") == "removed undefined corrected"
    expect counterpart("1.0.1/linalg.html?topic=solve") == "solve.html corrected"
  })
}

fn publish_fit_and_regress() {
  publish(owner(), "1.0", [home, fit])
  publish(owner(), "2.0", [home, regress])
}

test "a patch doesn't cut off the page that a correction leads to" {
  with_server(() => {
    publish_fit_and_regress()
    correct("2.0/regress.html?to=1.0", "fit.html")
    _ = anonymous().get("/docs/1.0/fit.html")
    wait(6s)
    olga = owner()
    revision = upload(olga, "1.0.1", [home, fit])
    report = olga.get("/drafts/1.0.1/stranded")
    expect report.int_at("checked") == 1 and report.json_at("stranded") == "[]"
    expect approve(olga, "1.0.1", revision).status() == 204
    for _ in 0..2 {
      expect location("/docs/latest/fit.html") == "/docs/2.0/regress.html"
      expect counterpart("2.0/regress.html?to=1.0.1") == "fit.html corrected"
      expect olga.get("/corrections").int_at("corrections.size") == 1
      kill()
      start([])
    }

    expect olga.delete("/corrections/2.0/regress.html?to=1.0").status() == 204
    expect anonymous().get("/docs/latest/fit.html").status() == 410
  })
}

test "a correction joins the copies of both its pages, unless they have one of their own" {
  with_server(() => {
    publish_fit_and_regress()
    correct("1.0/fit.html?to=2.0", "regress.html")
    publish(owner(), "1.0.1", [home, fit])
    publish(owner(), "2.0rc1", [home, regress])
    for name in ["1.0", "1.0.1"] {
      expect counterpart("{name}/fit.html?to=2.0rc1") == "regress.html corrected"
      expect counterpart("2.0rc1/regress.html?to={name}") == "fit.html corrected"
    }

    correct("1.0/fit.html?to=2.0rc1", none)
    expect counterpart("1.0/fit.html?to=2.0rc1") == "removed corrected"
    expect counterpart("2.0rc1/regress.html?to=1.0") == "not_yet_added"
    expect counterpart("1.0/fit.html?to=2.0") == "regress.html corrected"
  })
}

test "a copy of the page that a correction leads to leaves sure links alone" {
  with_server(() => {
    for name in ["1.0", "1.0.1"] { publish(owner(), name, [home, fit, regress]) }
    publish(owner(), "2.0", [home, regress])
    correct("1.0/fit.html?to=2.0", "regress.html")
    expect counterpart("1.0/fit.html?to=1.0.1") == "fit.html"
    expect counterpart("1.0.1/regress.html?to=1.0") == "regress.html"
  })
}

test "a page that's rewritten is no copy of the one that a correction leads to" {
  with_server(() => {
    publish_fit_and_regress()
    correct("2.0/regress.html?to=1.0", "fit.html")
    publish(owner(), "1.5", [home, page("fit.html", prose("pulse"))])
    expect counterpart("1.5/fit.html?to=2.0") == "removed"
    expect counterpart("2.0/regress.html?to=1.5") == "not_yet_added"
    expect counterpart("1.0/fit.html?to=2.0") == "regress.html corrected"
  })
}

test "the report of doubts leaves out a link that a correction settles for a copy" {
  with_server(() => {
    olga = owner()
    publish(olga, "1.0", [home, fit])
    publish(olga, "2.0", [home, page("fit.html", regress.text)])
    _ = upload(olga, "1.0.1", [home, fit])
    expect olga.get("/drafts/1.0.1/doubtful").int_at("doubtful.size") == 2
    correct("2.0/fit.html?to=1.0", "fit.html")
    expect olga.get("/drafts/1.0.1/doubtful").int_at("doubtful.size") == 0
  })
}

const usages: List<samples.Page> = [
  home,
  page("a.html", prose("a"), ["usage"]),
  page("b.html", prose("b"), ["usage"]),
]

test "a topic's correction counts on the way back, and for copies" {
  with_server(() => {
    for name in ["1.0", "1.0.1"] { publish(owner(), name, usages) }
    publish(owner(), "2.0", [home, page("c.html", prose("c"), ["usage"])])
    correct("1.0/b.html?to=2.0&topic=usage", "c.html")
    for name in ["1.0", "1.0.1"] {
      expect counterpart("2.0/c.html?to={name}&topic=usage") == "b.html corrected"
      expect counterpart("2.0/c.html?to={name}") == "a.html doubtful"
    }
  })
}

test "a topic's correction leaves a sure answer alone on the way back" {
  with_server(() => {
    for name in ["1.0", "1.0.1"] { publish(owner(), name, usages) }
    publish(owner(), "2.0", usages[..2])
    correct("1.0/b.html?to=2.0&topic=usage", "a.html")
    expect counterpart("2.0/a.html?to=1.0&topic=usage") == "a.html"
  })
}
