// Tests, through the server, of the copies that a correction has in patches and prereleases.
import server/scenarios { anonymous, kill, start, wait }
import ./samples { page, prose }
import ./scenes { approve, correct, counterpart, location, owner, publish, upload, with_server }

with scenarios

const home = page("index.html", "<p>Welcome to the manual of this library and its many parts.</p>")
const fit = page("fit.html", "<p>Fit a line to points by least squares and read off the slope.</p>")
const patched = page("fit.html", fit.text + "<p>Patched.</p>")

const regress = page(
  "regress.html",
  "<p>Regression models estimate coefficients from observed samples with error bars.</p>",
)

fn correct_fit_then_patch() {
  olga = owner()
  publish(olga, "1.0", [home, fit])
  publish(olga, "2.0", [home, regress])
  expect olga.put("/corrections/1.0/fit.html?to=2.0", `{"path":"regress.html"}`).status() == 204
  publish(olga, "1.0.1", [home, patched])
}

test "a patch release keeps a correction, in both directions and after a restart" {
  with_server(() => {
    correct_fit_then_patch()
    for _ in 0..2 {
      for address in ["/docs/latest/fit.html", "/go/1.0.1/fit.html"] {
        expect location(address) == "/docs/2.0/regress.html"
      }

      expect counterpart("1.0.1/fit.html") == "regress.html corrected"
      expect counterpart("2.0/regress.html?to=1.0.1") == "fit.html corrected"
      expect counterpart("1.0/fit.html?to=1.0.1") == "fit.html"
      kill()
      start([])
    }
  })
}

test "copies follow the nearest correction, until it's withdrawn or their page is in doubt" {
  with_server(() => {
    correct_fit_then_patch()
    olga = owner()
    publish(olga, "1.0.2", [home, patched])
    publish(olga, "3.0", [home, regress])
    expect location("/docs/latest/fit.html") == "/docs/3.0/regress.html"
    expect olga.get("/corrections").int_at("corrections.size") == 1

    expect olga.put("/corrections/1.0.1/fit.html?to=2.0", `{"path":"index.html"}`).status() == 204
    expect counterpart("1.0/fit.html?to=2.0") == "regress.html corrected"
    expect counterpart("1.0.1/fit.html?to=2.0") == "index.html corrected"
    expect counterpart("1.0.2/fit.html?to=2.0") == "index.html corrected"
    expect olga.delete("/corrections/1.0.2/fit.html?to=2.0").status() == 404
    expect olga.delete("/corrections/1.0.1/fit.html?to=2.0").status() == 204
    for name in ["1.0", "1.0.1", "1.0.2"] {
      expect counterpart("{name}/fit.html?to=2.0") == "regress.html corrected"
    }

    pulse = page("fit.html", "<p>Athletes measure their heart rate during a long run uphill.</p>")
    publish(olga, "1.5", [home, pulse])
    expect counterpart("1.5/fit.html?to=2.0") == "removed"
    expect counterpart("1.0.2/fit.html?to=2.0") == "regress.html corrected"

    expect olga.delete("/corrections/1.0/fit.html?to=2.0").status() == 204
    expect counterpart("1.0.1/fit.html?to=2.0") == "removed doubtful"  // It passes through 1.5.
    expect anonymous().get("/counterpart/1.0.1/fit.html?to=2.0").text_at("missing_from") == "2.0"
  })
}

test "a copy takes over the corrections of a split page and of its topics" {
  with_server(() => {
    (olga, linalg) = (owner(), page("linalg.html", "<h1>linalg</h1>", ["solve", "norm"]))
    for name in ["1.0", "1.0.1"] { publish(olga, name, [linalg]) }
    publish(olga, "2.0", [
      page("solve.html", "<h1>solve</h1>", ["solve"]),
      page("norm.html", "<h1>norm</h1>", ["norm"]),
    ])
    doubt = `"from":{"release":"1.0.1","path":"linalg.html"}`
    expect olga.get("/releases/2.0/doubtful").body.contains(doubt)

    expect olga.put("/corrections/1.0/linalg.html?to=2.0", `{"path":"solve.html"}`).status() == 204
    expect olga.get("/releases/2.0/doubtful").body == `{"doubtful":[]}`
    expect counterpart("1.0.1/linalg.html") == "solve.html corrected"
    expect counterpart("1.0.1/linalg.html?topic=norm") == "norm.html"

    expect olga.put("/corrections/1.0/linalg.html?to=2.0&topic=norm", `{"path":null}`).status()
      == 204
    expect counterpart("1.0.1/linalg.html?topic=norm") == "removed undefined corrected"
    expect counterpart("1.0.1/linalg.html?topic=solve") == "solve.html corrected"
  })
}

fn publish_fit_and_regress() {
  publish(owner(), "1.0", [home, fit])
  publish(owner(), "2.0", [home, regress])
}

test "a patch doesn't cut off the page that a correction leads to" {
  with_server(() => {
    publish_fit_and_regress()
    correct("2.0/regress.html?to=1.0", "fit.html")
    _ = anonymous().get("/docs/1.0/fit.html")
    wait(6s)
    olga = owner()
    revision = upload(olga, "1.0.1", [home, fit])
    report = olga.get("/drafts/1.0.1/stranded")
    expect report.int_at("checked") == 1 and report.json_at("stranded") == "[]"
    expect approve(olga, "1.0.1", revision).status() == 204
    for _ in 0..2 {
      expect location("/docs/latest/fit.html") == "/docs/2.0/regress.html"
      expect counterpart("2.0/regress.html?to=1.0.1") == "fit.html corrected"
      expect olga.get("/corrections").int_at("corrections.size") == 1
      kill()
      start([])
    }

    expect olga.delete("/corrections/2.0/regress.html?to=1.0").status() == 204
    expect anonymous().get("/docs/latest/fit.html").status() == 410
  })
}

test "a correction joins the copies of both its pages, unless they have one of their own" {
  with_server(() => {
    publish_fit_and_regress()
    correct("1.0/fit.html?to=2.0", "regress.html")
    publish(owner(), "1.0.1", [home, fit])
    publish(owner(), "2.0rc1", [home, regress])
    for name in ["1.0", "1.0.1"] {
      expect counterpart("{name}/fit.html?to=2.0rc1") == "regress.html corrected"
      expect counterpart("2.0rc1/regress.html?to={name}") == "fit.html corrected"
    }

    correct("1.0/fit.html?to=2.0rc1", none)
    expect counterpart("1.0/fit.html?to=2.0rc1") == "removed corrected"
    expect counterpart("2.0rc1/regress.html?to=1.0") == "not_yet_added"
    expect counterpart("1.0/fit.html?to=2.0") == "regress.html corrected"
  })
}

test "a copy of the page that a correction leads to leaves sure links alone" {
  with_server(() => {
    for name in ["1.0", "1.0.1"] { publish(owner(), name, [home, fit, regress]) }
    publish(owner(), "2.0", [home, regress])
    correct("1.0/fit.html?to=2.0", "regress.html")
    expect counterpart("1.0/fit.html?to=1.0.1") == "fit.html"
    expect counterpart("1.0.1/regress.html?to=1.0") == "regress.html"
  })
}

test "a page that's rewritten is no copy of the one that a correction leads to" {
  with_server(() => {
    publish_fit_and_regress()
    correct("2.0/regress.html?to=1.0", "fit.html")
    publish(owner(), "1.5", [home, page("fit.html", prose("pulse"))])
    expect counterpart("1.5/fit.html?to=2.0") == "removed"
    expect counterpart("2.0/regress.html?to=1.5") == "not_yet_added"
    expect counterpart("1.0/fit.html?to=2.0") == "regress.html corrected"
  })
}

const usages: List<samples.Page> = [
  home,
  page("a.html", prose("a"), ["usage"]),
  page("b.html", prose("b"), ["usage"]),
]

test "a topic's correction counts on the way back, and for copies" {
  with_server(() => {
    for name in ["1.0", "1.0.1"] { publish(owner(), name, usages) }
    publish(owner(), "2.0", [home, page("c.html", prose("c"), ["usage"])])
    correct("1.0/b.html?to=2.0&topic=usage", "c.html")
    for name in ["1.0", "1.0.1"] {
      expect counterpart("2.0/c.html?to={name}&topic=usage") == "b.html corrected"
      expect counterpart("2.0/c.html?to={name}") == "a.html doubtful"
    }
  })
}

test "a topic's correction leaves a sure answer alone on the way back" {
  with_server(() => {
    for name in ["1.0", "1.0.1"] { publish(owner(), name, usages) }
    publish(owner(), "2.0", usages[..2])
    correct("1.0/b.html?to=2.0&topic=usage", "a.html")
    expect counterpart("2.0/a.html?to=1.0&topic=usage") == "a.html"
  })
}
