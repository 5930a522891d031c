// Tests of the first start on data that an earlier build left.
import server/http { Request, Response }
import server/members
import server/saved_state
import server/saved_state_disk
import server/scenarios { anonymous, kill, start, wait }
import server/verbs { Verbs }
import ./linking { Evidence, Link, Links }
import ./main
import ./roles { Maintainer }
import ./samples { page, prose }
import ./scenes { correct, owner, publish }

with scenarios

// Stores the links as an earlier build did. It led sin.html to trig/cos.html, and lost tips.html.
fn age_links(by: Maintainer, request: Request) -> Response {
  database.write(request, by, (state, _) => {
    for pair in state.catalog.links.all().keys() {
      var by_path = copy state.catalog.links_between(pair.0, pair.1).by_path
      if by_path.swap_remove("tips.html") is not none {
        by_path["sin.html"] = Link {
          path: "trig/cos.html",
          is_doubtful: false,
          evidence: Evidence {},
        }
      }

      state.catalog.links.put(pair, Frozen.of(Links { by_path }))
    }

    http.empty(204)
  })
}

fn either_build() -> u8 {
  if Env.get("BUILD") != "old" { return main.main() }
  serve_aging() catch _ { return 1 }
  0
}

fn serve_aging() {
  with saved_state.Store = saved_state_disk.open(database) {
    http.serve(
      "127.0.0.1",
      8090,
      http.Config { staff_role: roles.maintainer },
      request => members.identify_caller(request, database.members()),
      http.coded_errors,
      router => router.write("POST /age", age_links),
      store: database.upkeep(),
    )
  }
}

// Each release after the first moves cos.html or moves it back, and drops or adds two other pages.
fn with_old_data(is_corrected: Bool, scene: fn()) {
  scenarios.run(either_build, settings: ["OWNER_NAME=olga", "OWNER_PASSWORD=olga password"], () => {
    (olga, template) = (owner(), prose("tw", 70))
    (cos, tips, guide) = (template + prose("cosw", 30), prose("p6w", 300), prose("g6w", 10_000))
    for name in ["1.0.0", "3.0.0"] {
      publish(olga, name, [
        page("sin.html", template + prose("sinw", 30), ["sin"]),
        page("cos.html", cos, ["cos"]),
        page("tips.html", tips),
        page("guide.html", guide),
      ])
    }

    for name in ["2.0.0", "4.0.0"] {
      publish(olga, name, [page("trig/cos.html", cos, ["cos"]), page("guide.html", guide + tips)])
    }

    if is_corrected { correct("1.0.0/sin.html?to=2.0.0", "trig/cos.html") }
    _ = anonymous().get("/docs/1.0.0/guide.html")
    wait(6s)
    kill()
    start(["BUILD=old"])
    expect olga.post("/age", "").status() == 204
    kill()
    scene()
  })
}

fn expect_mended_answers(is_corrected: Bool) {
  for (from, to) in [("1.0.0", "2.0.0"), ("3.0.0", "2.0.0"), ("3.0.0", "4.0.0")] {
    expect anonymous().get("/counterpart/{from}/tips.html?to={to}").text_at("path") == "guide.html"
    sin = anonymous().get("/counterpart/{from}/sin.html?to={to}")
    if is_corrected and from == "1.0.0" {
      expect sin.text_at("path") == "trig/cos.html"
    } else {
      expect sin.text_at("missing_from") == to
    }
  }
}

test "published releases get today's links at the first start, and keep corrections and visits" {
  is_corrected = each(false, true)
  with_old_data(is_corrected, () => {
    for is_first in [true, false] {
      since = scenarios.checkpoint()
      start(["BUILD=new"])
      expect since.was_logged("linking release") == is_first
      expect owner().get("/popular").json_at("addresses")
        == `[{"release":"1.0.0","path":"guide.html","visits":1}]`
      expect_mended_answers(is_corrected)
      kill()
    }
  })
}

test "whatever fails during that start, no reader gets an old link" {
  set_time_limit(120s)
  with_old_data(is_corrected: true, () => {
    simulate(() => start(["BUILD=new"]))
    expect_mended_answers(is_corrected: true)
  })
}
