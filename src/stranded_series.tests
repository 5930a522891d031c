// Tests of what the stranded report says about addresses under a series.
import server/scenarios { anonymous, wait }
import ./samples { page, prose }
import ./scenes { approve, correct, location, owner, publish, upload, with_server }

with scenarios

const fit = page("fit.html", prose("fitw"))
const tips = page("tips.html", prose("tipsw"))

fn visit_tips() {
  for _ in 0..5 {
    url = location("/docs/1.2/tips.html")
    expect anonymous().get(url).body == tips.text
  }

  wait(6s)
}

fn stranded_by(name: Str, pages: [samples.Page]) -> Text {
  _ = upload(owner(), name, pages)
  owner().get("/drafts/{name}/stranded").json_at("stranded")
}

fn tips_under(series: Str, today: Str, missing_from: Str) -> Text {
  "[\{\"release\":\"{series}\",\"path\":\"tips.html\",\"visits\":5,"
    + "\"leads_to\":\{\"release\":\"{today}\",\"path\":\"tips.html\"},"
    + "\"missing_from\":\"{missing_from}\"}]"
}

test "a patch that would strand an address under its series is reported, once" {
  with_server(() => {
    for name in ["1.2.0", "2.0.0"] { publish(owner(), name, [fit, tips]) }
    publish(owner(), "1.2.1rc1", [fit])
    visit_tips()
    expect stranded_by("1.2.1", [fit]) == tips_under("1.2", "1.2.0", "1.2.1")
    expect stranded_by("1.2.1", [fit, tips]) == "[]"
    expect stranded_by("1.3.0", [fit]) == tips_under("1", "1.2.0", "1.3.0")
  })
}

test "a draft whose name would take a series' address is reported for what it lacks" {
  with_server(() => {
    publish(owner(), "1.2.1", [fit, tips])
    visit_tips()
    expect stranded_by("1.2", [fit]) == tips_under("1.2", "1.2.1", "1.2")
    expect stranded_by("1.2", [fit, page("moved.html", tips.text)])
      == tips_under("1.2", "1.2.1", "1.2")
    expect stranded_by("1.2", [fit, tips]) == "[]"
  })
}

test "an address that's stranded under both `latest` and a series is listed under `latest`" {
  with_server(() => {
    publish(owner(), "1.2.0", [fit])
    publish(owner(), "1.3.0", [page("regress.html", prose("regressw"))])
    correct("1.3.0/regress.html?to=1.2.0", "fit.html")
    for _ in 0..3 {
      expect location("/docs/1/fit.html") == "/docs/1.3.0/regress.html"
    }

    wait(6s)
    expect stranded_by("1.2.1", [page("fit.html", prose("neww"))])
      == `[{"release":"latest","path":"fit.html","visits":3,`
        + `"leads_to":{"release":"1.3.0","path":"regress.html"},"missing_from":"1.3.0"}]`
  })
}

// What a release has of tips.html.
type Tips = kept | renamed | rewritten | dropped

fn Tips.pages(self) -> List<samples.Page> {
  match self {
    :kept => [fit, tips]
    :renamed => [fit, page("moved.html", tips.text)]
    :rewritten => [fit, page("tips.html", prose("otherw"))]
    :dropped => [fit]
  }
}

const names: List<Text> = ["1", "1.1.0", "1.2", "1.2.1rc1", "1.2.1", "1.3rc1", "2.0.0"]
type Index = Int where 0 <= it < 7

fn leads_somewhere(series: Str) -> Bool {
  anonymous().get("/docs/{series}/tips.html").status() is 200 | 302
}

// Publishes the draft, and compares its report with what readers then lose.
fn expect_true_forecast(draft: Str, revision: Str) {
  working = ["1", "1.0", "1.1", "1.2", "1.3", "2", "2.0"].filter(it => leads_somewhere(it))
  for name in working { _ = anonymous().with_cookies().get("/docs/{name}/tips.html") }
  wait(6s)
  report = owner().get("/drafts/{draft}/stranded")
  listed = List
    .filled_by(report.int_at("stranded.size"), i => "stranded.{i}")
    .filter(row => report.text_at("{row}.path") == "tips.html")
    .map(row => report.text_at("{row}.release"))
  published = names.filter(name => anonymous().get("/releases/{name}").status() == 200)

  expect approve(owner(), draft, revision).status() == 204
  lost = working.filter(it => not leads_somewhere(it))
  if not lost.is_empty() { expect not listed.is_empty() }
  for name in listed.filter(it => it != "latest" and not published.has(it)) {
    expect listed.size == 1 and lost.has(name)
  }
}

// Some of the releases are published, and one is a draft. One's tips.html may be corrected.
test "if publishing strands an address under any series, the report said so, and rightly" (
  drawn: [Tips?; 7],
  draft: (Index, Tips),
  corrected: (Index, Index),
) {
  set_time_limit(120s)
  with_server(() => {
    olga = owner()
    for i, choice in drawn {
      if i != draft.0 and choice is some(it) { publish(olga, names[i], it.pages()) }
    }

    revision = upload(olga, names[draft.0], draft.1.pages())
    (from, to) = (names[corrected.0], names[corrected.1])
    _ = olga.put(
      "/corrections/{from}/tips.html?to={to}",
      each(`{"path":null}`, `{"path":"fit.html"}`),
    )
    expect_true_forecast(names[draft.0], revision)
  })
}

test "a draft's correction can strand an address under a series that the draft isn't in" {
  with_server(() => {
    publish(owner(), "1.2.0", [fit, tips])
    publish(owner(), "1.2.1", Tips.renamed.pages())
    publish(owner(), "2.0.0", [fit, tips])
    revision = upload(owner(), "1.1.0", [fit, tips])
    correct("1.1.0/tips.html?to=1.2.1", none)
    correct("1.2.0/tips.html?to=2.0.0", "tips.html")
    publish(owner(), "1.3.0", [fit, tips])
    expect_true_forecast("1.1.0", revision)
    expect not leads_somewhere("1.2")
  })
}
