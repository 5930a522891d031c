// Tests of what the stranded report says about addresses under a series.
import server/scenarios { anonymous, wait }
import ./samples { page, words }
import ./scenes { owner, publish, upload, with_server }

with scenarios

const fit = page("fit.html", words("fit", 60))
const tips = page("tips.html", words("tips", 60))

fn visit_tips() {
  for _ in 0..5 {
    url = anonymous().get("/docs/1.2/tips.html").header("location")
    expect anonymous().get(url).body == tips.text
  }

  wait(6s)
}

fn stranded_by(name: Str, pages: [samples.Page]) -> Text {
  _ = upload(owner(), name, pages)
  owner().get("/drafts/{name}/stranded").json_at("stranded")
}

fn tips_under(series: Str, today: Str, missing_from: Str) -> Text {
  "[\{\"release\":\"{series}\",\"path\":\"tips.html\",\"visits\":5,"
    + "\"leads_to\":\{\"release\":\"{today}\",\"path\":\"tips.html\"},"
    + "\"missing_from\":\"{missing_from}\"}]"
}

test "a patch that would strand an address under its series is reported, once" {
  with_server(() => {
    for name in ["1.2.0", "2.0.0"] { publish(owner(), name, [fit, tips]) }
    publish(owner(), "1.2.1rc1", [fit])
    visit_tips()
    expect stranded_by("1.2.1", [fit]) == tips_under("1.2", "1.2.0", "1.2.1")
    expect stranded_by("1.2.1", [fit, tips]) == "[]"
    expect stranded_by("1.3.0", [fit]) == tips_under("1", "1.2.0", "1.3.0")
  })
}

test "a draft whose name would take a series' address is reported for what it lacks" {
  with_server(() => {
    publish(owner(), "1.2.1", [fit, tips])
    visit_tips()
    expect stranded_by("1.2", [fit]) == tips_under("1.2", "1.2.1", "1.2")
    expect stranded_by("1.2", [fit, page("moved.html", tips.text)])
      == tips_under("1.2", "1.2.1", "1.2")
    expect stranded_by("1.2", [fit, tips]) == "[]"
  })
}
