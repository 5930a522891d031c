// Tests of where readers are led when pages are merged, renamed or moved.
import server/scenarios { anonymous, wait }
import ./samples { Page, page, prose }
import ./scenes { approve, correct, counterpart, location, owner, publish, upload, with_server }

with scenarios

fn publish_merged_tips() {
  (tips, guide) = (prose("p6w", 300), prose("g6w", 10_000))
  publish(owner(), "1.0.0", [page("tips.html", tips), page("guide.html", guide)])
  publish(owner(), "2.0.0", [page("guide.html", guide + tips)])
}

test "a page that's merged, word for word, into a long one leads there" {
  with_server(() => {
    publish_merged_tips()
    expect location("/docs/latest/tips.html") == "/docs/2.0.0/guide.html"
  })
}

test "a link by own text is reported until it's corrected, and the way back stays as it was" {
  with_server(() => {
    publish_merged_tips()
    report = owner().get("/releases/2.0.0/doubtful")
    expect report.int_at("doubtful.size") == 1
    expect report.json_at("doubtful.0.from") == `{"release":"1.0.0","path":"tips.html"}`
    expect report.json_at("doubtful.0.to") == `{"release":"2.0.0","path":"guide.html"}`
    expect report.int_at("doubtful.0.evidence.own_text_percent") == 100

    correct("1.0.0/tips.html?to=2.0.0", "guide.html")
    expect owner().get("/releases/2.0.0/doubtful").json_at("doubtful") == "[]"
    expect counterpart("1.0.0/tips.html") == "guide.html corrected"
    expect counterpart("2.0.0/guide.html?to=1.0.0") == "guide.html"
  })
}

test "thirty pages that become one all lead to it, and so do those that it splits into" {
  with_server(() => {
    parts = List.filled_by(30, i => page("p{i}.html", prose("p{i}w", 300)))
    for name in ["1.0.0", "3.0.0"] { publish(owner(), name, parts) }
    publish(owner(), "2.0.0", [page("all.html", parts.map(it => it.text).join(""))])
    for name in ["1.0.0", "3.0.0"] {
      for it in parts {
        expect location("/go/{name}/{it.path}?to=2.0.0") == "/docs/2.0.0/all.html"
      }
    }
  })
}

test "pages that share a long section are followed when they're renamed, but not when dropped" {
  with_server(() => {
    base = prose("basew", 5_000)
    classes = List.filled_by(30, i => page("c{i}.html", "<p>{prose("c{i}w")}{base}"))
    others = List.filled_by(200, i => page("p{i}.html", "<p>{prose("p{i}w")}"))
    publish(owner(), "1.0.0", classes + others)
    if each(false, true) {
      publish(owner(), "2.0.0", classes[1..] + others)
      expect anonymous().get("/docs/latest/c0.html").status() == 410
      return
    }

    renamed = List.filled_by(30, i => page("d{i}.html", "{classes[i].text}\n"))
    publish(owner(), "2.0.0", renamed + others)
    for i in 0..30 {
      expect location("/docs/latest/c{i}.html") == "/docs/2.0.0/d{i}.html"
    }
  })
}

const sin = page("sin.html", prose("tw", 70) + prose("sinw", 30), ["sin"])
const cos = page("cos.html", prose("tw", 70) + prose("cosw", 30), ["cos"])

test "a removed page is gone and reported, though one from the same template has moved" {
  with_server(() => {
    olga = owner()
    publish(olga, "1.0.0", [sin, cos])
    _ = anonymous().get("/docs/1.0.0/sin.html")
    wait(6s)
    revision = upload(olga, "2.0.0", [page("trig/cos.html", cos.text + each("", "\n"), ["cos"])])
    report = olga.get("/drafts/2.0.0/stranded")
    expect report.int_at("stranded.size") == 1
    expect report.json_at("stranded.0").starts_with(`{"release":"1.0.0","path":"sin.html",`)

    expect approve(olga, "2.0.0", revision).status() == 204
    expect anonymous().get("/docs/latest/sin.html").status() == 410
    answer = anonymous().get("/counterpart/1.0.0/cos.html")
    expect answer.text_at("path") == "trig/cos.html" and answer.json_at("doubtful") == "false"
  })
}

test "a page that's merged into one that moves leads there" {
  with_server(() => {
    publish(owner(), "1.0.0", [sin, cos])
    merged = page("trig/cos.html", cos.text + prose("sinw", 30), ["cos", "sin"])
    publish(owner(), "2.0.0", [merged])
    expect location("/docs/latest/{each(sin.path, cos.path)}") == "/docs/2.0.0/trig/cos.html"
  })
}

test "a removed page leads, doubtfully, to one that moves onto its path, until that's corrected" {
  with_server(() => {
    (first, second) = (prose("tw", 200) + prose("aw"), prose("tw", 200) + prose("bw"))
    publish(owner(), "1.0.0", [page("ch1.html", first), page("ch2.html", second)])
    publish(owner(), "2.0.0", [page("ch1.html", second)])
    expect counterpart("1.0.0/ch1.html") == "ch1.html doubtful"
    expect counterpart("1.0.0/ch2.html") == "ch1.html"

    correct("1.0.0/ch1.html?to=2.0.0", none)
    expect anonymous().get("/go/1.0.0/ch1.html").status() == 410
    expect location("/docs/latest/ch1.html") == "/docs/2.0.0/ch1.html"
  })
}
