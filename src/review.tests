import server/scenarios { anonymous, wait }
import ./samples { manifest_json, page, prose }
import ./scenes { approve, correct, location, member, owner, publish, upload, with_server }

with scenarios

test "doubtful links are listed before and after publishing, until they're corrected" {
  with_server(() => {
    (olga, val) = (owner(), member("val", "volunteer"))
    publish(olga, "1", [
      page("p", prose("a")),
      page("rewritten", prose("b")),
      page("sure", prose("c")),
    ])
    revision = upload(val, "2", [
      page("copy1", prose("a")),
      page("copy2", prose("a")),
      page("rewritten", prose("d")),
      page("surely moved", prose("c")),
    ])

    expect val.get("/drafts/2/doubtful").status() == 403
    before = olga.get("/drafts/2/doubtful")
    expect before.int_at("doubtful.size") == 3  // p, and the rewritten page in each direction
    expect before.text_at("doubtful.0.to.path") == "copy1"
    expect before.json_at("doubtful.0.evidence.same_bytes") == "true"
    expect anonymous().get("/docs/2/copy1").status() == 404  // A preview publishes nothing.

    _ = olga.put("/corrections/1/rewritten?to=2", `{"path":"rewritten"}`)
    expect olga.get("/drafts/2/doubtful").int_at("doubtful.size") == 1
    expect approve(olga, "2", revision).status() == 204
    expect olga.get("/releases/2/doubtful").int_at("doubtful.size") == 1

    _ = olga.put("/corrections/1/p?to=2", `{"path":"copy2"}`)
    expect olga.get("/releases/1/doubtful").int_at("doubtful.size") == 0
    expect olga.get("/releases/nonsense/doubtful").status() == 404
  })
}

test "the report of doubts leaves out a link that a correction settles for a copy" {
  with_server(() => {
    (olga, home, fit) = (owner(), page("index.html", prose("home")), page("fit.html", prose("fit")))
    publish(olga, "1.0", [home, fit])
    publish(olga, "2.0", [home, page("fit.html", prose("regress"))])
    _ = upload(olga, "1.0.1", [home, fit])
    expect olga.get("/drafts/1.0.1/doubtful").int_at("doubtful.size") == 2
    correct("2.0/fit.html?to=1.0", "fit.html")
    expect olga.get("/drafts/1.0.1/doubtful").int_at("doubtful.size") == 0
  })
}

test "a maintainer sees what a draft would strand, most popular first, and rescues an address" {
  with_server(() => {
    olga = owner()
    publish(olga, "1", ["faq", "intro", "moved", "unread"].map(name => page(name, prose(name))))
    for path in ["faq", "intro", "intro", "moved", "moved", "moved"] {
      _ = anonymous().get("/docs/1/{path}")
    }

    wait(6s)
    _ = upload(olga, "2", [page("here", prose("moved")), page("start", prose("start"))])

    report = olga.get("/drafts/2/stranded")
    expect report.int_at("stranded.size") == 2 and report.text_at("stranded.1.path") == "faq"
    expect report.json_at("stranded.0")
      == `{"release":"1","path":"intro","visits":2,"leads_to":{"release":"1","path":"intro"},"missing_from":"2"}`

    second = olga.get("/drafts/2/stranded?top=1&skip=1")
    expect second.text_at("stranded.0.path") == "intro"
    expect (second.int_at("checked"), second.int_at("unchecked")) == (1, 1)

    _ = olga.put("/corrections/1/intro?to=2", `{"path":"start"}`)
    expect olga.get("/drafts/2/stranded").int_at("stranded.size") == 1
    expect approve(olga, "2", report.text_at("revision")).status() == 204
    expect location("/docs/latest/intro") == "/docs/2/start"
    expect anonymous().get("/docs/latest/faq").status() == 410
  })
}

test "a draft can't be previewed until it has all of its files" {
  with_server(() => {
    olga = owner()
    _ = olga.put("/drafts/1", manifest_json([page("a", "a")]))
    expect olga.get("/drafts/1/{each("stranded", "doubtful")}").text_at("error") == "incomplete"
  })
}

test "both reports count the corrections that a draft, or the release before it, takes over" {
  with_server(() => {
    olga = owner()
    pages = [page("intro", prose("intro")), page("rewritten", prose("a"))]
    for name in ["1", "1.1"] { publish(olga, name, pages) }
    _ = anonymous().get("/docs/1.1/intro")
    wait(6s)
    revision = upload(olga, "2", [page("start", prose("start")), page("rewritten", prose("b"))])
    expect olga.get("/drafts/2/stranded").int_at("stranded.size") == 1
    expect olga.get("/drafts/2/doubtful").int_at("doubtful.size") == 2

    _ = olga.put("/corrections/1/intro?to=2", `{"path":"start"}`)
    _ = olga.put("/corrections/1/rewritten?to=2", `{"path":"rewritten"}`)
    expect olga.get("/drafts/2/stranded").int_at("stranded.size") == 0
    expect olga.get("/drafts/2/doubtful").int_at("doubtful.size") == 0
    expect approve(olga, "2", revision).status() == 204

    _ = upload(olga, "1.2", pages)
    expect olga.get("/drafts/1.2/stranded").int_at("stranded.size") == 0
    expect olga.get("/drafts/1.2/doubtful").int_at("doubtful.size") == 0

    // This one cuts 1.1's pages off from the corrected ones.
    _ = upload(olga, "1.0.1", [page("other", prose("other"))])
    expect olga.get("/drafts/1.0.1/stranded").text_at("stranded.0.release") == "1.1"
  })
}

test "a draft's corrections have no copies for readers until it's published" {
  with_server(() => {
    (olga, p) = (owner(), page("p", prose("p")))
    publish(olga, "1.1", [p])
    publish(olga, "2", [page("q", prose("q"))])
    revision = upload(olga, "1", [p])
    expect olga.put("/corrections/1/p?to=2", `{"path":"q"}`).status() == 204
    expect anonymous().get("/go/1.1/p").status() == 410
    expect anonymous().get("/go/2/q?to=1.1").status() == 404

    expect approve(olga, "1", revision).status() == 204
    expect location("/go/1.1/p") == "/docs/2/q"
    expect location("/go/2/q?to=1.1") == "/docs/1.1/p"
  })
}

test "a draft that would strand an address under /docs/latest, and no other, is reported" {
  with_server(() => {
    (olga, fit) = (owner(), page("fit", prose("fit")))
    for name in ["0.9", "1"] { publish(olga, name, [fit]) }
    publish(olga, "2", [page("regress", prose("regress"))])
    _ = olga.put("/corrections/2/regress?to=1", `{"path":"fit"}`)
    for _ in 0..2 { expect location("/docs/latest/fit") == "/docs/2/regress" }

    _ = anonymous().get("/docs/0.9/fit")
    wait(6s)
    revision = upload(olga, "1.0.1", [page("fit", prose("rewritten"))])
    expect olga.get("/drafts/1.0.1/stranded").json_at("stranded")
      == `[{"release":"latest","path":"fit","visits":2,`
        + `"leads_to":{"release":"2","path":"regress"},"missing_from":"2"}]`

    _ = olga.put("/corrections/1.0.1/fit?to=2", `{"path":"regress"}`)
    expect olga.get("/drafts/1.0.1/stranded").int_at("stranded.size") == 0
    expect approve(olga, "1.0.1", revision).status() == 204
    expect location("/docs/latest/fit") == "/docs/2/regress"
  })
}

// Three releases, of which one is a draft. Each has a page q, and maybe a page p in some wording.
// A correction joins one release's p to another's q.
type Index = Int where 0 <= it <= 2
type Wording = first | second
data Story { wordings: [Wording?; 3], corrected: (Index, Index), is_from_q: Bool }

fn Story.pages(self, index: Index) -> List<samples.Page> {
  q = page("q", prose("q"))
  if @wordings[index] is some(wording) { [page("p", prose(wording.name)), q] } else { [q] }
}

test "if publishing cuts any reader off from the latest release, the report said so" (
  story: Story,
) {
  set_time_limit(120s)
  with_server(() => {
    (olga, draft) = (owner(), each(0..3))
    for index in 0..3 {
      if index != draft { publish(olga, "{index}", story.pages(index)) }
    }

    revision = upload(olga, "{draft}", story.pages(draft))
    (with_p, with_q) = story.corrected
    _ = if story.is_from_q {
      olga.put("/corrections/{with_q}/q?to={with_p}", `{"path":"p"}`)
    } else {
      olga.put("/corrections/{with_p}/p?to={with_q}", `{"path":"q"}`)
    }

    addresses: List<Text> = ["/docs/latest/p", "/go/0/p", "/go/1/p", "/go/2/p"]
    working = addresses.filter(address => anonymous().get(address).status() == 302)
    wait(6s)
    is_reported = olga.get("/drafts/{draft}/stranded").int_at("stranded.size") > 0
    expect approve(olga, "{draft}", revision).status() == 204
    if working.any(address => anonymous().get(address).status() != 302) { expect is_reported }
  })
}
