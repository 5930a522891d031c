import tasks
import server/scenarios { anonymous, kill, Reply, start, wait }
import ./samples { manifest_json, page, prose }
import ./scenes { correct, location, member, owner, publish, upload, with_server }

with scenarios

test "only a maintainer makes, lists and withdraws corrections, and only between real files" {
  with_server(() => {
    (mia, val) = (member("mia", "maintainer"), member("val", "volunteer"))
    publish(mia, "1", [page("p", "p")])
    publish(mia, "2", [page("q", "q")])
    expect anonymous().put("/corrections/1/p?to=2", `{"path":"q"}`).status() == 401
    expect val.put("/corrections/1/p?to=2", `{"path":"q"}`).status() == 403
    expect mia.put("/corrections/1/p?to=2", `{"path":"p"}`).status() == 404
    expect mia.put("/corrections/1/q?to=2", `{"path":"q"}`).status() == 404
    expect mia.put("/corrections/1/p?to=3", `{"path":null}`).status() == 404
    expect mia.put("/corrections/1/p?to=1", `{"path":"p"}`).status() == 400
    expect mia.put("/corrections/1/p?to=2", `{}`).status() == 400
    expect mia.put("/corrections/1/p?to=2&topic=", `{"path":"q"}`).status() == 400

    expect mia.put("/corrections/1/p?to=2", `{"path":"q"}`).status() == 204
    expect mia.put("/corrections/1/p?to=2&topic=t", `{"path":null}`).status() == 204
    first = mia.get("/corrections?limit=1")
    expect first.text_at("corrections.0.to_path") == "q"
      and first.text_at("corrections.0.made_by") == "mia"
    expect mia.get("/corrections?cursor={first.text_at("next")}").text_at("corrections.0.topic")
      == "t"

    expect val.delete("/corrections/1/p?to=2").status() == 403
    expect mia.delete("/corrections/1/p?to=2").status() == 204
    expect mia.delete("/corrections/1/p?to=2").status() == 404
  })
}

test "a volunteer can't undo a correction by replacing or discarding a draft" {
  with_server(() => {
    (olga, val) = (owner(), member("val", "volunteer"))
    publish(olga, "1", [page("p", "p")])
    _ = upload(val, "2", [page("q", "q")])
    expect olga.put("/corrections/1/p?to=2", `{"path":"q"}`).status() == 204

    expect val.put("/drafts/2", manifest_json([page("q", "q"), page("r", "r")])).status() == 200
    expect val.put("/drafts/2", manifest_json([page("r", "r")])).text_at("error")
      == "has_corrections"
    expect val.delete("/drafts/2").text_at("error") == "has_corrections"
    expect olga.get("/corrections").int_at("corrections.size") == 1

    expect olga.put("/drafts/2", manifest_json([page("r", "r")])).status() == 200
    expect olga.get("/corrections").int_at("corrections.size") == 0
  })
}

test "a correction of a folder's address is one of its index.html, and no cache hides it" {
  with_server(() => {
    olga = owner()
    publish(olga, "1", [page("api/index.html", "p")])
    publish(olga, "2", [page("q", "q")])
    gone = anonymous().get("/go/1/api/index.html")
    expect olga.put("/corrections/1/api/?to=2", `{"path":"q"}`).status() == 204
    found = anonymous().get("/go/1/api/index.html")
    expect gone.status() == 410 and found.header("location") == "/docs/2/q"
    expect gone.header("cache-control") == "no-cache"
      and found.header("cache-control") == "no-cache"
  })
}

test "if a draft is discarded as it's corrected, just one of the two succeeds" {
  with_server(() => {
    (olga, val) = (owner(), member("val", "volunteer"))
    publish(olga, "1", [page("p", "p")])
    _ = upload(val, "2", [page("q", "q")])
    (corrected, discarded) = simulate(
      only: [],
      () => tasks.all(
        () => olga.put("/corrections/1/p?to=2", `{"path":"q"}`).status(),
        () => val.delete("/drafts/2").status(),
      ),
    )

    listed = olga.get("/corrections").int_at("corrections.size")
    expect (corrected, discarded, listed) is (204, 409, 1) | (404, 204, 0)
  })
}

// Each correction on a page of the list, without who made it and when.
fn listed(reply: Reply) -> List<Text> {
  List.filled_by(reply.int_at("corrections.size"), i => {
    fields = ["release", "path", "topic", "to", "to_path"]
    fields.map(field => reply.json_at("corrections.{i}.{field}")).join(" ")
  })
}

fn expect_three_corrections() {
  first = owner().get("/corrections?limit=2")
  expect listed(first)
    == [`"10.0.0" "b.html" null "2.0.0" "a.html"`, `"2.0.0" "a.html" null "10.0.0" null`]
  second = owner().get("/corrections?limit=2&cursor={first.text_at("next")}")
  expect listed(second) == [`"2.0.0" "a.html" "x" "10.0.0" "b.html"`]
  expect second.json_at("next") == "null"

  expect anonymous().get("/go/2.0.0/a.html").status() == 410
  expect location("/go/2.0.0/a.html?topic=x") == "/docs/10.0.0/b.html"
  expect location("/go/10.0.0/b.html?to=2.0.0") == "/docs/2.0.0/a.html"
}

test "corrections are listed by their names' bytes, and a restart keeps them and links nothing" {
  with_server(() => {
    pages = [page("a.html", prose("a"), ["x"]), page("b.html", prose("b"))]
    for name in ["2.0.0", "10.0.0"] { publish(owner(), name, pages) }
    correct("2.0.0/a.html?to=10.0.0&topic=x", "b.html")
    correct("2.0.0/a.html?to=10.0.0", none)
    correct("10.0.0/b.html?to=2.0.0", "a.html")
    if each(false, true) {
      _ = anonymous().get("/docs/2.0.0/b.html")
      _ = upload(owner(), "11.0.0", pages)
      wait(6s)
      kill()
      since = scenarios.checkpoint()
      start([])
      expect not since.was_logged("linking release")
      expect owner().get("/popular").json_at("addresses")
        == `[{"release":"2.0.0","path":"b.html","visits":1}]`
      expect owner().get("/drafts").json_at("drafts") == `["11.0.0"]`
    }

    expect_three_corrections()
  })
}
