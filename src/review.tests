import server/scenarios { anonymous }
import ./samples { page, prose }
import ./scenes { approve, member, owner, publish, upload, with_server }

with scenarios

test "doubtful links are listed before and after publishing, until they're corrected" {
  with_server(() => {
    (olga, val) = (owner(), member("val", "volunteer"))
    publish(olga, "1", [
      page("p", prose("a")),
      page("rewritten", prose("b")),
      page("sure", prose("c")),
    ])
    revision = upload(val, "2", [
      page("copy1", prose("a")),
      page("copy2", prose("a")),
      page("rewritten", prose("d")),
      page("surely moved", prose("c")),
    ])

    expect val.get("/drafts/2/doubtful").status() == 403
    before = olga.get("/drafts/2/doubtful")
    expect before.int_at("doubtful.size") == 3  // p, and the rewritten page in each direction
    expect before.text_at("doubtful.0.to.path") == "copy1"
    expect before.json_at("doubtful.0.evidence.same_bytes") == "true"
    expect anonymous().get("/docs/2/copy1").status() == 404  // A preview publishes nothing.

    _ = olga.put("/corrections/1/rewritten?to=2", `{"path":"rewritten"}`)
    expect olga.get("/drafts/2/doubtful").int_at("doubtful.size") == 1
    expect approve(olga, "2", revision).status() == 204
    expect olga.get("/releases/2/doubtful").int_at("doubtful.size") == 1

    _ = olga.put("/corrections/1/p?to=2", `{"path":"copy2"}`)
    expect olga.get("/releases/1/doubtful").int_at("doubtful.size") == 0
    expect olga.get("/releases/nonsense/doubtful").status() == 404
  })
}
