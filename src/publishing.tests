import tasks
import server/scenarios { anonymous }
import ./samples { manifest_json, page }
import ./scenes { approve, member, owner, publish, upload, with_server }

with scenarios

test "only a maintainer publishes, and only the complete draft that they reviewed" {
  with_server(() => {
    (olga, val) = (owner(), member("val", "volunteer"))
    reviewed = upload(val, "1", [page("a", "good")])
    expect approve(val, "1", reviewed).status() == 403

    replaced = val.put("/drafts/1", manifest_json([page("a", "other")])).text_at("revision")
    expect approve(olga, "1", replaced).text_at("error") == "incomplete"
    _ = val.call_with_bytes("PUT", "/drafts/1/files/a", "other")
    expect approve(olga, "1", reviewed).text_at("error") == "wrong_revision"
    expect approve(olga, "1", replaced).status() == 204
  })
}

test "a published version can't be replaced or discarded, under any spelling" {
  with_server(() => {
    olga = owner()
    rival = upload(olga, "1.2.0", [page("a", "rival")])
    publish(olga, "1.2", [page("a", "first")])
    expect approve(olga, "1.2.0", rival).text_at("error") == "published"
    expect olga.put("/drafts/1.2", manifest_json([page("a", "rival")])).status() == 409
    expect olga.delete("/drafts/1.2").status() == 404
    expect anonymous().get("/docs/1.2/a").body == "first"
  })
}

test "when a draft is replaced as it's published, readers get the reviewed bytes or nothing" {
  with_server(() => {
    olga = owner()
    _ = upload(olga, "2", [page("a", "other")])
    reviewed = upload(olga, "1", [page("a", "good")])
    (published, replaced) = simulate(
      only: [],
      () => tasks.all(
        () => approve(olga, "1", reviewed).status(),
        () => olga.put("/drafts/1", manifest_json([page("a", "other")])).status(),
      ),
    )

    reply = anonymous().get("/docs/1/a")
    if published == 204 {
      expect replaced == 409 and reply.body == "good"
    } else {
      expect (published, replaced, reply.status()) == (409, 200, 404)
    }
  })
}

test "a repeat of a publication under the same idempotency key gets the same answer" {
  with_server(() => {
    revision = upload(owner(), "1", [page("a", "a")])
    olga = owner().with_header("idempotency-key", "k")
    for _ in 0..2 { expect approve(olga, "1", revision).status() == 204 }
    expect approve(owner(), "1", revision).status() == 404
  })
}
