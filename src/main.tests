// Tests of the server as a whole.
import tasks
import server/access_test { Customer }
import server/request_search
import server/scenarios { Reply, TestClient, anonymous }
import ./samples { manifest_json, page, prose }
import ./scenes { approve, member, owner, publish, upload, with_server }

with scenarios

// Each customer gets a published release, a corrected draft and a draft that lacks a file.
fn set_up(name: Str) -> Customer {
  (maintainer, volunteer) = (member(name, "maintainer"), member("{name}2", "volunteer"))
  major = name.bytes.sum(byte => Int(byte))
  publish(maintainer, "{major}.0", [page("a", "old {name}"), page("b", "b")])
  _ = upload(volunteer, "{major}.1", [page("a", "new {name}")])
  _ = maintainer.put("/corrections/{major}.0/a?to={major}.1", `{"path":null}`)
  _ = maintainer.delete("/corrections/{major}.0/a?to={major}.1")
  _ = maintainer.put("/corrections/{major}.0/b?to={major}.1", `{"path":"a"}`)
  _ = volunteer.put("/drafts/{major}.2", manifest_json([page("a", "unsent")]))
  Customer { people: [maintainer, volunteer] }
}

// This sends thousands of generated requests, and fails if one breaks a rule in state.stet, causes
// a panic or gets a 500.
test "no sequence of requests breaks a rule" (seed: request_search.Seed) {
  set_time_limit(5m)
  request_search.run(with_server, seed, set_up)
}

test "strangers and members below a route's role are refused" {
  with_server(() => {
    (reader, volunteer) = (member("rae", "reader"), member("val", "volunteer"))
    for_volunteers =
      "GET /drafts,GET /drafts/1,PUT /drafts/1,DELETE /drafts/1,PUT /drafts/1/files/a"
    for_maintainers = "POST /drafts/1/publish,GET /drafts/1/stranded,GET /drafts/1/doubtful,"
      + "GET /releases/1/doubtful,GET /popular,PUT /members/rae/role,"
      + "GET /corrections,PUT /corrections/1/a?to=2,DELETE /corrections/1/a?to=2"
    for route in "{for_volunteers},{for_maintainers}".split(',') {
      expect status_of(anonymous(), route) == 401 and status_of(reader, route) == 403
    }

    for route in for_maintainers.split(',') { expect status_of(volunteer, route) == 403 }
  })
}

fn status_of(client: TestClient, route: Str) -> Int {
  (method, path) = route.cut(' ')
  client.call(method, path else panic("a route has a path"), "").status()
}

fn send_and_publish(client: TestClient, revision: Str) -> Reply {
  _ = client.call_with_bytes("PUT", "/drafts/2/files/q", prose("a") + "edited")
  approve(client, "2", revision)
}

// This runs many times, with a crash, a power loss, a full disk or a failed sync at each write.
test "whatever fails, a release is either whole and linked or not there at all" {
  set_time_limit(120s)
  with_server(() => {
    olga = owner()
    publish(olga, "1", [page("p", prose("a"))])
    revision =
      olga.put("/drafts/2", manifest_json([page("q", prose("a") + "edited")])).text_at("revision")
    reply = simulate(() => send_and_publish(olga, revision))

    if anonymous().get("/releases").text_at("latest") != "2" {
      expect reply.end is not :status(204)
      expect anonymous().get("/docs/2/q").status() == 404
      expect send_and_publish(olga, revision).status() == 204
    }

    expect anonymous().get("/docs/1/p").body == prose("a")
    expect anonymous().get("/docs/2/q").body == prose("a") + "edited"
    expect anonymous().get("/counterpart/1/p").text_at("path") == "q"
  })
}

test "releases that are published at the same time are all linked to their true neighbors" {
  with_server(() => {
    (olga, names) = (owner(), ["2", "3", "4"])
    publish(olga, "1", [page("p1", prose("a"))])
    revisions = names.map(name => upload(olga, name, [page("p{name}", prose("a"))]))
    replies =
      simulate(only: [], () => tasks.map_index(3, i => approve(olga, names[i], revisions[i])))
    for i, reply in replies {
      if reply.status() == 204 { continue }
      expect reply.text_at("error") == "new_neighbor"
      expect approve(olga, names[i], revisions[i]).status() == 204
    }

    expect anonymous().get("/counterpart/1/p1").text_at("path") == "p4"
    expect anonymous().get("/counterpart/4/p4?to=1").text_at("path") == "p1"
  })
}
