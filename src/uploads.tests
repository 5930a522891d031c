import tasks
import server/scenarios { anonymous }
import ./samples { manifest_json, page }
import ./scenes { member, owner, with_server }

with scenarios

test "a draft is replaced only by its uploader or a maintainer" {
  with_server(() => {
    (val, vic) = (member("val", "volunteer"), member("vic", "volunteer"))
    files = manifest_json([page("a.html", "a")])
    expect anonymous().put("/drafts/1.0", files).status() == 401
    expect val.put("/drafts/1.0", files).status() == 201
    expect vic.put("/drafts/1.0", files).status() == 403
    expect owner().put("/drafts/1.0", files).status() == 200
    expect val.put("/drafts/1.0", files).status() == 200
  })
}

test "a bad name or a bad path is refused" {
  with_server(() => {
    files = manifest_json([page("a.html", "a")])
    expect owner().put("/drafts/latest", files).text_at("error") == "bad_name"
    escaping = files.replace("a.html", "../a.html")
    expect owner().put("/drafts/1.0", escaping).text_at("field") == "files[0].path"
  })
}

test "a volunteer has at most 100 drafts" {
  with_server(() => {
    (val, files) = (member("val", "volunteer"), manifest_json([page("a.html", "a")]))
    for i in 0..100 { expect val.put("/drafts/1.{i}", files).status() == 201 }
    expect val.put("/drafts/2.0", files).text_at("error") == "too_many_drafts"
    expect val.put("/drafts/1.0", files).status() == 200
    expect member("vic", "volunteer").put("/drafts/2.0", files).status() == 201
  })
}

test "of several volunteers who send the same bytes at once, one stores them" {
  with_server(() => {
    clients = ["val", "vic", "vin"].map(name => member(name, "volunteer"))
    for i, client in clients {
      _ = client.put("/drafts/{i}", manifest_json([page("a", "same")]))
    }

    statuses = simulate(
      only: [],
      () => tasks.map_index(
        3,
        i => clients[i].call_with_bytes("PUT", "/drafts/{i}/files/a", "same").status(),
      ),
    )
    expect statuses.sorted() == [201, 204, 204]
  })
}

test "only bytes that the store lacks are asked for, and they have to match the manifest" {
  with_server(() => {
    val = member("val", "volunteer")
    first =
      val.put("/drafts/1.0", manifest_json([page("a", "x"), page("b", "x"), page("c/d", "y")]))
    expect first.json_at("missing") == `["a","c/d"]`
    expect val.call_with_bytes("PUT", "/drafts/1.0/files/a", "y").status() == 422
    expect val.call_with_bytes("PUT", "/drafts/1.0/files/z", "x").status() == 404
    expect val.call_with_bytes("PUT", "/drafts/1.0/files/a", "x").status() == 201
    expect val.call_with_bytes("PUT", "/drafts/1.0/files/b", "x").status() == 204
    expect val.get("/drafts/1.0").json_at("missing") == `["c/d"]`

    second = val.put("/drafts/1.1", manifest_json([page("moved", "x"), page("new", "z")]))
    expect second.json_at("missing") == `["new"]`
  })
}

test "a draft is discarded only by its uploader or a maintainer" {
  with_server(() => {
    (val, vic) = (member("val", "volunteer"), member("vic", "volunteer"))
    for name in ["1", "2"] {
      _ = val.put("/drafts/{name}", manifest_json([page("a", "a")]))
    }

    expect vic.get("/drafts").json_at("drafts") == `["1","2"]`
    expect vic.delete("/drafts/1").status() == 403
    expect val.delete("/drafts/1").status() == 204 and owner().delete("/drafts/2").status() == 204
    expect val.get("/drafts/1").status() == 404
  })
}
