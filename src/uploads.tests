import server/scenarios { anonymous }
import ./samples { manifest_json, page }
import ./scenes { member, owner, with_server }

with scenarios

test "a draft is replaced only by its uploader or a maintainer" {
  with_server(() => {
    (val, vic) = (member("val", "volunteer"), member("vic", "volunteer"))
    files = manifest_json([page("a.html", "a")])
    expect anonymous().put("/drafts/1.0", files).status() == 401
    expect val.put("/drafts/1.0", files).status() == 201
    expect vic.put("/drafts/1.0", files).status() == 403
    expect owner().put("/drafts/1.0", files).status() == 200
    expect val.put("/drafts/1.0", files).status() == 200
  })
}

test "a bad name or a bad path is refused" {
  with_server(() => {
    files = manifest_json([page("a.html", "a")])
    expect owner().put("/drafts/latest", files).text_at("error") == "bad_name"
    escaping = files.replace("a.html", "../a.html")
    expect owner().put("/drafts/1.0", escaping).text_at("field") == "files[0].path"
  })
}

test "a volunteer has at most 100 drafts" {
  with_server(() => {
    (val, files) = (member("val", "volunteer"), manifest_json([page("a.html", "a")]))
    for i in 0..100 { expect val.put("/drafts/1.{i}", files).status() == 201 }
    expect val.put("/drafts/2.0", files).text_at("error") == "too_many_drafts"
    expect val.put("/drafts/1.0", files).status() == 200
  })
}
