import server/scenarios
import ./samples { manifest_json, page }
import ./scenes { member, owner, with_server }

with scenarios

test "only a maintainer grants roles, and only the owner demotes a maintainer" {
  with_server(() => {
    (mia, val) = (member("mia", "maintainer"), member("val", "volunteer"))
    _ = member("max", "maintainer")
    expect val.put("/members/val/role", `{"role":"maintainer"}`).status() == 403
    expect mia.put("/members/max/role", `{"role":"reader"}`).status() == 403
    expect mia.put("/members/nobody/role", `{"role":"reader"}`).status() == 404
    expect owner().put("/members/max/role", `{"role":"reader"}`).status() == 204

    expect mia.put("/members/val/role", `{"role":"reader"}`).status() == 204
    expect val.put("/drafts/1.0", manifest_json([page("a", "a")])).status() == 403
  })
}

test "a token is no good after logging out" {
  with_server(() => {
    val = member("val", "volunteer")
    expect val.get("/drafts").status() == 200
    expect val.post("/logout", "").status() == 204
    expect val.get("/drafts").status() == 401
  })
}
