import server/scenarios { anonymous, kill, start }
import ./samples { page, prose }
import ./scenes { location, owner, publish, with_server }

with scenarios

// linalg.html splits in 2.0, where the guide moves and old.html is removed. They're published out
// of order.
fn publish_history() {
  (olga, solve, norm, guide) = (owner(), prose("solve", 200), prose("norm"), prose("guide"))
  later = [
    page("linalg/solve.html", solve, ["solve", "lstsq"]),
    page("linalg/norm.html", norm, ["norm"]),
    page("user guide/index.html", guide),
  ]
  publish(olga, "3.0", later + [page("new.html", prose("new"))])
  publish(olga, "1.0", [
    page("linalg.html", solve + norm, ["solve", "lstsq", "norm"]),
    page("guide/index.html", guide),
    page("old.html", prose("old")),
  ])
  publish(olga, "2.0", later)
}

test "an old address leads to its counterpart, also after a restart" {
  with_server(() => {
    publish_history()
    kill()
    start([])
    expect anonymous().get("/counterpart/1.0/linalg.html?to=2.0&topic=norm").body
      == `{"status":"found","release":"2.0","path":"linalg/norm.html",`
        + `"url":"/docs/2.0/linalg/norm.html","defines_topic":true,"doubtful":false,"corrected":false}`

    unknown = anonymous().get("/counterpart/1.0/linalg.html?topic=unknown")
    expect unknown.text_at("url") == "/docs/3.0/linalg/solve.html"
    expect unknown.json_at("defines_topic") == "false"

    url = location("/go/1.0/guide/")
    expect url == "/docs/3.0/user%20guide/index.html"
      and anonymous().get(url).body == prose("guide")
  })
}

test "a reader learns when a page was removed or added" {
  with_server(() => {
    publish_history()
    expect anonymous().get("/counterpart/1.0/old.html").body
      == `{"status":"removed","release":"3.0","missing_from":"2.0",`
        + `"last_seen":{"release":"1.0","path":"old.html"},"doubtful":false,"corrected":false}`
    expect anonymous().get("/counterpart/3.0/new.html?to=1.0").text_at("status") == "not_yet_added"
    expect anonymous().get("/go/1.0/old.html").status() == 410
    expect anonymous().get("/go/3.0/new.html?to=1.0").status() == 404
    expect anonymous().get("/counterpart/1.0/never.html").text_at("error") == "no_file"
    expect anonymous().get("/counterpart/1.0/old.html?to=9").text_at("error") == "no_release"
  })
}

test "an address under /docs/latest outlives its path" {
  with_server(() => {
    expect anonymous().get("/docs/latest/").text_at("error") == "no_release"
    publish_history()
    publish(owner(), "4.0rc1", [page("old.html", prose("reused"))])
    expect location("/docs/latest/new.html") == "/docs/3.0/new.html"
    expect location("/docs/latest/linalg.html?topic=norm") == "/docs/3.0/linalg/norm.html"
    expect anonymous().get("/docs/latest/old.html").status() == 410
    expect anonymous().get("/docs/latest/never.html").status() == 404
  })
}

test "an address under /docs/latest doesn't mean what a prerelease left at its path" {
  with_server(() => {
    (olga, moved) = (owner(), page("q", prose("p")))
    publish(olga, "1", [page("p", prose("p"))])
    publish(olga, "2rc1", [moved, page("p", "This page has moved to another place.")])
    expect location("/docs/latest/p") == "/docs/1/p"
    publish(olga, "2", [moved])
    expect location("/docs/latest/p") == "/docs/2/q"
  })
}

test "a correction decides the answer through later uploads, until it's withdrawn" {
  with_server(() => {
    publish_history()
    olga = owner()
    expect olga.put("/corrections/1.0/old.html?to=3.0", `{"path":"new.html"}`).status() == 204
    publish(olga, "2.5", [page("old.html", prose("old"))])
    publish(olga, "4.0", [page("newer.html", prose("new"))])
    answer = anonymous().get("/counterpart/1.0/old.html")
    expect answer.text_at("path") == "newer.html" and answer.json_at("corrected") == "true"
    expect anonymous().get("/docs/1.0/old.html").body == prose("old")

    expect olga.delete("/corrections/1.0/old.html?to=3.0").status() == 204
    expect anonymous().get("/counterpart/1.0/old.html").text_at("status") == "removed"
  })
}
