// Steps for the tests that run the real server on a simulated network, disk and clock.
import json
import server/scenarios { Reply, TestClient, anonymous, as_user }
import ./answers { Answer }
import ./browsing { varies_by_accept }
import ./main
import ./samples { manifest_json, Page, page, prose }

pub fn with_server(scene: fn()) {
  scenarios.run(main.main, settings: ["OWNER_NAME=olga", "OWNER_PASSWORD=olga password"], scene)
}

pub fn log_in(name: Str) -> TestClient {
  as_user(name)
    .with_login(anonymous().post("/login", "name={name}&password={name}+password", :form))
}

pub fn owner() -> TestClient { log_in("olga") }

pub fn member(name: Str, role: Str) -> TestClient {
  joined = anonymous().post("/join", "name={name}&password={name}+password", :form)
  expect owner().put("/members/{name}/role", "\{\"role\":\"{role}\"}").status() == 204
  as_user(name).with_login(joined)
}

pub fn escaped(path: Str) -> Text { path.split('/').map(part => part.percent_encode()).join("/") }

// Uploads a whole draft, and returns its revision.
pub fn upload(client: TestClient, name: Str, pages: [Page]) -> Text {
  revision = client.put("/drafts/{name}", manifest_json(pages)).text_at("revision")
  for page in pages {
    reply = client.call_with_bytes("PUT", "/drafts/{name}/files/{escaped(page.path)}", page.text)
    expect reply.status() is 201 | 204
  }

  revision
}

pub fn approve(client: TestClient, name: Str, revision: Str) -> Reply {
  client.post("/drafts/{name}/publish", json.object().put("revision", revision).finish())
}

pub fn publish(client: TestClient, name: Str, pages: [Page]) {
  expect approve(client, name, upload(client, name, pages)).status() == 204
}

pub fn correct(address: Str, path: Text?) {
  body = "\{\"path\":{path.map(it => json.quote(it)) else "null"}}"
  expect owner().put("/corrections/{address}", body).status() == 204
}

// Where an address redirects, which no cache may keep or give to another kind of client.
pub fn location(address: Str, client: TestClient = anonymous()) -> Text {
  reply = client.get(address)
  expect reply.status() == 302 and varies_by_accept(reply)
  expect reply.header("cache-control") == "no-cache"
  reply.header("location")
}

// An answer's path or status, and its flags.
pub fn summary(answer: Answer) -> Text {
  var parts: List<Text> = [answer.path else answer.status.name]
  if answer.defines_topic == false { parts.push("undefined") }
  if answer.doubtful { parts.push("doubtful") }
  if answer.corrected { parts.push("corrected") }
  parts.join(" ")
}

// The summary of what /counterpart answers.
pub fn counterpart(address: Str) -> Text {
  summary(json.decode<Answer>(anonymous().get("/counterpart/{address}").body))
}

// In 2.0, linalg.html splits and loses det, fit.html is removed and plot.html is added. 3.0.0 is a
// draft.
pub fn publish_split() {
  (olga, home) = (owner(), page("index.html", prose("home")))
  earlier = [
    home,
    page("fit.html", prose("fit")),
    page("linalg.html", prose("linalg"), ["solve", "norm", "inv", "det"]),
  ]
  later = [
    home,
    page("plot.html", prose("plot")),
    page("norm.html", prose("norm"), ["norm"]),
    page("solve.html", prose("solve"), ["inv", "solve"]),
  ]
  for name in ["1.0", "1.1"] { publish(olga, name, earlier) }
  for name in ["2.0", "3.0rc1"] { publish(olga, name, later) }
  _ = upload(olga, "3.0.0", later + [page("secret.html", prose("secret"))])
}
