// Tests of the server as a whole.
import json
import tasks
import server/access_test { Customer }
import server/request_search
import server/scenarios { Reply, TestClient, anonymous, power_loss, start }
import ./samples { manifest_json, Page, page, prose }
import ./scenes { approve, member, owner, publish, publish_split, upload, with_server }

with scenarios

// Each customer gets a published release, a corrected draft and a draft that lacks a file.
fn set_up(name: Str) -> Customer {
  (maintainer, volunteer) = (member(name, "maintainer"), member("{name}2", "volunteer"))
  major = name.bytes.sum(byte => Int(byte))
  publish(maintainer, "{major}.0", [page("a", "old {name}"), page("b", "b")])
  _ = upload(volunteer, "{major}.1", [page("a", "new {name}")])
  _ = maintainer.put("/corrections/{major}.0/a?to={major}.1", `{"path":null}`)
  _ = maintainer.delete("/corrections/{major}.0/a?to={major}.1")
  _ = maintainer.put("/corrections/{major}.0/b?to={major}.1", `{"path":"a"}`)
  _ = volunteer.put("/drafts/{major}.2", manifest_json([page("a", "unsent")]))
  Customer { people: [maintainer, volunteer] }
}

// This sends thousands of generated requests, and fails if one breaks a rule in state.stet, causes
// a panic or gets a 500.
test "no sequence of requests breaks a rule" (seed: request_search.Seed) {
  set_time_limit(5m)
  request_search.run(with_server, seed, set_up)
}

test "strangers and members below a route's role are refused" {
  with_server(() => {
    (reader, volunteer) = (member("rae", "reader"), member("val", "volunteer"))
    for_volunteers =
      "GET /drafts,GET /drafts/1,PUT /drafts/1,DELETE /drafts/1,PUT /drafts/1/files/a"
    for_maintainers = "POST /drafts/1/publish,GET /drafts/1/stranded,GET /drafts/1/doubtful,"
      + "GET /releases/1/doubtful,GET /popular,PUT /members/rae/role,"
      + "GET /corrections,PUT /corrections/1/a?to=2,DELETE /corrections/1/a?to=2"
    for route in "{for_volunteers},{for_maintainers}".split(',') {
      expect status_of(anonymous(), route) == 401 and status_of(reader, route) == 403
    }

    for route in for_maintainers.split(',') { expect status_of(volunteer, route) == 403 }
  })
}

test "scripts on any site may read the public routes, and none of the members'" {
  with_server(() => {
    publish_split()
    origin = each("null", "https://other.example")
    for (address, status) in [
      ("/history/1.0/fit.html", 200),
      ("/history/1.0/nope.html", 404),
      ("/counterpart/1.0/fit.html", 200),
      ("/counterpart/9/fit.html", 404),
      ("/releases", 200),
      ("/releases/1.0", 200),
      ("/releases/3.0.0", 404),
    ] {
      reply = anonymous().with_header("origin", origin).get(address)
      expect reply.status() == status and reply.header("access-control-allow-origin") == "*"
    }

    for client in [anonymous(), owner()] {
      script = client.with_header("origin", origin)
      asking = script.with_header("access-control-request-method", "GET")
      for address in [
        "/popular", "/drafts", "/drafts/3.0.0", "/corrections", "/releases/2.0/doubtful",
      ] {
        expect not script.get(address).contains("access-control-")
        expect not asking.call("OPTIONS", address, "").contains("access-control-")
      }
    }
  })
}

fn status_of(client: TestClient, route: Str) -> Int {
  (method, path) = route.cut(' ')
  client.call(method, path else panic("a route has a path"), "").status()
}

fn send_and_publish(client: TestClient, revision: Str) -> Reply {
  _ = client.call_with_bytes("PUT", "/drafts/2/files/q", prose("a") + "edited")
  approve(client, "2", revision)
}

// This runs many times, with a crash, a power loss, a full disk or a failed sync at each write.
test "whatever fails, a release is either whole and linked or not there at all" {
  set_time_limit(120s)
  with_server(() => {
    olga = owner()
    publish(olga, "1", [page("p", prose("a"))])
    revision =
      olga.put("/drafts/2", manifest_json([page("q", prose("a") + "edited")])).text_at("revision")
    reply = simulate(() => send_and_publish(olga, revision))

    if anonymous().get("/releases").text_at("latest") != "2" {
      expect reply.end is not :status(204)
      expect anonymous().get("/docs/2/q").status() == 404
      expect send_and_publish(olga, revision).status() == 204
    }

    expect anonymous().get("/docs/1/p").body == prose("a")
    expect anonymous().get("/docs/2/q").body == prose("a") + "edited"
    expect anonymous().get("/counterpart/1/p").text_at("path") == "q"
  })
}

test "releases that are published at the same time are all linked to their true neighbors" {
  with_server(() => {
    (olga, names) = (owner(), ["2", "3", "4"])
    publish(olga, "1", [page("p1", prose("a"))])
    revisions = names.map(name => upload(olga, name, [page("p{name}", prose("a"))]))
    replies =
      simulate(only: [], () => tasks.map_index(3, i => approve(olga, names[i], revisions[i])))
    for i, reply in replies {
      if reply.status() == 204 { continue }
      expect reply.text_at("error") == "new_neighbor"
      expect approve(olga, names[i], revisions[i]).status() == 204
    }

    expect anonymous().get("/counterpart/1/p1").text_at("path") == "p4"
    expect anonymous().get("/counterpart/4/p4?to=1").text_at("path") == "p1"
  })
}

// Few names, paths and texts, so that actions often meet.
type Name = Int where 1 <= it <= 3
type PageName = p | q
type Subject = x | y | z
data Folder { p: Subject, q: Subject? }
data Route { from: Name, path: PageName, to: Name }

type Action =
  | draft(Name, Folder)
  | send_files(Name)
  | publish(Name)
  | release(Name, Folder)  // the three above, in turn
  | discard(Name)
  | correct(Route, PageName?)
  | withdraw(Route)
  | lose_power

type Actions = List<Action> where it.size <= 16

fn Folder.pages(self) -> List<Page> {
  first = page("p", prose(@p.name))
  if @q is some(subject) { [first, page("q", prose(subject.name))] } else { [first] }
}

fn Route.query(self) -> Text { "{@from}/{@path.name}?to={@to}" }

// What the server should hold, with no hashes or links.
type Model {
  folders: Map<Name, Folder> = Map(),
  revisions: Map<Name, Text> = Map(),  // of the drafts, so the other folders are published
  sent: Set<Text> = Set(),
  corrections: Map<Route, PageName?> = Map(),
}

fn Model.is_published(self, name: Name) -> Bool { @folders.has(name) and not @revisions.has(name) }

fn Model.text(self, name: Name, path: PageName) -> Text? {
  (try @folders.get(name)).pages().first_where(it => it.path == path.name)?.text
}

fn Model.has_files(self, route: Route, target: PageName?) -> Bool {
  @text(route.from, route.path) is not none
    and @folders.has(route.to)
    and (if target is some(path) { @text(route.to, path) is not none } else { true })
}

fn Model.act(edit self, olga: TestClient, action: Action) {
  match action {
    :draft(name, folder) => {
      reply = olga.put("/drafts/{name}", manifest_json(folder.pages()))
      if @is_published(name) { return expect_status(reply, 409) }
      expect_status(reply, if @folders.has(name) { 200 } else { 201 })
      @folders[name] = folder
      @revisions[name] = reply.text_at("revision")
    }
    :send_files(name) => for it in @folders.get(name)?.pages() else [] {
      reply = olga.call_with_bytes("PUT", "/drafts/{name}/files/{it.path}", it.text)
      if @is_published(name) { return expect_status(reply, 404) }
      expect_status(reply, if @sent.add(it.text) { 201 } else { 204 })
    }
    :publish(name) => {
      reply = approve(olga, "{name}", @revisions.get(name) else "none")
      if not @revisions.has(name) { return expect_status(reply, 404) }
      is_whole = @folders[name].pages().all(it => @sent.has(it.text))
      expect_status(reply, if is_whole { 204 } else { 409 })
      if is_whole { _ = @revisions.swap_remove(name) }
    }
    :release(name, folder) => for step in [
      Action.draft(name, folder),
      :send_files(name),
      :publish(name),
    ] {
      @act(olga, step)
    }
    :discard(name) => {
      is_draft = @revisions.swap_remove(name) is not none
      expect_status(olga.delete("/drafts/{name}"), if is_draft { 204 } else { 404 })
      if is_draft { _ = @folders.swap_remove(name) }
    }
    :correct(route, target) => {
      path = target.map(it => json.quote(it.name)) else "null"
      reply = olga.put("/corrections/{route.query()}", "\{\"path\":{path}}")
      if route.from == route.to { return expect_status(reply, 400) }
      if not @has_files(route, target) { return expect_status(reply, 404) }
      expect_status(reply, 204)
      @corrections[route] = target
    }
    :withdraw(route) => {
      was_made = @corrections.swap_remove(route) is not none
      expect_status(olga.delete("/corrections/{route.query()}"), if was_made { 204 } else { 404 })
    }
    :lose_power => {
      power_loss()
      start([])
    }
  }

  kept = @corrections.filter((route, target) => @has_files(route, target))
  @corrections = kept
}

fn expect_status(reply: Reply, status: Int) { expect reply.status() == status }

// Asks for every address, and for its counterpart in every release.
fn Model.check_readers(self) {
  for from in 1..=3 {
    for path in PageName.all {
      reply = anonymous().get("/docs/{from}/{path.name}")
      text = if @is_published(from) { @text(from, path) } else { none }
      expect (if reply.status() == 404 { none } else { some(reply.body) }) == text
      for to in 1..=3 {
        @check_counterpart(Route { from, path, to }, has_start: text is not none)
      }

      @check_history("{from}/{path.name}", has_start: text is not none)
    }
  }
}

fn Model.check_counterpart(self, route: Route, has_start: Bool) {
  reply = anonymous().get("/go/{route.query()}")
  if not has_start or not @is_published(route.to) { return expect_status(reply, 404) }

  found = if reply.status() == 302 {
    PageName.from_name(reply.header("location").trim_prefix("/docs/{route.to}/"))
      else panic("it leads to a page")
  } else {
    expect_status(reply, if route.from < route.to { 410 } else { 404 })
    none
  }

  expect @has_files(route, found)
  if @corrections.get(route) is some(said) { expect found == said }
  if route.from == route.to { expect found == route.path }
}

fn Model.check_history(self, address: Str, has_start: Bool) {
  reply = anonymous().get("/history/{address}")
  if not has_start { return expect_status(reply, 404) }

  published = @folders.keys().filter(name => @is_published(name)).sorted()
  answers = published.map(to => anonymous().get("/counterpart/{address}?to={to}").body)
  expect reply.json_at("releases") == "[{answers.join(",")}]"
}

fn compare_with_model(actions: [Action]) {
  with_server(() => {
    olga = owner()
    var model = Model {}
    for action in actions {
      model.act(olga, action)
      expect olga.get("/corrections").int_at("corrections.size") == model.corrections.size
      model.check_readers()
    }
  })
}

test "the server agrees with a plain model of drafts, releases and corrections" (
  first: Folder,
  last: Folder,
  actions: Actions,
) {
  set_time_limit(120s)
  compare_with_model([Action.release(1, first), :release(3, last)] + actions)
}

// Generated actions seldom name the same correction twice.
test "a correction is replaced, outlasts its draft's publication, and goes with its file" {
  (both, route) = (Folder { p: :x, q: :y }, Route { from: 1, path: :p, to: 2 })
  compare_with_model([
    :release(1, both),
    :draft(2, both),
    :correct(route, :q),
    :draft(2, Folder { p: :x, q: none }),
    :correct(route, none),
    :release(2, both),
    :correct(route, :q),
    :lose_power,
    :withdraw(route),
  ])
}
