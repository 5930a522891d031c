import tasks
import server/scenarios { TestClient, anonymous, wait }
import ./browsing { browser, varies_by_accept }
import ./samples { page, prose }
import ./scenes { correct, escaped, location, owner, publish, publish_split, summary, with_server }

with scenarios

// Asks for a history, and compares each of its answers with /counterpart's.
fn checked_history(address: Str, topic: Str = "") -> History {
  reply = anonymous().get(address)
  history = json.decode<History>(reply.body)
  start = "/counterpart/{history.from.release}/{history.from.path}"
  for i, answer in history.releases {
    expect reply.json_at("releases.{i}")
      == anonymous().get("{start}?to={answer.release}&topic={topic}").body
  }

  for i, it in history.topics {
    expect reply.json_at("topics.{i}.answer")
      == anonymous().get("{start}?to={history.to}&topic={it.topic}").body
  }

  history
}

fn History.paths(self) -> Text { @releases.map(it => "{it.release} {summary(it)}").join(", ") }

fn History.leads(self) -> Text {
  @topics.map(it => "{it.topic} {summary(it.answer)}").join(", ")
}

test "a history has a page's answer in every release, and its topics' answers in one" {
  with_server(() => {
    publish_split()
    history = checked_history("/history/1.0/linalg.html")
    expect history.from == Place { release: "1.0", path: "linalg.html" }
    expect history.paths() == "1.0 linalg.html, 1.1 linalg.html, 2.0 solve.html, 3.0rc1 solve.html"
    expect history.to == "2.0" and history.more_topics == 0
    expect history.leads()
      == "det solve.html undefined, inv solve.html, norm norm.html, solve solve.html"

    of_norm = checked_history("/history/1.0/linalg.html?topic=norm", topic: "norm")
    expect of_norm.paths() == "1.0 linalg.html, 1.1 linalg.html, 2.0 norm.html, 3.0rc1 norm.html"
    expect of_norm.topics == history.topics

    expect checked_history("/history/1.0/linalg.html?to=1.1").leads()
      == "det linalg.html, inv linalg.html, norm linalg.html, solve linalg.html"
    expect checked_history("/history/2.0/plot.html").paths()
      == "1.0 not_yet_added, 1.1 not_yet_added, 2.0 plot.html, 3.0rc1 plot.html"
    expect checked_history("/history/1.1/").from.path == "index.html"
  })
}

test "a history under latest starts where /docs/latest does, whatever it leads to" {
  with_server(() => {
    expect anonymous().get("/history/latest/").text_at("error") == "no_release"
    publish_split()
    for query in ["", "?to=1.0", "?to=latest"] {
      expect checked_history("/history/latest/linalg.html{query}").from.release == "1.1"
    }

    expect checked_history("/history/latest/plot.html").from.release == "2.0"
    expect anonymous().get("/history/latest/secret.html").text_at("error") == "no_file"
  })
}

test "a history fails as /counterpart does, and knows of no draft" {
  with_server(() => {
    publish_split()
    for address in [
      "1.0/linalg.html?to=3.0.0", "3.0.0/secret.html", "9/fit.html", "2.0/secret.html",
      "1.0/nope.html?to=9",
    ] {
      reply = anonymous().get("/history/{address}")
      expect reply.status() == 404 and reply.body == anonymous().get("/counterpart/{address}").body
    }

    expect anonymous().get("/history/1.0/fit.html?topic={"t".repeat(1_025)}").status() == 400
  })
}

test "a history counts no visit" {
  with_server(() => {
    publish_split()
    for name in ["1.0", "latest"] {
      expect anonymous().get("/history/{name}/linalg.html").status() == 200
    }

    wait(6s)
    expect owner().get("/popular").json_at("addresses") == "[]"
  })
}

test "a history follows corrections, until they're withdrawn" {
  with_server(() => {
    publish_split()
    before = checked_history("/history/1.1/linalg.html")
    correct("1.0/linalg.html?to=2.0", "norm.html")
    correct("1.0/linalg.html?to=2.0&topic=inv", none)
    history = checked_history("/history/1.1/linalg.html")
    expect history.paths()
      == "1.0 linalg.html, 1.1 linalg.html, 2.0 norm.html corrected, 3.0rc1 norm.html corrected"
    expect history.leads()
      == "det norm.html undefined corrected, inv removed undefined corrected, "
        + "norm norm.html corrected, solve solve.html"

    for query in ["", "&topic=inv"] {
      expect owner().delete("/corrections/1.0/linalg.html?to=2.0{query}").status() == 204
    }

    expect checked_history("/history/1.1/linalg.html") == before
  })
}

test "a history lists the first 1,000 topics in byte order, and counts the rest" {
  with_server(() => {
    count = each(1_000, 1_001, 1_200)
    numbered = List.filled_by(count - 3, i => Topic("t{(count - i).zero_pad(4)}"))
    publish(owner(), "1", [page("p", prose("p"), numbered + ["é", "a", "Z"])])
    history = json.decode<History>(anonymous().get("/history/1/p").body)
    expect history.topics.size == 1_000 and history.more_topics == count - 1_000
    expect history.topics[..3].map(it => it.topic) == ["Z", "a", "t0004"]
    expect history.topics[999].topic == if count == 1_000 { "é" } else { "t1001" }
  })
}

test "a browser that asks for a page that has split is sent to its history" {
  with_server(() => {
    publish_split()
    expect location("/docs/latest/linalg.html", browser()) == "/history/1.1/linalg.html?to=2.0"
    expect location("/go/1.0/linalg.html?to=3.0rc1", browser())
      == "/history/1.0/linalg.html?to=3.0rc1"
    expect location("/docs/latest/linalg.html?topic=norm", browser()) == "/docs/2.0/norm.html"
    expect location("/docs/latest/linalg.html", anonymous().with_header("accept", "*/*"))
      == "/docs/2.0/solve.html"
    expect location("/go/1.0/linalg.html?to=1.1", browser()) == "/docs/1.1/linalg.html"

    wait(6s)
    expect owner().get("/popular").json_at("addresses")
      == `[{"release":"1.1","path":"linalg.html",`
        + `"visits":3},{"release":"1.0","path":"linalg.html","visits":2}]`
  })
}

test "a page that a maintainer has corrected hasn't split" {
  with_server(() => {
    publish_split()
    correct("1.0/linalg.html?to=2.0", "norm.html")
    correct("1.0/linalg.html?to=2.0&topic=inv", none)
    expect location("/docs/latest/linalg.html", browser()) == "/docs/2.0/norm.html"

    for query in ["", "&topic=inv"] {
      expect owner().delete("/corrections/1.0/linalg.html?to=2.0{query}").status() == 204
      expect location("/docs/latest/linalg.html", browser()) == "/history/1.1/linalg.html?to=2.0"
    }

    // Nor has one whose only stray topic is led to a file that doesn't define it.
    correct("1.0/linalg.html?to=2.0&topic=norm", "plot.html")
    expect location("/docs/latest/linalg.html", browser()) == "/docs/2.0/solve.html"
  })
}

test "a page hasn't split if it keeps its path, or if its topics stay together or are gone" {
  with_server(() => {
    (path, text) = ("a b/p?#.html", prose("p"))
    publish(owner(), "1", [page(path, text, ["x", "y", "z"])])
    publish(owner(), "2", [page("q", text, ["x", "y"])])
    publish(owner(), "3", [page("q", text, ["x"]), page("r", prose("r"), ["y"])])
    expect location("/go/1/{escaped(path)}?to=2", browser()) == "/docs/2/q"
    expect location("/go/2/q", browser()) == "/docs/3/q"
    expect location("/go/1/{escaped(path)}", browser()) == "/history/1/{escaped(path)}?to=3"
  })
}

test "only the topics that a history lists make a split" {
  with_server(() => {
    (topics, stray) = (List.filled_by(1_001, i => Topic("t{i.zero_pad(4)}")), each(999, 1_000))
    publish(owner(), "1", [page("p", prose("p"), topics)])
    publish(owner(), "2", [
      page("q", prose("p"), topics.filter(it => it != topics[stray])),
      page("r", prose("r"), [topics[stray]]),
    ])
    expect location("/go/1/p", browser())
      == if stray == 999 { "/history/1/p?to=2" } else { "/docs/2/q" }
  })
}

test "a history that's read while a maintainer corrects it is from before or after, never both" {
  with_server(() => {
    publish_split()
    (olga, address) = (owner(), "/history/1.1/linalg.html")
    before = anonymous().get(address).body
    replies = simulate(only: [], () => tasks.map_index(4, i => {
      if i != 1 { return anonymous().get(address) }
      olga.put("/corrections/1.0/linalg.html?to=2.0", `{"path":"plot.html"}`)
    }))

    after = anonymous().get(address).body
    expect after != before
    for i in [0, 2, 3] { expect replies[i].body == before or replies[i].body == after }
  })
}
