import server/scenarios { anonymous, wait }
import ./browsing { browser, lines_of, read_page, varies_by_accept }
import ./manifest { FilePath }
import ./samples { page, prose }
import ./scenes { correct, escaped, owner, publish, publish_split, with_server }

with scenarios

test "the home page lists the published releases, newest first, for every request" {
  with_server(() => {
    empty = anonymous().get("/")
    expect empty.status() == 200 and lines_of(empty)[1..] == ["Nothing is published yet."]

    publish_split()
    publish(owner(), "1.0.1", [page("api/index.html", "api")])
    for client in [anonymous(), browser()] {
      expect lines_of(client.get("/"))[2..] == [
        "3.0rc1 </docs/3.0rc1/index.html>",
        "2.0 </docs/2.0/index.html> latest",
        "1.1 </docs/1.1/index.html>",
        "1.0.1",
        "1.0 </docs/1.0/index.html>",
      ]
    }
  })
}

test "a 404 says what wasn't found, and links to the home page" {
  with_server(() => {
    expect read_page("/docs/latest/a", 404)[1]
      == "You asked for /docs/latest/a, but nothing is published yet."

    publish_split()
    for address in [
      "/docs/2.0/nope.html", "/docs/latest/nope.html", "/go/1.0/nope.html",
      "/history/1.0/nope.html", "/history/latest/nope.html", "/docs/2.0", "/docs", "/go/",
      "/history",
    ] {
      expect read_page(address, 404)[1..]
        == ["There's no page at {address}.", "See all the releases </>"]
    }

    for address in ["/docs/3.0.0/", "/go/1.0/fit.html?to=3.0.0", "/history/1.0/fit.html?to=3.0.0"] {
      expect read_page(address, 404)[1]
        == "You asked for {address.cut('?').0}, but there's no release 3.0.0."
    }
  })
}

test "a draft and its files look like ones that don't exist" {
  with_server(() => {
    publish_split()
    for route in ["docs", "go", "history"] {
      for (address, name, other) in [
        ("2.0/secret.html", "secret", "nope"),
        ("3.0.0/secret.html", "3.0.0", "7.7.7"),
        ("2.0/secret.html?to=3.0.0", "3.0.0", "7.7.7"),
      ] {
        hidden = browser().get("/{route}/{address}")
        unknown = browser().get("/{route}/{address.replace(name, other)}")
        expect hidden.status() == 404 and hidden.body.replace(name, other) == unknown.body
      }
    }
  })
}

test "an address can't act as markup" {
  with_server(() => {
    publish_split()
    expect read_page("/docs/1.0/%3Cscript%3Ex", 404)[1] == "There's no page at /docs/1.0/<script>x."
    expect read_page("/go/1.0/?to=%3Cscript%3E", 404)[1].ends_with("no release <script>.")
  })
}

test "a browser learns when a page was removed or added, and other clients get JSON" {
  with_server(() => {
    publish_split()
    expect read_page("/docs/latest/fit.html", 410) == [
      "Not in 2.0",
      "You're looking for fit.html, from release 1.1.",
      "It was removed in 2.0.",
      "It was last seen in 1.1, as fit.html </docs/1.1/fit.html>.",
      "See where it is in every release </history/1.1/fit.html>",
    ]
    expect read_page("/go/2.0/plot.html?to=1.0", 404) == [
      "Not in 1.0",
      "You're looking for plot.html, from release 2.0.",
      "Not yet added: 1.1 doesn't have it yet.",
      "It was first seen in 2.0, as plot.html </docs/2.0/plot.html>.",
      "See where it is in every release </history/2.0/plot.html>",
    ]

    for (address, asked, status) in [
      ("/docs/latest/fit.html", "1.1/fit.html", 410),
      ("/go/2.0/plot.html?to=1.0", "2.0/plot.html?to=1.0", 404),
    ] {
      reply = anonymous().get(address)
      expect reply.status() == status and varies_by_accept(reply)
      expect reply.body == anonymous().get("/counterpart/{asked}").body
    }
  })
}

test "the page for a topic that a maintainer says is gone leads to that topic's history" {
  with_server(() => {
    publish_split()
    correct("1.0/linalg.html?to=2.0&topic=inv", none)
    expect read_page("/go/1.0/linalg.html?topic=inv", 410)[1..] == [
      "You're looking for the topic inv of linalg.html, from release 1.0.",
      "It was removed in 2.0. A maintainer has corrected where it leads.",
      "It was last seen in 1.1, as linalg.html </docs/1.1/linalg.html>.",
      "See where it is in every release </history/1.0/linalg.html?topic=inv>",
    ]
  })
}

test "no path can act as markup on the page for a missing one" {
  with_server(() => {
    path = `a"><b>&amp; #?%é.html`
    publish(owner(), "1.0", [page("index.html", "home"), page(path, prose("odd"))])
    publish(owner(), "2.0", [page("index.html", "home")])
    for (start, status) in [("/go/1.0", 410), ("/docs/latest", 410), ("/docs/2.0", 404)] {
      expect read_page("{start}/{escaped(path)}", status)[1..4] == [
        "You're looking for {path}, from release 1.0.",
        "It was removed in 2.0.",
        "It was last seen in 1.0, as {path} </docs/1.0/{escaped(path)}>.",
      ]
    }
  })
}

test "the 404 for a path that a release lacks shows that page's answer there" {
  with_server(() => {
    publish_split()
    expect read_page("/docs/2.0/linalg.html", 404) == [
      "At another address in 2.0",
      "You're looking for linalg.html, from release 1.1.",
      "In 2.0, go to solve.html </docs/2.0/solve.html>.",
      "See where it is in every release </history/1.1/linalg.html>",
    ]
    expect read_page("/docs/1.0/norm.html", 404)[2..] == [
      "In 1.0, go to linalg.html </docs/1.0/linalg.html>.",
      "See where it is in every release </history/2.0/norm.html>",
    ]
    expect read_page("/docs/2.0/fit.html", 404)[2..4]
      == ["It was removed in 2.0.", "It was last seen in 1.1, as fit.html </docs/1.1/fit.html>."]

    reply = anonymous().get("/docs/2.0/linalg.html")
    expect reply.text_at("error") == "no_file" and varies_by_accept(reply)
  })
}

test "that 404 starts from the nearest earlier release, even if a later one is nearer" {
  with_server(() => {
    (home, guide) = (page("index.html", "home"), page("guide/index.html", prose("guide")))
    for name in ["1", "2rc1", "10"] { publish(owner(), name, [home, guide]) }
    for name in ["0", "3", "4", "9"] { publish(owner(), name, [home]) }
    expect read_page("/docs/9/guide/", 404)[1].ends_with("guide/index.html, from release 2rc1.")
    expect read_page("/docs/0/guide/", 404)[1].ends_with("guide/index.html, from release 1.")
  })
}

test "that 404 says if its answer is a guess or a maintainer's" {
  with_server(() => {
    publish(owner(), "1", [page("a/p.html", prose("old"))])
    publish(owner(), "2", [page("b/p.html", prose("new"))])
    expect read_page("/docs/2/a/p.html", 404)[2]
      .ends_with("</docs/2/b/p.html>. This is only a guess.")
    correct("1/a/p.html?to=2", "b/p.html")
    expect read_page("/docs/2/a/p.html", 404)[2]
      .ends_with(">. A maintainer has corrected where it leads.")
  })
}

test "no 404 under a release counts as a visit" {
  with_server(() => {
    publish_split()
    for address in [
      "2.0/linalg.html", "1.0/norm.html", "2.0/fit.html", "2.0/secret.html", "2.0/nope.html",
    ] {
      expect browser().get("/docs/{address}").status() == 404
    }

    wait(6s)
    expect owner().get("/popular").json_at("addresses") == "[]"
  })
}

test "a browser gets a published file just as any other client does" {
  with_server(() => {
    publish_split()
    (reply, plain) =
      (browser().get("/docs/1.0/linalg.html"), anonymous().get("/docs/1.0/linalg.html"))
    expect reply.body == prose("linalg") and reply.header_text == plain.header_text
    expect not reply.header_text.lines()
      .any(line => line.starts_with("vary") and line.contains("accept"))
  })
}

test "a draft's corrections show on no page" {
  with_server(() => {
    publish_split()
    addresses = [
      "/", "/history/1.0/linalg.html", "/history/1.0/fit.html", "/history/3.0rc1/plot.html?to=1.0",
      "/docs/latest/fit.html", "/docs/3.0rc1/linalg.html", "/docs/1.0/plot.html",
      "/docs/2.0/secret.html",
    ]
    before = addresses.map(address => browser().get(address).body)
    correct("1.0/fit.html?to=3.0.0", "secret.html")
    correct("1.0/linalg.html?to=3.0.0&topic=det", "plot.html")
    correct("3.0.0/plot.html?to=1.0", "fit.html")
    expect addresses.map(address => browser().get(address).body) == before
  })
}

const odd_pieces = [
  "<", ">", "\"", "'", "&", "&lt;", "#", "?", "%", "%2f", " ", "/", ";", "=", "é", "<!--",
  "</title>", "javascript:",
]

type Pieces = List<u8> where it.size <= 8

fn odd_text(pieces: Pieces) -> Text {
  "a{pieces.map(number => odd_pieces[Int(number) % odd_pieces.size]).join("")}z"
}

// `read_page` refuses any element or attribute that the pages don't use, and follows each link.
test "any path and topic are shown as text, with links that work" (name: Pieces, label: Pieces) {
  set_time_limit(120s)
  (path, topic) = (FilePath.of(odd_text(name)) else return, Topic(odd_text(label)))
  with_server(() => {
    publish(owner(), "1", [page(path, prose("odd"), [topic])])
    publish(owner(), "2", [page("index.html", "home")])
    asked = "{escaped(path)}?topic={topic.percent_encode()}"
    subject = "the topic {topic} of {path}".words().list().join(" ")
    expect read_page("/history/1/{asked}&to={each(1, 2)}", 200)[0] == "History of {subject}"
    expect read_page("/go/1/{asked}", 410)[1] == "You're looking for {subject}, from release 1."
    expect read_page("/docs/2/{asked}", 404).size == 5 and read_page("/go/2/{asked}", 404).size == 3
  })
}
