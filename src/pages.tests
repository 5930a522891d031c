import server/scenarios { anonymous }
import ./browsing { browser, lines_of, read_page }
import ./samples { page }
import ./scenes { owner, publish, publish_split, with_server }

with scenarios

test "the home page lists the published releases, newest first, for every request" {
  with_server(() => {
    empty = anonymous().get("/")
    expect empty.status() == 200 and lines_of(empty)[1..] == ["Nothing is published yet."]

    publish_split()
    publish(owner(), "1.0.1", [page("api/index.html", "api")])
    for client in [anonymous(), browser()] {
      expect lines_of(client.get("/"))[2..] == [
        "3.0rc1 </docs/3.0rc1/index.html>",
        "2.0 </docs/2.0/index.html> latest",
        "1.1 </docs/1.1/index.html>",
        "1.0.1",
        "1.0 </docs/1.0/index.html>",
      ]
    }
  })
}

test "a 404 says what wasn't found, and links to the home page" {
  with_server(() => {
    expect read_page("/docs/latest/a", 404)[1]
      == "You asked for /docs/latest/a, but nothing is published yet."

    publish_split()
    for address in [
      "/docs/2.0/nope.html", "/docs/latest/nope.html", "/go/1.0/nope.html",
      "/history/1.0/nope.html", "/history/latest/nope.html", "/docs/2.0", "/docs", "/go/",
      "/history",
    ] {
      expect read_page(address, 404)[1..]
        == ["There's no page at {address}.", "See all the releases </>"]
    }

    for address in ["/docs/3.0/", "/go/1.0/fit.html?to=3.0", "/history/1.0/fit.html?to=3.0"] {
      expect read_page(address, 404)[1]
        == "You asked for {address.cut('?').0}, but there's no release 3.0."
    }
  })
}

test "a draft and its files look like ones that don't exist" {
  with_server(() => {
    publish_split()
    for route in ["docs", "go", "history"] {
      for (address, name, other) in [
        ("2.0/secret.html", "secret", "nope"),
        ("3.0/secret.html", "3.0", "7.7"),
        ("2.0/secret.html?to=3.0", "3.0", "7.7"),
      ] {
        hidden = browser().get("/{route}/{address}")
        unknown = browser().get("/{route}/{address.replace(name, other)}")
        expect hidden.status() == 404 and hidden.body.replace(name, other) == unknown.body
      }
    }
  })
}

test "an address can't act as markup" {
  with_server(() => {
    publish_split()
    expect read_page("/docs/1.0/%3Cscript%3Ex", 404)[1] == "There's no page at /docs/1.0/<script>x."
    expect read_page("/go/1.0/?to=%3Cscript%3E", 404)[1].ends_with("no release <script>.")
  })
}
