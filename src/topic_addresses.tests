// Tests of where an address under /docs/latest or a series starts, if it names a topic.
import server/scenarios { anonymous }
import ./samples { Page, page, prose }
import ./scenes { correct, location, owner, publish, with_server }

with scenarios

test "a topic is followed from the last page at its path that defined it" {
  with_server(() => {
    (sin, cos) = (prose("sinw"), page("cos.html", prose("cosw"), ["usage", "cos"]))
    publish(owner(), "1.2.0", [page("sin.html", sin, ["usage", "sin"]), cos])
    for name in ["1.2.1", "1.2.2"] {
      publish(owner(), name, [
        page("sin.html", sin, ["sin"]),
        cos,
        page("sin-usage.html", prose("usew", 40), ["usage"]),
      ])
      for series in ["latest", "1.2"] {
        address = "/docs/{series}/sin.html"
        expect location("{address}?topic=usage") == "/docs/{name}/sin-usage.html"
        for query in ["", "?topic=sin"] {
          expect location("{address}{query}") == "/docs/{name}/sin.html"
        }

        expect location("{address}?topic=cos") == "/docs/{name}/cos.html"
      }

      history = anonymous().get("/history/latest/sin.html?topic=usage")
      expect history.text_at("from.release") == "1.2.0"
    }
  })
}

const norm_address = "/docs/latest/linalg.html?topic=norm"

// In 2.0.0, linalg.html loses `norm`. This returns the page that's new there.
fn publish_linalg(new_topic: Str) -> Page {
  (linalg, norms) = (prose("linalgw"), page("norms.html", prose("normsw"), [new_topic]))
  publish(owner(), "1.0.0", [page("linalg.html", linalg, ["norm", "solve"])])
  publish(owner(), "2.0.0", [page("linalg.html", linalg, ["solve"]), norms])
  norms
}

test "a renamed topic's correction holds under /docs/latest, until it's withdrawn" {
  with_server(() => {
    _ = publish_linalg("vector_norm")
    expect location(norm_address) == "/docs/2.0.0/linalg.html"
    correct("1.0.0/linalg.html?to=2.0.0&topic=norm", "norms.html")
    expect location(norm_address) == "/docs/2.0.0/norms.html"
    expect owner().delete("/corrections/1.0.0/linalg.html?to=2.0.0&topic=norm").status() == 204
    expect location(norm_address) == "/docs/2.0.0/linalg.html"
  })
}

test "a correction of the page that was shown last decides, though that page lacks the topic" {
  with_server(() => {
    pages = [publish_linalg("norm"), page("notes.html", prose("notesw"))]
    publish(owner(), "3.0.0", pages)
    expect location(norm_address) == "/docs/3.0.0/norms.html"
    correct("2.0.0/linalg.html?to=3.0.0&topic=norm", "notes.html")
    expect location(norm_address) == "/docs/3.0.0/notes.html"
    publish(owner(), "3.0.1", pages)
    expect location(norm_address) == "/docs/3.0.1/notes.html"
  })
}

test "a correction of that whole page decides too, unless a topic's file overrules it" {
  with_server(() => {
    norms = publish_linalg("vector_norm")
    correct("1.0.0/linalg.html?to=2.0.0&topic=norm", "norms.html")
    pages = [norms, page("solve.html", prose("solvew"))]
    publish(owner(), "3.0.0", pages)
    correct("2.0.0/linalg.html?to=3.0.0", "solve.html")
    expect location(norm_address) == "/docs/3.0.0/solve.html"

    publish(owner(), "4.0.0", pages + [page("stats.html", prose("statsw"), ["norm"])])
    expect location(norm_address) == "/docs/4.0.0/norms.html"
  })
}

test "that correction beats the topic's earlier one, until the topic is corrected from there too" {
  with_server(() => {
    norms = publish_linalg("vector_norm")
    publish(owner(), "3.0.0", [norms, page("solve.html", prose("solvew"))])
    correct("1.0.0/linalg.html?to=2.0.0&topic=norm", "norms.html")
    expect location(norm_address) == "/docs/3.0.0/norms.html"

    correct("2.0.0/linalg.html?to=3.0.0", "solve.html")
    expect location(norm_address) == "/docs/3.0.0/solve.html"
    expect location("/go/1.0.0/linalg.html?topic=norm") == "/docs/3.0.0/norms.html"

    correct("2.0.0/linalg.html?to=3.0.0&topic=norm", "norms.html")
    expect location(norm_address) == "/docs/3.0.0/norms.html"
  })
}

// Which pages define the topic in a release. Each page keeps its path and its text.
data Definers { p: Bool, q: Bool, r: Bool }

fn Definers.pages(self) -> List<Page> {
  [("p", @p), ("q", @q), ("r", @r)].map(((path, defines)) => {
    page(path, prose("{path}w"), if defines { ["t"] } else { [] })
  })
}

test "a bookmark of a topic leads where that release's own address does, and obeys corrections" (
  editions: [Definers; 4],
  ends_in_prerelease: Bool,
) {
  set_time_limit(120s)
  with_server(() => {
    (olga, names) = (owner(), ["1.0.0", "1.0.1", "1.1.0", "1.1.1"])
    for i, name in names { publish(olga, name, editions[i].pages()) }
    if ends_in_prerelease { publish(olga, "1.1.2rc1", editions[0].pages()) }

    for (series, last) in [("latest", 3), ("1", 3), ("1.0", 1)] {
      marked = editions[..last + 1].find_last_where(it => it.p) else last
      (address, own) = ("/docs/{series}/p?topic=t", "{names[marked]}/p?topic=t&to={names[last]}")
      expect location(address) == location("/go/{own}")
      if series == "latest" {
        expect anonymous().get("/history/latest/p?topic=t").text_at("from.release") == names[marked]
      }

      if marked == last { continue }
      for path in ["p", "q", "r"] {
        correct(own, path)
        expect location(address) == "/docs/{names[last]}/{path}"
      }

      expect olga.delete("/corrections/{own}").status() == 204
    }
  })
}
