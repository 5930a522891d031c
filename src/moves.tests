// Tests of where readers are led when pages are merged, renamed or moved.
import server/scenarios { anonymous }
import ./samples { Page, page, words }
import ./scenes { owner, publish, with_server }

with scenarios

fn location(address: Str) -> Text {
  reply = anonymous().get(address)
  expect reply.status() == 302
  reply.header("location")
}

test "a page that's merged, word for word, into a long one leads there" {
  with_server(() => {
    (tips, guide) = (words("p6", 300), words("g6", 10_000))
    publish(owner(), "1.0.0", [page("tips.html", tips), page("guide.html", guide)])
    publish(owner(), "2.0.0", [page("guide.html", "{guide} {tips}")])
    expect location("/docs/latest/tips.html") == "/docs/2.0.0/guide.html"
  })
}

test "thirty pages that become one all lead to it, and so do those that it splits into" {
  with_server(() => {
    parts = List.filled_by(30, i => page("p{i}.html", words("p{i}", 300)))
    for name in ["1.0.0", "3.0.0"] { publish(owner(), name, parts) }
    publish(owner(), "2.0.0", [page("all.html", parts.map(it => it.text).join(" "))])
    for name in ["1.0.0", "3.0.0"] {
      for it in parts {
        expect location("/go/{name}/{it.path}?to=2.0.0") == "/docs/2.0.0/all.html"
      }
    }
  })
}

test "pages that share a long section are followed when they're renamed, but not when dropped" {
  with_server(() => {
    base = words("base", 5_000)
    classes = List.filled_by(30, i => page("c{i}.html", "<p>{words("c{i}", 60)} {base}"))
    others = List.filled_by(200, i => page("p{i}.html", "<p>{words("p{i}", 60)}"))
    publish(owner(), "1.0.0", classes + others)
    if each(false, true) {
      publish(owner(), "2.0.0", classes[1..] + others)
      expect anonymous().get("/docs/latest/c0.html").status() == 410
      return
    }

    renamed = List.filled_by(30, i => page("d{i}.html", "{classes[i].text}\n"))
    publish(owner(), "2.0.0", renamed + others)
    for i in 0..30 {
      expect location("/docs/latest/c{i}.html") == "/docs/2.0.0/d{i}.html"
    }
  })
}
