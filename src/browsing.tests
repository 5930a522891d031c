// Steps for the tests that read pages as a browser would.
import html
import server/scenarios { Reply, TestClient, anonymous }

pub fn browser() -> TestClient {
  anonymous()
    .with_header("accept", "text/html,application/xhtml+xml,application/xml;q=0.9,*/*;q=0.8")
}

// The library lists headers of its own there too.
pub fn varies_by_accept(reply: Reply) -> Bool {
  reply.header("vary").split(',').any(name => name.trim() == "accept")
}

const elements = "html head meta title style body main h1 h2 h3 p ul li a code span small"
const attributes = "lang charset name content class id href"

// What a reader sees, a line for each block, with each link's address after its text.
pub fn lines_of(reply: Reply) -> List<Text> {
  expect reply.header("content-type") == "text/html; charset=utf-8"
  expect reply.header("content-security-policy").contains("default-src 'none'")
  expect reply.header("cache-control").trim_prefix("private, ") == "no-cache"  // the library's word

  var lines: List<Text> = [""], href = "", is_in_body = false
  for token in html.tokens(reply.body) {
    match token {
      :start(tag) => {
        expect elements.words().has(tag.name)
        expect tag.attributes.all(((name, _)) => attributes.words().has(name))
        is_in_body = is_in_body or tag.name == "body"
        if tag.name is "h1" | "h2" | "h3" | "p" | "li" { lines.push("") }
        if tag.get("id") is some(id) { lines[lines.size - 1].add("#{id}: ") }
        href = tag.get("href") else href
      }
      :end(name) => if name == "a" { lines[lines.size - 1].add(" <{href}>") }
      :text(text) => if is_in_body { lines[lines.size - 1].add(text) }
      :comment(_) => {}
    }
  }

  lines.map(line => line.words().list().join(" ")).filter(line => line != "")
}

// The page that a browser gets, which has to have this status and only links that work.
pub fn read_page(address: Str, status: Int) -> List<Text> {
  reply = browser().get(address)
  expect reply.status() == status and varies_by_accept(reply)
  for token in html.tokens(reply.body) {
    if token is :start(tag) and tag.get("href") is some(href) {
      expect anonymous().get(href.cut('#').0).status() == 200
    }
  }

  lines_of(reply)
}
