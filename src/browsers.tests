import server/scenarios { anonymous }
import ./browsing { browser, varies_by_accept }
import ./scenes { publish_split, with_server }

with scenarios

expect names_html(each("text/html", "TEXT/Html", "application/json, text/html ; q=0.1"))
expect not names_html(each("", "*/*", "text/*", "text/htmlx", "text/html;q=0", "text/html; Q=0.00"))

test "other clients still get JSON for a 404, which no cache may give to a browser" {
  with_server(() => {
    publish_split()
    for client in [anonymous(), anonymous().with_header("accept", "*/*")] {
      for address in ["/docs/9/a", "/go/9/a", "/history/9/a"] {
        reply = client.get(address)
        expect reply.body == `{"error":"no_release","message":"there's no such release"}`
        expect reply.status() == 404 and varies_by_accept(reply)
      }
    }
  })
}

test "a browser gets JSON where there's no page" {
  with_server(() => {
    publish_split()
    for address in [
      "/counterpart/1.0/fit.html", "/counterpart/1.0/nope.html", "/releases", "/releases/9",
      "/popular", "/docsx", "/go/1.0/fit.html?to=1.0&to=1.1",
    ] {
      expect browser().get(address).body == anonymous().get(address).body
    }
  })
}
