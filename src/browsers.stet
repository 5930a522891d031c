// Tells browsers from other clients, and sends them pages in place of JSON.
import error
import markup
import server/http { Request, Response }
import server/page
import ./pages

// The pages have their style inside them, and need nothing else.
const page_policy = "default-src 'none'; script-src 'none'; style-src 'unsafe-inline'"

pub fn is_browser(request: Request) -> Bool {
  request.headers_to_forward(["accept"]).any(((_, accept)) => names_html(accept))
}

fn names_html(accept: Str) -> Bool {
  accept.lower_ascii().split(',').any(range => {
    parts = range.split(';').map(part => part.trim())
    parts.first() == "text/html"
      and not parts.any(part => part.strip_prefix("q=")?.to_float() == 0.0)
  })
}

pub fn page_reply(status: u16, take content: Html) -> Response {
  uncached(page.html(status, content).header("content-security-policy", page_policy))
}

// For every reply that a correction or a new release can change.
pub fn uncached(take response: Response) -> Response {
  response.header("cache-control", "no-cache")
}

// For every reply that a browser might get another way, so that no cache mixes them up.
pub fn varying(take response: Response) -> Response { response.header("vary", "accept") }

// Makes the reply for every request that fails.
pub fn error_reply(request: Request, failure: error.Error) -> Response {
  route = request.path.split('/').get(1)
  if route == "counterpart" { return uncached(http.coded_errors(request, failure)) }
  if route is not "docs" | "go" | "history" { return http.coded_errors(request, failure) }

  if failure.status == 404 and is_browser(request) {
    varying(page_reply(404, pages.not_found(request.path, failure)))
  } else {
    varying(uncached(http.coded_errors(request, failure)))
  }
}
