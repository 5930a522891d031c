// The pages that readers see in a browser. They're built as Html, which escapes every value.
import error
import markup
import ./aliases
import ./answers { Answer, url_of }
import ./catalog { Catalog, Place }
import ./manifest { Topic }

const style: Html = embed "style.html"

pub fn frame(title: Str, content: Html) -> Html {
  """
    <!doctype html>
    <html lang="en">
    <head>
    <meta charset="utf-8">
    <meta name="viewport" content="width=device-width, initial-scale=1">
    <title>{title}</title>
    {style}</head>
    <body>
    <main>
    {content}
    </main>
    </body>
    </html>
    """
}

pub fn tag(words: Str, is_shown: Bool) -> Html {
  if is_shown { " <span class=\"tag\">{words}</span>" } else { "" }
}

pub fn file_link(release: Str, path: Str) -> Html {
  "<a href=\"{url_of(release, path)}\"><code>{path}</code></a>"
}

// What a reader asked about.
pub fn subject(path: Str, topic: Topic?) -> Html {
  name = topic else return "<code>{path}</code>"
  "the topic <code>{name}</code> of <code>{path}</code>"
}

// For an answer that has no path.
pub fn absence(answer: Answer) -> Html {
  release = answer.missing_from else panic("a page that's gone is missing from some release")
  if answer.status is :removed {
    "It was removed in {release}."
  } else {
    "Not yet added: {release} doesn't have it yet."
  }
}

pub fn caveats(answer: Answer) -> Html {
  guess: Html = if answer.doubtful { " <small>This is only a guess.</small>" } else { "" }
  if not answer.corrected { return guess }
  "{guess} <small>A maintainer has corrected where it leads.</small>"
}

pub fn home(known: Catalog) -> Html {
  latest = known.latest()
    else return frame("Documentation", "<h1>Documentation</h1><p>Nothing is published yet.</p>")

  var rows = List<Html>()
  for release in reverse known.in_order() {
    name: Html = if release.manifest.has("index.html") {
      "<a href=\"{url_of(release.name, "index.html")}\">{release.name}</a>"
    } else {
      "{release.name}"
    }

    rows.push("<li>{name}{tag("latest", release.name == latest.name)}</li>\n")
  }

  frame(
    "Documentation",
    """
      <h1>Documentation</h1>
      <p>Choose a release.</p>
      <ul class="rows">{rows}</ul>
      """,
  )
}

// For a page that isn't where the reader looked, but that some release has.
pub fn missing(start: Place, topic: Topic?, answer: Answer) -> Html {
  (title, whereabouts): (Text, Html) = match answer.last_seen {
    none => {
      path = answer.path else panic("a page is either found or last seen")
      (
        "At another address in {answer.release}",
        "<p>In {answer.release}, go to {file_link(answer.release, path)}.{caveats(answer)}</p>",
      )
    }
    some(seen) => {
      when = if answer.status is :removed { "last" } else { "first" }
      link = file_link(seen.release, seen.path)
      (
        "Not in {answer.release}",
        """
          <p>{absence(answer)}{caveats(answer)}</p>
          <p>It was {when} seen in {seen.release}, as {link}.</p>
          """,
      )
    }
  }

  history = if topic is some(name) {
    Href.append_path("/history/{start.release}?topic={name}", start.path)
  } else {
    Href.append_path("/history/{start.release}", start.path)
  }

  content: Html = """
    <h1>{title}</h1>
    <p>You're looking for {subject(start.path, topic)}, from release {start.release}.</p>
    {whereabouts}
    <p><a href="{history}">See where it is in every release</a></p>
    """
  frame(title, content)
}

pub fn not_found(address: Str, failure: error.Error) -> Html {
  what: Html = if failure.client_code() != "no_release" {
    "There's no page at <code>{address}</code>."
  } else if failure.subject == aliases.latest {
    "You asked for <code>{address}</code>, but nothing is published yet."
  } else {
    "You asked for <code>{address}</code>, but there's no release <code>{failure.subject}</code>."
  }

  frame(
    "Not found",
    """
      <h1>Not found</h1>
      <p>{what}</p>
      <p><a href="/">See all the releases</a></p>
      """,
  )
}
