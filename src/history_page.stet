// A history, as a browser shows it.
import markup
import ./answers { Answer, url_of }
import ./catalog { Place }
import ./history { History, TopicAnswer }
import ./manifest { Topic }
import ./pages { caveats, tag }

// `topic` is the one that the releases' answers are about.
pub fn render(history: History, topic: Topic?, latest: Str) -> Html {
  content: Html = """
    <h1>History of {pages.subject(history.from.path, topic)}</h1>
    <ul class="rows">
    {release_rows(history, latest)}</ul>
    {topic_lists(history)}
    <p><a href="/">See all the releases</a></p>
    """
  pages.frame("History of {history.from.path}", content)
}

// Neighbors that say the same share a row.
fn release_rows(history: History, latest: Str) -> List<Html> {
  history.releases.reversed().chunks_by(answer => outcome(answer).into_text()).map(alike => {
    names = alike.map(answer => release_name(answer, history.from, latest))
    row: Html = "<li><p class=\"names\">{names}</p><p>{outcome(alike[0])}</p></li>\n"
    row
  })
}

fn release_name(answer: Answer, start: Place, latest: Str) -> Html {
  name: Html = if answer.path is some(path) {
    "<a href=\"{url_of(answer.release, path)}\">{answer.release}</a>"
  } else {
    "{answer.release}"
  }

  tags = [
    tag("latest", answer.release == latest),
    tag("you started here", answer.release == start.release),
  ]
  "<span>{name}{tags}</span> "
}

fn outcome(answer: Answer) -> Html {
  path = answer.path else return "{pages.absence(answer)}{caveats(answer)}"
  but = if answer.defines_topic == false { ", which doesn't define the topic" } else { "" }
  "<code>{path}</code>{but}{caveats(answer)}"
}

// A topic is its item's id, so a browser scrolls to it. Nothing else on the page has an id.
fn topic_lists(history: History) -> List<Html> {
  var parts = List<Html>()
  if history.topics.is_empty() { return parts }

  parts.push("<h2>Its topics in {history.to}</h2>\n")
  for definer, topics in history.topics.group_by(it => it.answer.definer()) {
    path = definer else continue
    file = pages.file_link(history.to, path)
    parts.push("<h3>In {file}</h3>\n<ul>\n{topics.map(it => defined_item(it, path))}</ul>\n")
  }

  others = history.topics.filter(it => it.answer.definer() is none).map(it => other_item(it))
  if not others.is_empty() { parts.push("<h3>Other topics</h3>\n<ul>\n{others}</ul>\n") }
  if history.more_topics > 0 {
    parts.push(
      "<p>Not listed here: {history.more_topics.with_noun("more topic", "more topics")}.</p>\n"
    )
  }

  parts
}

fn defined_item(it: TopicAnswer, path: Str) -> Html {
  url = Href.append_path("/docs/{it.answer.release}#{it.topic}", path)
  "<li id=\"{it.topic}\"><a href=\"{url}\"><code>{it.topic}</code></a>{caveats(it.answer)}</li>\n"
}

fn other_item(it: TopicAnswer) -> Html {
  words: Html = if it.answer.path is some(path) {
    "It leads to {pages.file_link(it.answer.release, path)}, which doesn't define it."
  } else {
    pages.absence(it.answer)
  }

  "<li id=\"{it.topic}\"><code>{it.topic}</code> – {words}{caveats(it.answer)}</li>\n"
}
