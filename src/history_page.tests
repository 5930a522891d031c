import server/scenarios { anonymous }
import ./browsing { read_page, varies_by_accept }
import ./samples { page, prose }
import ./scenes { correct, escaped, owner, publish, publish_split, with_server }

with scenarios

const by_maintainer = "A maintainer has corrected where it leads."

test "a history's page groups the releases, and lists each topic under its file" {
  with_server(() => {
    publish_split()
    expect read_page("/history/1.1/linalg.html?to=2.0", 200) == [
      "History of linalg.html",
      "3.0rc1 </docs/3.0rc1/solve.html> 2.0 </docs/2.0/solve.html> latest",
      "solve.html",
      "1.1 </docs/1.1/linalg.html> you started here 1.0 </docs/1.0/linalg.html>",
      "linalg.html",
      "Its topics in 2.0",
      "In solve.html </docs/2.0/solve.html>",
      "#inv: inv </docs/2.0/solve.html#inv>",
      "#solve: solve </docs/2.0/solve.html#solve>",
      "In norm.html </docs/2.0/norm.html>",
      "#norm: norm </docs/2.0/norm.html#norm>",
      "Other topics",
      "#det: det – It leads to solve.html </docs/2.0/solve.html>, which doesn't define it.",
      "See all the releases </>",
    ]
    expect varies_by_accept(anonymous().get("/history/1.1/linalg.html"))
  })
}

test "a history's page says when a page was removed or not yet added" {
  with_server(() => {
    publish_split()
    expect read_page("/history/1.0/fit.html", 200)[1..3]
      == ["3.0rc1 2.0 latest", "It was removed in 2.0."]
    expect read_page("/history/3.0rc1/plot.html?to=1.0", 200)[1..] == [
      "3.0rc1 </docs/3.0rc1/plot.html> you started here 2.0 </docs/2.0/plot.html> latest",
      "plot.html",
      "1.1 1.0",
      "Not yet added: 1.1 doesn't have it yet.",
      "See all the releases </>",
    ]
  })
}

test "a topic's history says where its page doesn't define it" {
  with_server(() => {
    publish_split()
    lines = read_page("/history/1.0/linalg.html?topic=det", 200)
    expect lines[0] == "History of the topic det of linalg.html"
    expect lines[2] == "solve.html, which doesn't define the topic" and lines[4] == "linalg.html"
  })
}

test "a history's page says where a maintainer had a say" {
  with_server(() => {
    publish_split()
    correct("1.0/linalg.html?to=2.0", "norm.html")
    correct("1.0/linalg.html?to=2.0&topic=inv", none)
    expect read_page("/history/1.1/linalg.html", 200)[1..13] == [
      "3.0rc1 </docs/3.0rc1/norm.html> 2.0 </docs/2.0/norm.html> latest",
      "norm.html {by_maintainer}",
      "1.1 </docs/1.1/linalg.html> you started here 1.0 </docs/1.0/linalg.html>",
      "linalg.html",
      "Its topics in 2.0",
      "In norm.html </docs/2.0/norm.html>",
      "#norm: norm </docs/2.0/norm.html#norm> {by_maintainer}",
      "In solve.html </docs/2.0/solve.html>",
      "#solve: solve </docs/2.0/solve.html#solve>",
      "Other topics",
      "#det: det – It leads to norm.html </docs/2.0/norm.html>, which doesn't define it. {by_maintainer}",
      "#inv: inv – It was removed in 2.0. {by_maintainer}",
    ]
  })
}

test "a guess isn't grouped with a sure answer, nor a release with one that's no neighbor" {
  with_server(() => {
    for name, text in ["old", "a", "a", "new"] {
      publish(owner(), "{name}", [page("p", prose(text))])
    }

    expect read_page("/history/1/p", 200)[1..7] == [
      "3 </docs/3/p> latest",
      "p This is only a guess.",
      "2 </docs/2/p> 1 </docs/1/p> you started here",
      "p",
      "0 </docs/0/p>",
      "p This is only a guess.",
    ]
  })
}

test "a history's page counts the topics that it doesn't list" {
  with_server(() => {
    publish(owner(), "1", [page("p", "p", List.filled_by(1_200, i => Topic("t{i}")))])
    lines = browsing.lines_of(browsing.browser().get("/history/1/p"))
    expect lines.count(line => line.starts_with("#t")) == 1_000
    expect lines.has("Not listed here: 200 more topics.")
  })
}

test "no path or topic can act as markup in a history" {
  with_server(() => {
    (path, topic) = (`a"><b>&amp; #?%é.html`, "</li><img src=x onerror=alert(1)>")
    publish(owner(), "1.0", [page("index.html", "home"), page(path, prose("odd"), [topic])])
    publish(owner(), "2.0", [page("index.html", "home")])
    (address, url) = ("/history/1.0/{escaped(path)}", "/docs/1.0/{escaped(path)}")
    expect anonymous().get(url).body == prose("odd")

    lines = read_page(address, 200)
    expect lines[0] == "History of {path}" and lines[3] == "1.0 <{url}> you started here"
    expect lines[7] == "#{topic}: {topic} – It was removed in 2.0."

    defined = read_page("{address}?to=1.0&topic={topic.percent_encode()}", 200)
    expect defined[0] == "History of the topic {topic} of {path}"
    expect defined[7] == "#{topic}: {topic} <{url}#{topic.percent_encode()}>"
  })
}
