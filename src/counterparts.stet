// The routes that lead a reader from an old address to the same page in another release.
import json
import server/http { Anyone, Request, Response }
import server/verbs { Verbs }
import ./aliases { latest, starting_page }
import ./answers { Answer, answer_for, url_of }
import ./browsers { is_browser, page_reply, uncached, varying }
import ./catalog { Catalog, Place, Release }
import ./history { has_split, History }
import ./history_page
import ./manifest { Topic }
import ./pages
import ./state { database }
import ./version { every_version, Series }
import ./visits

// A history is up to a thousand searches, and has to be answered however tangled they are.
const history_limits = http.Options { time_limit: 5m, memory: 1 << 30 }

pub fn add_routes(edit router: http.Router<Text>) {
  router.read("GET /go/:name/*", go_to_counterpart)
  router.read("GET /docs/latest/*", go_to_latest)  // A series shares its route with the files.

  // A version switcher may be on any site, or in a sandboxed page, which has no origin.
  router.any_origin(group => {
    group.read("GET /counterpart/:name/*", send_counterpart)
    group.with(history_limits, patient => patient.read("GET /history/:name/*", show_history))
  })
}

// `to` is a release's name or a series, and is the latest if it's left out.
data Wanted is http.Query { to: Text? = none, topic: Topic? = none }
pub data WantedTopic is http.Query { topic: Topic? = none }

fn send_counterpart(
  by: Anyone,
  request: Request,
  name: Str,
  address: http.Rest,
  wanted: Wanted,
) -> Response {
  claim if succeeds {
    any show_counterpart(_, _, from, at, asked) returned answer {
      result.status == 200
        and result.bytes() == json.encode(answer)
        and from == name
        and at.text == address.text
        and asked == wanted
    }
  }

  uncached(http.json(200, json.encode(show_counterpart(by, request, name, address, wanted))))
}

fn show_counterpart(
  _: Anyone,
  request: Request,
  name: Str,
  address: http.Rest,
  wanted: Wanted,
) -> Answer {
  // The reply is the answer to what was asked.
  claim if succeeds {
    any answer_for(known, start, topic, target) returned answer {
      answer == result
        and start == Place { release: name, path: manifest.path_of(address.text) }
        and topic == wanted.topic
        and is_named(known, target, wanted.to else "latest")
    }
  }

  start = Place { release: name, path: manifest.path_of(address.text) }
  answer = database.read(request, state => {
    // This fails if there's no such file.
    _ = state.catalog.release(start.release).file(start.path)
    target = aliases.target(state.catalog, wanted.to else latest)
    answer_for(state.catalog, start, wanted.topic, target)
  })

  visits.count(start)
  answer
}

fn go_to_counterpart(
  by: Anyone,
  request: Request,
  name: Str,
  address: http.Rest,
  wanted: Wanted,
) -> Response {
  claim before reply_for(_, page, topic, sent) {
    any show_counterpart(_, _, from, at, asked) returned answer {
      answer == sent and from == name and at.text == address.text and asked == wanted
    }
      and page == Place { release: name, path: manifest.path_of(address.text) }
      and topic == wanted.topic
  }

  claim if succeeds {
    any reply_for(_, _, _, _) returned response { identical(response, result) }
  }

  answer = show_counterpart(by, request, name, address, wanted)
  reply_for(
    request,
    Place { release: name, path: manifest.path_of(address.text) },
    wanted.topic,
    answer,
  )
}

fn go_to_latest(_: Anyone, request: Request, address: http.Rest, wanted: WantedTopic) -> Response {
  claim before go_to_newest(_, _, series, at, topic) {
    series == every_version and at.text == address.text and topic == wanted.topic
  }

  claim if succeeds {
    any go_to_newest(_, _, _, _, _) returned response { identical(response, result) }
  }

  go_to_newest(request, latest, every_version, address, wanted.topic)
}

// `name` is what the reader called the series.
pub fn go_to_newest(
  request: Request,
  name: Str,
  series: Series,
  address: http.Rest,
  topic: Topic?,
) -> Response {
  claim before reply_for(_, page, asked, sent) {
    any answer_for(known, start, searched, target) returned answer {
      answer == sent
        and page == start
        and start.path == manifest.path_of(address.text)
        and asked == topic
        and searched == topic
        and is_newest(known, target, series)
    }
  }

  claim if succeeds {
    any reply_for(_, _, _, _) returned response { identical(response, result) }
  }

  (start, answer) = database.read(request, state => {
    newest = state.catalog.newest_of(series) else fail catalog.no_release(name)
    place = starting_page(state.catalog, series, manifest.path_of(address.text), newest, topic)
      else fail catalog.no_file()
    (place, answer_for(state.catalog, place, topic, newest))
  })

  // An address that's still current is counted when the redirect is followed.
  if start.release != answer.release { visits.count(start) }
  reply_for(request, start, topic, answer)
}

fn show_history(
  _: Anyone,
  request: Request,
  name: Str,
  address: http.Rest,
  wanted: Wanted,
) -> Response {
  claim visits.count never called

  (path, wants_page) = (manifest.path_of(address.text), is_browser(request))
  response = database.read(request, state => {
    start = match aliases.meaning_of(name, is_published: state.catalog.releases.has(name)) {
      :latest => {
        newest = aliases.target(state.catalog, latest)
        starting_page(state.catalog, every_version, path, newest, wanted.topic)
          else fail catalog.no_file()
      }
      :release | :series(_) => {
        _ = state.catalog.release(name).file(path)  // This fails if there's no such file.
        Place { release: name, path }
      }
    }

    target = aliases.target(state.catalog, wanted.to else latest)
    found = History.of(state.catalog, start, wanted.topic, target)
    if not wants_page { return uncached(http.json_of(200, found)) }

    latest_name = aliases.target(state.catalog, latest).name
    page_reply(200, history_page.render(found, wanted.topic, latest_name))
  })

  varying(response)
}

spec fn is_named(known: Catalog, release: Release, name: Text) -> Bool {
  if name == "latest" {
    is_newest(known, release, every_version)
  } else if known.releases.row(name) is some(named) {
    identical(named, release)
  } else {
    version.parse_series(name) is some(series) and is_newest(known, release, series)
  }
}

spec fn is_newest(known: Catalog, release: Release, series: Series) -> Bool {
  known.newest_of(series) is some(newest) and identical(newest, release)
}

fn reply_for(request: Request, start: Place, topic: Topic?, answer: Answer) -> Response {
  // A browser gets the same status as any other client.
  claim if succeeds { result.status == status_for(answer) }

  // Only a browser, if it has no counterpart or its page has split, gets anything but `redirect`'s.
  claim if succeeds {
    (is_browser returned true and answer.path is none)
      or (is_browser returned true and topic is none and has_split returned true)
      or any redirect(sent) returned response { sent == answer and identical(response, result) }
  }

  if not is_browser(request) { return redirect(answer) }
  if answer.path is none {
    return varying(page_reply(status_for(answer), pages.missing(start, topic, answer)))
  }

  // A browser doesn't send what follows the #, but keeps it, and so scrolls the history to a topic.
  if topic is none and database.read(request, state => has_split(state.catalog, start, answer)) {
    url = Href.append_path("/history/{start.release}?to={answer.release}", start.path)
    return varying(uncached(http.redirect(url, 302)))
  }

  redirect(answer)
}

fn status_for(answer: Answer) -> u16 {
  if answer.path is not none { 302 } else if answer.status is :removed { 410 } else { 404 }
}

// The redirect is temporary, since a correction or a new release can change it.
fn redirect(answer: Answer) -> Response {
  claim match answer.path {
    some(_) => result.status == 302 and http.redirect called
    none => result.status == (if answer.status is :removed { 410 } else { 404 })
      and result.bytes() == json.encode(answer)
  }

  claim before http.redirect(to, _) {
    answer.path is some(path) and identical(to, url_of(answer.release, path))
  }

  response = match answer.path {
    some(path) => http.redirect(url_of(answer.release, path), 302)
    none => http.json(status_for(answer), json.encode(answer))
  }

  varying(uncached(response))
}
