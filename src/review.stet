// The reports that a maintainer reads before and after publishing a release.
import error
import json { Json }
import server/http { Request }
import server/verbs { Verbs }
import ./catalog { Catalog, Place }
import ./linking { Evidence }
import ./publishing
import ./roles { Maintainer }
import ./state { database, State }
import ./stranding { Forecast, Stranding }
import ./trail { Finder }

pub fn add_routes(edit router: http.Router<Text>) {
  router.read("GET /popular", list_popular)
  router.with(publishing.linking_limits, group => {
    group.read("GET /drafts/:name/stranded", list_stranded)
    group.read("GET /drafts/:name/doubtful", doubts_about_draft)
    group.read("GET /releases/:name/doubtful", doubts_about_release)
  })
}

data Doubt { from: Place, to: Place, evidence: Evidence }
data Doubts is Json { doubtful: List<Doubt> }

fn doubts_about_draft(_: Maintainer, request: Request, name: Str) -> Doubts {
  texts = publishing.read_texts(request, name)
  database.read(request, state => doubts_about(publishing.preview(state, name, texts), name))
}

fn doubts_about_release(_: Maintainer, request: Request, name: Str) -> Doubts {
  database.read(request, state => doubts_about(state.catalog, state.catalog.release(name).name))
}

// The doubtful links between a release and its neighbors, in both directions.
fn doubts_about(catalog: Catalog, name: Str) -> Doubts {
  var doubtful = List<Doubt>()
  for neighbor in catalog.neighbors(name).names() {
    doubtful.append(doubts_between(catalog, neighbor, name))
    doubtful.append(doubts_between(catalog, name, neighbor))
  }

  Doubts { doubtful }
}

// A link is left out once a correction has settled it.
fn doubts_between(catalog: Catalog, from: Str, to: Str) -> List<Doubt> {
  var finder = Finder(catalog)
  catalog.links_between(from, to).by_path.filter_map((path, link) => {
    start = Place { release: from, path }
    if not link.is_doubtful or finder.follow(start, catalog.release(to)).is_corrected {
      return none
    }

    Doubt { from: start, to: Place { release: to, path: link.path }, evidence: link.evidence }
  })
}

// The `top` most visited addresses, after the first `skip`.
type Top = Int where 1 <= it <= 10_000
data Ranks is http.Query { top: Top = 1_000, skip: Size = 0 }

data Visited { release: Text, path: Text, visits: Int }
data Popular is Json { addresses: List<Visited> }

fn list_popular(_: Maintainer, request: Request, ranks: Ranks) -> Popular {
  database.read(request, state => Popular { addresses: most_visited(state, ranks) })
}

fn most_visited(state: State, ranks: Ranks) -> List<Visited> {
  var found = List<Visited>()
  for rank, row in state.visits.all_by(it => it.popularity).limit(ranks.skip + ranks.top) {
    (release, path) = row.key()
    if rank >= ranks.skip { found.push(Visited { release, path, visits: row.value() }) }
  }

  found
}

data Stranded { release: Text, path: Text, visits: Int, leads_to: Place, missing_from: Text }

// `revision` is the one that the report is about, for the maintainer to publish. `unchecked` counts
// the visited addresses that are less popular than those that were checked.
data StrandedReport is Json {
  revision: Text,
  stranded: List<Stranded>,
  checked: Int,
  unchecked: Int,
}

fn list_stranded(_: Maintainer, request: Request, name: Str, ranks: Ranks) -> StrandedReport {
  texts = publishing.read_texts(request, name)
  database.read(request, state => {
    (after, popular) = (publishing.preview(state, name, texts), most_visited(state, ranks))
    StrandedReport {
      revision: error.found(state.drafts.get(name)).revision,
      stranded: find_stranded(state.catalog, after, name, popular),
      checked: popular.size,
      unchecked: max(state.visits.size() - ranks.skip - ranks.top, 0),
    }
  })
}

// A visit under /docs/latest or a series is counted as one to the page that it starts from. So
// those addresses are checked too, and the first is listed for each path that isn't listed under a
// release.
fn find_stranded(before: Catalog, after: Catalog, name: Str, popular: [Visited]) -> List<Stranded> {
  var forecast = Forecast { before: Finder(before), after: Finder(after) }
  checked = popular.map(it => {
    (it, forecast.check(name, Place { release: it.release, path: it.path }))
  })

  var seen = Set.of(checked.filter(((_, found)) => found is not none).map(((it, _)) => it.path))
  aliases = forecast.aliases(name)
  var stranded = List<Stranded>()
  for (visited, own) in checked {
    if own is some(found) {
      stranded.push(Stranded.of(visited, found))
    } else if seen.add(visited.path) {
      for alias in aliases {
        found = forecast.check_alias(alias, visited.path) else continue
        stranded.push(Stranded.of(Visited { ..visited, release: alias.name }, found))
        break
      }
    }
  }

  stranded
}

fn Stranded.of(visited: Visited, found: Stranding) -> Stranded {
  Visited { release, path, visits } = visited
  Stranded { release, path, visits, leads_to: found.leads_to, missing_from: found.missing_from }
}
