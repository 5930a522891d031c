// A slow model of the search for a whole page, for releases that are named 0, 1, 2 and so on. It
// takes the inferred links as given, and shares no other code with the search.
import ./catalog { Catalog }
import ./corrections { Correction, whole_page }
import ./trail { Move }
import ./trail_samples { files_in, numbers }

// The correction that holds for a page.
fn holding(
  catalog: Catalog,
  at: Int,
  path: Str,
  topic: Str,
  to: Int,
  only_plain: Bool = false,
) -> Correction? {
  if at == to { return none }
  var from = at
  while 0 <= from < catalog.releases.size() {
    if catalog.corrections.get(("{from}", path, topic, "{to}")) is some(said)
        and stays(catalog, from, path, at, only_plain) {
      return said
    }

    from -= (to - at).sign()
  }

  none
}

// Whether a page keeps its path, without doubt, in every release up to `until`.
pub fn stays(catalog: Catalog, from: Int, path: Str, until: Int, only_plain: Bool) -> Bool {
  var passed = List<Passed>(), at = from
  while at != until {
    passed.push(Passed { at, path })
    next = at + (until - from).sign()
    linked = linked_move(catalog, passed, next)
    move = if only_plain { linked } else { model_move(catalog, passed, next, linked, true) }
    is_moved = only_plain and numbers(catalog).any(source => {
      (next - source).sign() == next - at
        and catalog.corrections.get(("{source}", path, whole_page, "{next}")) is some(said)
        and said.path != path
    })

    if move.path != path or move.is_doubtful() or is_moved { return false }
    at = next
  }

  true
}

// The page that a correction leads this one to, if it has a copy in `to`, and its release.
fn beyond(catalog: Catalog, at: Int, path: Str, to: Int, only_plain: Bool) -> (Text, Int)? {
  if holding(catalog, at, path, whole_page, to, only_plain) is not none { return none }
  farther = numbers(catalog).filter(it => (it - to).sign() == (to - at).sign())
  for release in farther.sorted_by(it => (it - to).abs()) {
    led_to = holding(catalog, at, path, whole_page, release, only_plain)?.path else continue
    if stays(catalog, release, led_to, to, only_plain) { return (led_to, release) }
  }

  none
}

data Passed { at: Int, path: Text, sure_from: Size = 0 }

fn is_new_path(passed: [Passed], i: Int) -> Bool {
  i == 0 or passed[i].path != passed[i - 1].path or (passed[i].at - passed[i - 1].at).abs() > 1
}

fn linked_move(catalog: Catalog, passed: [Passed], next: Int) -> Move {
  last = passed[passed.size - 1]
  link = catalog.inferred_link("{last.at}", last.path, catalog.published("{next}"))
  sure_from = if link?.is_doubtful == true { passed.size } else { last.sure_from }
  Move { path: link?.path, sure_from }
}

// Where a request for a whole page goes in the release `next`, if links alone say `linked`.
fn model_move(
  catalog: Catalog,
  passed: [Passed],
  next: Int,
  linked: Move,
  only_plain: Bool,
) -> Move {
  for i, it in passed {
    if is_new_path(passed, i)
        or catalog.corrections.has(("{it.at}", it.path, whole_page, "{next}")) {
      said = holding(catalog, it.at, it.path, whole_page, next, only_plain) else continue
      return Move { path: said.path, sure_from: it.sure_from, basis: :correction }
    }
  }

  unsure = if linked.path is none { passed } else { passed[..linked.sure_from] }
  paths = files_in(catalog, next).keys().sorted_by(path => (path != linked.path, path[..]))
  open = passed[..max(unsure.size, linked.bridged)]
  for it in open {
    sources = paths.filter(path => {
      holding(catalog, next, path, whole_page, it.at, only_plain)?.path == it.path
    })

    if not sources.is_empty() { return to_first(sources, it, passed) }
  }

  // In a page that's as it was in the release before, what it takes over comes last or not at all.
  is_forward = passed[0].at < next
  is_patched = linked.path is some(path)
    and next > 0
    and files_in(catalog, next - 1).get(path)?.sha256 == files_in(catalog, next)[path].sha256
    and not (is_forward and linked.sure_from == passed.size)
  var is_ruled_out = false
  for it in unsure {
    if linked.path is some(path)
        and holding(catalog, next, path, whole_page, it.at, only_plain) is some(said)
        and said.path != it.path {
      if not is_patched or catalog.corrections.has(("{next}", path, whole_page, "{it.at}")) {
        return Move { path: none, basis: :correction }
      }

      is_ruled_out = not is_forward
    }
  }

  for i, it in unsure {
    if beyond(catalog, it.at, it.path, next, only_plain) is some((path, to))
        and (is_new_path(passed, i)
          or catalog.corrections.has(("{it.at}", it.path, whole_page, "{to}")))
        and not (catalog.corrections.get(("{next}", path, whole_page, "{it.at}")) is some(own)
          and own.path != it.path) {
      return Move { ..to_first([path], it, passed), bridged: i + 1 }
    }

    if not is_new_path(passed, i) { continue }
    for release in numbers(catalog).sorted_by(release => (release - it.at).abs()) {
      sources = paths.filter(path => {
        beyond(catalog, next, path, it.at, only_plain) == (it.path, release)
      })

      if not sources.is_empty() {
        return Move { ..to_first(sources, it, passed), bridged: i + 1 }
      }
    }
  }

  for it in open {
    own = catalog.corrections.get(("{next}", linked.path else break, whole_page, "{it.at}"))
    if own is some(said) and said.path != it.path { is_ruled_out = true }
  }

  if not is_ruled_out { return linked }
  Move { path: none, basis: :correction }
}

fn to_first(paths: [Text], from: Passed, passed: [Passed]) -> Move {
  sure_from = if paths.size > 1 { passed.size } else { from.sure_from }
  Move { path: paths[0], sure_from, basis: :correction }
}

pub fn model_answer(catalog: Catalog, start: Int, path: Str, last: Int) -> Move {
  var passed: List<Passed> = [Passed { at: start, path }], move = Move { path }
  var at = start, stays_gone = false
  while at != last {
    at += (last - start).sign()
    seen = passed[passed.size - 1]
    linked = if (at - seen.at).abs() == 1 {
      Move { ..linked_move(catalog, passed, at), bridged: move.bridged }
    } else if not stays_gone and files_in(catalog, at).has(seen.path) {
      Move { path: seen.path, sure_from: passed.size }
    } else {
      Move { path: none }
    }

    move = model_move(catalog, passed, at, linked, only_plain: false)
    stays_gone = move.path is none and (stays_gone or move.basis is :correction)
    if move.path is some(found) {
      passed.push(Passed { at, path: found, sure_from: move.sure_from })
    }
  }

  without_doubt_if_gone(move)
}

pub fn without_doubt_if_gone(move: Move) -> Move {
  if move.path is none { Move { path: none, basis: move.basis } } else { move }
}

// The catalog in which maintainers made each correction in its copies too.
pub fn written_out(catalog: Catalog) -> Catalog {
  var written = copy catalog
  for (_, path, topic, to) in catalog.corrections.all().keys() {
    for at in 0..catalog.releases.size() {
      if holding(catalog, at, path, topic, to.to_int() else panic("a number")) is some(said) {
        written.corrections.put(("{at}", path, topic, to), said)
      }
    }
  }

  written
}
