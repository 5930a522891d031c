// Infers, for each page of one release, its counterpart in a neighboring release. Links have a
// direction, since a page that splits has one main successor but is the source of every part.
import json { Json }
import ./own_text { find_own_texts, OwnText }
import ./page_index { file_name, PageIndex }

// Why a candidate may be a page's counterpart. The percentages are of the page's topics and text.
pub data Evidence is Json {
  same_path: Bool = false,
  same_name: Bool = false,  // in another folder, and no other file has that name
  same_bytes: Bool = false,
  is_excerpt: Bool = false,  // most of the candidate's text comes from the page
  topics_percent: Int = 0,
  text_percent: Int = 0,
  own_text_percent: Int? = none,  // of what no other page had, if the link rests on that
}

pub data Link { path: Text, is_doubtful: Bool, evidence: Evidence }

// The links by the path that they start from. Most pages surely stay where they are, so those are
// left out, and `Catalog.inferred_link` fills them in.
pub data Links { by_path: Map<Text, Link> }

const min_passages = 3      // Fewer may be shared by chance.
const related_percent = 25  // Less shared text than this is no reason for a link.
const strong_percent = 50

// Less of a page's own text is no reason for a link. Some of any paragraph's passages are in other
// pages too, so this is well below the 50 words that README.md promises.
const min_own_words = 20

fn Evidence.strength(self) -> Int {
  if @same_bytes { 100 } else { max(@topics_percent, @text_percent) }
}

fn Evidence.shares_content(self) -> Bool {
  @same_bytes or @is_excerpt or @topics_percent > 0 or @text_percent >= related_percent
}

fn Evidence.score(self) -> Int {
  bonus = (if @same_bytes { 100 } else { 0 }) + (if @same_name { 20 } else { 0 })
  @topics_percent + @text_percent + bonus
}

// `passages_of` is given a file's hash.
pub fn infer_links(from: PageIndex, to: PageIndex, passages_of: fn(Str) -> List<u32>) -> Links {
  own_texts = find_own_texts(from, to, passages_of)
  var by_path = Map<Text, Link>()
  for id, page in from.pages {
    is_unchanged = to.id_at(page.path) is some(same) and to.pages[same].sha256 == page.sha256
    if is_unchanged { continue }

    is_opaque = page.topics.is_empty() and from.own_passages[id].size < min_passages
    found = candidates(from, id, to, own_texts[id])
    guess = choose(found, is_opaque)
    link = by_own_text(found, own_texts[id], guess) else guess else continue
    if link.is_doubtful or link.path != page.path { by_path[page.path] = link }
  }

  Links { by_path }
}

// `own_percent` is how much it has of the page's own text.
data Candidate { path: Text, evidence: Evidence, own_percent: Int, size: Int }

// A page keeps its path, unless nothing of it is left there and much of it is somewhere else.
// An opaque page, such as a picture, has no topics or text that could confirm its path.
fn choose(found: [Candidate], is_opaque: Bool) -> Link? {
  moved = best_elsewhere(found)
  same = found.first_where(candidate => candidate.evidence.same_path) else return moved
  if not same.evidence.shares_content()
      and moved is some(rival)
      and rival.evidence.strength() >= strong_percent {
    return Link { ..rival, is_doubtful: true }
  }

  is_sure = is_opaque or same.evidence.strength() >= strong_percent
  Link { path: same.path, is_doubtful: not is_sure, evidence: same.evidence }
}

// A move is sure if the evidence is strong, and no other candidate comes close.
fn best_elsewhere(found: [Candidate]) -> Link? {
  ranked = found
    .filter(
      it => not it.evidence.same_path and (it.evidence.shares_content() or it.evidence.same_name)
    )
    .sorted_by(it => (-it.evidence.score(), it.path[..]))
  best = try ranked.first()
  is_close = ranked.get(1) is some(second) and second.evidence.score() * 2 > best.evidence.score()
  is_sure = best.evidence.strength() >= strong_percent and not is_close
  Link { path: best.path, is_doubtful: not is_sure, evidence: best.evidence }
}

// The file that has most of the page's own text overrules a guess that has little of it, unless
// that has the page's topics, or keeps its path. Of two such files, a page comes before a
// collection.
fn by_own_text(found: [Candidate], own: OwnText, guess: Link?) -> Link? {
  best = try found.min_by(it => (-it.own_percent, it.size, it.path[..]))
  if best.own_percent < strong_percent or own.words * best.own_percent < min_own_words * 100 {
    return none
  }

  if found.first_where(it => it.path == guess?.path) is some(guessed) {
    Candidate { evidence, own_percent, .. } = guessed
    stands = if evidence.same_path {
      evidence.shares_content() or own_percent >= related_percent
    } else {
      max(evidence.topics_percent, own_percent) >= strong_percent
    }

    if stands { return none }
  }

  evidence = Evidence { ..best.evidence, own_text_percent: best.own_percent }
  Link { path: best.path, is_doubtful: true, evidence }
}

data Shared { topics: Int = 0, passages: Int = 0 }

fn candidates(from: PageIndex, id: Int, to: PageIndex, own: OwnText) -> List<Candidate> {
  page = from.pages[id]
  var shared = shared_with(from, id, to)
  for other in to.with_bytes(page.sha256) { _ = shared.get_or_insert(other, Shared {}) }
  for holder in own.holders { _ = shared.get_or_insert(holder.id, Shared {}) }
  at_same_path = to.id_at(page.path)
  if at_same_path is some(other) { _ = shared.get_or_insert(other, Shared {}) }

  name = file_name(page.path)
  namesake = if from.only_named(name) is none { none } else { to.only_named(name) }
  if namesake is some(other) { _ = shared.get_or_insert(other, Shared {}) }

  own_topics = page.topics.count(topic => not from.with_topic(topic).is_empty())
  shared.map((other_id, both) => {
    other = to.pages[other_id]
    same_path = other.path == page.path
    ours = known_passages(from.own_passages[id], other.fingerprint.ceiling())
    theirs = known_passages(to.own_passages[other_id], page.fingerprint.ceiling())
    passages = if both.passages >= min_passages { both.passages } else { 0 }

    // A file that always had these bytes only stands in for this one if its path is gone.
    was_twin =
      sibling(from, id, to, other_id) is some(earlier) and from.pages[earlier].sha256 == page.sha256
    Candidate {
      path: other.path,
      evidence: Evidence {
        same_path,
        same_name: not same_path and namesake == other_id,
        same_bytes: other.sha256 == page.sha256 and (at_same_path is none or not was_twin),
        is_excerpt: percent(passages, theirs) >= strong_percent,
        topics_percent: percent(both.topics, own_topics),
        text_percent: percent(passages, ours),
      },
      own_percent: own.percent_in(to, other_id),
      size: other.fingerprint.estimated_passages(),
    }
  })
}

// Counts what each page of `to` has from this page. What another page already had in `from` doesn't
// count, or a removed page would be linked to any sibling that was written from the same template.
fn shared_with(from: PageIndex, id: Int, to: PageIndex) -> Map<Int, Shared> {
  var shared = Map<Int, Shared>()
  for topic in from.pages[id].topics {
    holders = from.with_topic(topic)
    if holders.is_empty() { continue }  // It's common.
    for other in to.with_topic(topic) {
      had_it = sibling(from, id, to, other) is some(earlier) and holders.has(earlier)
      if not had_it { shared.get_or_insert(other, Shared {}).topics += 1 }
    }
  }

  for passage in from.own_passages[id] {
    for other in to.with_passage(passage) {
      had_it =
        sibling(from, id, to, other) is some(earlier) and from.own_passages[earlier].has(passage)
      if not had_it { shared.get_or_insert(other, Shared {}).passages += 1 }
    }
  }

  shared
}

// The page of `from` that has the same path as the page `other` of `to`, unless that's the page
// `id`.
fn sibling(from: PageIndex, id: Int, to: PageIndex, other: Int) -> Int? {
  earlier = try from.id_at(to.pages[other].path)
  if earlier == id { none } else { earlier }
}

// How many of these passages the other page's sample would have kept, if it had them.
fn known_passages(passages: [u32], ceiling: u32) -> Int {
  passages.partition_point(passage => passage <= ceiling)
}

// This rounds up, so that one topic out of thousands still counts.
fn percent(part: Int, whole: Int) -> Int {
  if part == 0 { 0 } else { (part * 100).ceil_div(whole) }
}
