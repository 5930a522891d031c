// Infers, for each page of one release, its counterpart in a neighboring release. Links have a
// direction, since a page that splits has one main successor but is the source of every part.
// A passage or a topic is *uncommon* if few pages of its release have it, and text is a
// page's *own* if no other has it.
part origins

import json { Json }
import ./own_text { find_own_texts, min_own_words, OwnText }
import ./page_index { file_name, PageIndex }

// Why a candidate may be a page's counterpart. The percentages are of the page's topics and text.
pub data Evidence is Json {
  same_path: Bool = false,
  same_name: Bool = false,  // in another folder, and no other file has that name
  same_bytes: Bool = false,
  is_excerpt: Bool = false,  // most of the candidate's text comes from the page
  topics_percent: Int = 0,
  text_percent: Int = 0,
  own_text_percent: Int? = none,  // of what no other page had, if the link rests on that
}

pub data Link { path: Text, is_doubtful: Bool, evidence: Evidence }

// The links by the path that they start from. Most pages surely stay where they are, so those are
// left out, and `Catalog.inferred_link` fills them in.
pub data Links { by_path: Map<Text, Link>, method: Int = 1 }

// Raise this when a change to linking should reach the releases that are already published.
const current_method = 2

pub fn Links.is_outdated(self) -> Bool { @method < current_method }

const min_passages = 3      // Fewer may be shared by chance.
const related_percent = 25  // Less shared text than this is no reason for a link.
const strong_percent = 50
const same_page_thousandths = 900

fn Evidence.strength(self) -> Int {
  if @same_bytes { 100 } else { max(@topics_percent, @text_percent) }
}

fn Evidence.shares_content(self) -> Bool {
  @same_bytes or @is_excerpt or @topics_percent > 0 or @text_percent >= related_percent
}

fn Evidence.score(self) -> Int {
  bonus = (if @same_bytes { 100 } else { 0 }) + (if @same_name { 20 } else { 0 })
  @topics_percent + @text_percent + bonus
}

// `passages_of` is given a file's hash.
pub fn infer_links(from: PageIndex, to: PageIndex, passages_of: fn(Str) -> List<u32>) -> Links {
  own_texts = find_own_texts(from, to, passages_of)
  comparison = Comparison { from, to, own_texts, origins: origins_in_place(from, to) }.with_moves()
  var by_path = Map<Text, Link>()
  for id, page in from.pages {
    if comparison.is_unchanged(id) { continue }

    is_opaque = page.topics.is_empty() and from.uncommon_passages[id].size < min_passages
    found = comparison.candidates(id)
    guess = choose(found, is_opaque)
    link = comparison.by_own_text(id, found, guess) else guess else continue
    if link.is_doubtful or link.path != page.path { by_path[page.path] = link }
  }

  Links { by_path, method: current_method }
}

type Comparison {
  from: read PageIndex,
  to: read PageIndex,
  own_texts: List<OwnText>,     // for each page of `from`
  origins: List<List<Origin>>,  // for each file of `to`, with the one in place first
}

fn Comparison.is_unchanged(self, id: Int) -> Bool {
  page = @from.pages[id]
  @to.id_at(page.path) is some(same) and @to.pages[same].sha256 == page.sha256
}

// `topics` and `own_percent` are how much it has of the page's topics and own text.
data Candidate { id: Int, path: Text, evidence: Evidence, topics: Int, own_percent: Int }

// A page keeps its path, unless nothing of it is left there and much of it is somewhere else.
// An opaque page, such as a picture, has no topics or text that could confirm its path.
fn choose(found: [Candidate], is_opaque: Bool) -> Link? {
  moved = best_elsewhere(found)
  same = found.first_where(candidate => candidate.evidence.same_path) else return moved
  if not same.evidence.shares_content()
      and moved is some(rival)
      and rival.evidence.strength() >= strong_percent {
    return Link { ..rival, is_doubtful: true }
  }

  is_sure = is_opaque or same.evidence.strength() >= strong_percent
  Link { path: same.path, is_doubtful: not is_sure, evidence: same.evidence }
}

// A move is sure if the evidence is strong, and no other candidate comes close.
fn best_elsewhere(found: [Candidate]) -> Link? {
  ranked = found
    .filter(
      it => not it.evidence.same_path and (it.evidence.shares_content() or it.evidence.same_name)
    )
    .sorted_by(it => (-it.evidence.score(), it.path[..]))
  best = try ranked.first()
  is_close = ranked.get(1) is some(second) and second.evidence.score() * 2 > best.evidence.score()
  is_sure = best.evidence.strength() >= strong_percent and not is_close
  Link { path: best.path, is_doubtful: not is_sure, evidence: best.evidence }
}

// The file that has most of the page's own text overrules a guess that has little of it, unless
// that has the page's topics, or is what's left at its path. Of two such files, the shorter is more
// likely to be the page, and the longer to be a collection.
fn Comparison.by_own_text(self, id: Int, found: [Candidate], guess: Link?) -> Link? {
  own = @own_texts[id]
  best = try found.min_by(it => {
    (-it.own_percent, @to.pages[it.id].fingerprint.estimated_passages(), it.path[..])
  })

  // A few words are enough if the rest of the file is the page's too.
  is_enough = own.words * best.own_percent >= min_own_words * 100
    or (@has_become(id, best.id) and @likeness(id, best).text_thousandths >= same_page_thousandths)
  if best.own_percent < strong_percent or not is_enough { return none }

  if found.first_where(it => it.path == guess?.path) is some(guessed) {
    Candidate { evidence, own_percent, .. } = guessed
    stands = if evidence.same_path {
      // The page may have made way for another from its template.
      has_moved = best.topics >= guessed.topics
        and @likeness(id, best).text_thousandths >= @likeness(id, guessed).text_thousandths
      own_percent >= related_percent or (evidence.shares_content() and not has_moved)
    } else {
      max(evidence.topics_percent, own_percent) >= strong_percent
    }

    if stands { return none }
  }

  evidence = Evidence { ..best.evidence, own_text_percent: best.own_percent }
  Link { path: best.path, is_doubtful: true, evidence }
}

// How many of a page's topics, or of its passages, a file has. What it has kept is left out.
data Tally { gained: Int = 0, brought: Int = 0 }

fn Tally.add(edit self, provenance: Provenance) {
  require provenance is not :kept

  if provenance is :gained { @gained += 1 } else { @brought += 1 }
}

fn Tally.total(self) -> Int { @gained + @brought }

// What another page brought only counts if this one was merged into the file as well.
fn Tally.counted(self, is_merged: Bool) -> Int {
  if is_merged { @total() } else { @gained }
}

data Shared { topics: Tally = Tally {}, passages: Tally = Tally {} }

fn Comparison.candidates(self, id: Int) -> List<Candidate> {
  (page, own) = (@from.pages[id], @own_texts[id])
  var shared = @shared_with(id)
  shared.retain((_, both) => both.topics.total() > 0 or both.passages.total() >= min_passages)
  for other in @to.with_bytes(page.sha256) { _ = shared.get_or_insert(other, Shared {}) }
  for holder in own.holders { _ = shared.get_or_insert(holder.id, Shared {}) }
  at_same_path = @to.id_at(page.path)
  if at_same_path is some(other) { _ = shared.get_or_insert(other, Shared {}) }

  name = file_name(page.path)
  namesake = if @from.only_named(name) is none { none } else { @to.only_named(name) }
  if namesake is some(other) { _ = shared.get_or_insert(other, Shared {}) }

  uncommon_topics = page.topics.count(topic => not @from.with_topic(topic).is_empty())
  shared.map((other_id, both) => {
    other = @to.pages[other_id]
    same_path = other.path == page.path
    ours = known_passages(@from.uncommon_passages[id], other.fingerprint.ceiling())
    theirs = known_passages(@to.uncommon_passages[other_id], page.fingerprint.ceiling())
    own_percent = own.percent_in(@to, other_id)

    // The page is merged into the file if that has most of what set it apart from the file's
    // origins.
    is_merged = is_most(both.passages.gained, of: ours - both.passages.brought)
      or is_most(own.words * own_percent / 100, of: own.words)
    (topics, passages) = (both.topics.counted(is_merged), both.passages.counted(is_merged))
    related = if passages >= min_passages { passages } else { 0 }

    // A file that always had these bytes only stands in for this one if its path is gone.
    same_bytes =
      other.sha256 == page.sha256 and (at_same_path is none or not @was_twin(id, other_id))
    Candidate {
      id: other_id,
      path: other.path,
      evidence: Evidence {
        same_path,
        same_name: not same_path and namesake == other_id,
        same_bytes,
        is_excerpt: percent(related, theirs) >= strong_percent,
        topics_percent: percent(topics, uncommon_topics),
        text_percent: percent(related, ours),
      },
      topics,
      own_percent,
    }
  })
}

fn is_most(passages: Int, of: Int) -> Bool {
  passages >= min_passages and percent(passages, of) >= strong_percent
}

// Counts what each file of `to` has of this page, and how it came by that. If what it had from its
// origins counted as gained, a removed page would lead to any other from the same template.
fn Comparison.shared_with(self, id: Int) -> Map<Int, Shared> {
  var shared = Map<Int, Shared>()
  for topic in @from.pages[id].topics {
    holders = @from.with_topic(topic)
    if holders.is_empty() { continue }  // It's common.
    for other in @to.with_topic(topic) {
      provenance = @provenance(id, other, origin => holders.any(it => origin.pages.has(it)))
      if provenance is :kept { continue }
      shared.get_or_insert(other, Shared {}).topics.add(provenance)
    }
  }

  for passage in @from.uncommon_passages[id] {
    for other in @to.with_passage(passage) {
      provenance = @provenance(id, other, origin => origin.may_have_had(@from, passage))
      if provenance is :kept { continue }
      shared.get_or_insert(other, Shared {}).passages.add(provenance)
    }
  }

  shared
}

// Whether the file `other` was another page that had the same bytes as the page `id`.
fn Comparison.was_twin(self, id: Int, other: Int) -> Bool {
  hash = @from.pages[id].sha256
  @provenance(id, other, origin => origin.pages.any(it => @from.pages[it].sha256 == hash))
    is not :gained
}

// How many of these passages the other page's sample would have kept, if it had them.
fn known_passages(passages: [u32], ceiling: u32) -> Int {
  passages.partition_point(passage => passage <= ceiling)
}

// This rounds up, so that one topic out of thousands still counts.
fn percent(part: Int, whole: Int) -> Int {
  if part == 0 { 0 } else { (part * 100).ceil_div(whole) }
}
