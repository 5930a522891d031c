// Infers, for each page of one release, its counterpart in a neighboring release. Links have a
// direction, since a page that splits has one main successor but is the source of every part.
// A passage or a topic is *uncommon* if few pages of its release have it, and text is a
// page's *own* if no other has it.
part candidates, origins

import json { Json }
import ./own_text { find_own_texts, min_own_words, OwnText }
import ./page_index { file_name, PageIndex }

// Why a candidate may be a page's counterpart. The percentages are of the page's topics and text.
pub data Evidence is Json {
  same_path: Bool = false,
  same_name: Bool = false,  // in another folder, and no other file has that name
  same_bytes: Bool = false,
  is_excerpt: Bool = false,  // most of the candidate's text comes from the page
  topics_percent: Int = 0,
  text_percent: Int = 0,
  own_text_percent: Int? = none,  // of what no other page had, if the link rests on that
}

pub data Link { path: Text, is_doubtful: Bool, evidence: Evidence }

// The links by the path that they start from. Most pages surely stay where they are, so those are
// left out, and `Catalog.inferred_link` fills them in.
pub data Links { by_path: Map<Text, Link>, method: Int = 1 }

// Raise this when a change to linking should reach the releases that are already published.
const current_method = 2

pub fn Links.is_outdated(self) -> Bool { @method < current_method }

const min_passages = 3      // Fewer may be shared by chance.
const related_percent = 25  // Less shared text than this is no reason for a link.
const strong_percent = 50
const same_page_thousandths = 900

fn Evidence.strength(self) -> Int {
  if @same_bytes { 100 } else { max(@topics_percent, @text_percent) }
}

fn Evidence.shares_content(self) -> Bool {
  @same_bytes or @is_excerpt or @topics_percent > 0 or @text_percent >= related_percent
}

fn Evidence.score(self) -> Int {
  bonus = (if @same_bytes { 100 } else { 0 }) + (if @same_name { 20 } else { 0 })
  @topics_percent + @text_percent + bonus
}

// `passages_of` is given a file's hash.
pub fn infer_links(from: PageIndex, to: PageIndex, passages_of: fn(Str) -> List<u32>) -> Links {
  own_texts = find_own_texts(from, to, passages_of)
  comparison = Comparison { from, to, own_texts, origins: origins_in_place(from, to) }.with_moves()
  var by_path = Map<Text, Link>()
  for id, page in from.pages {
    if comparison.is_unchanged(id) { continue }

    is_opaque = page.topics.is_empty() and from.uncommon_passages[id].size < min_passages
    found = comparison.candidates(id)
    guess = choose(found, is_opaque)
    link = comparison.by_own_text(id, found, guess) else guess else continue
    if link.is_doubtful or link.path != page.path { by_path[page.path] = link }
  }

  Links { by_path, method: current_method }
}

type Comparison {
  from: read PageIndex,
  to: read PageIndex,
  own_texts: List<OwnText>,     // for each page of `from`
  origins: List<List<Origin>>,  // for each file of `to`, with the one in place first
}

fn Comparison.is_unchanged(self, id: Int) -> Bool {
  page = @from.pages[id]
  @to.id_at(page.path) is some(same) and @to.pages[same].sha256 == page.sha256
}

// A page keeps its path, unless nothing of it is left there and much of it is somewhere else.
// An opaque page, such as a picture, has no topics or text that could confirm its path.
fn choose(found: [Candidate], is_opaque: Bool) -> Link? {
  moved = best_elsewhere(found)
  same = found.first_where(candidate => candidate.evidence.same_path) else return moved
  if not same.evidence.shares_content()
      and moved is some(rival)
      and rival.evidence.strength() >= strong_percent {
    return Link { ..rival, is_doubtful: true }
  }

  is_sure = is_opaque or same.evidence.strength() >= strong_percent
  Link { path: same.path, is_doubtful: not is_sure, evidence: same.evidence }
}

// A move is sure if the evidence is strong, and no other candidate comes close.
fn best_elsewhere(found: [Candidate]) -> Link? {
  ranked = found
    .filter(
      it => not it.evidence.same_path and (it.evidence.shares_content() or it.evidence.same_name)
    )
    .sorted_by(it => (-it.evidence.score(), it.path[..]))
  best = try ranked.first()
  is_close = ranked.get(1) is some(second) and second.evidence.score() * 2 > best.evidence.score()
  is_sure = best.evidence.strength() >= strong_percent and not is_close
  Link { path: best.path, is_doubtful: not is_sure, evidence: best.evidence }
}

// The file that has most of the page's own text overrules a guess that has little of it, unless
// that has the page's topics, or is what's left at its path. Of two such files, the shorter is more
// likely to be the page, and the longer to be a collection.
fn Comparison.by_own_text(self, id: Int, found: [Candidate], guess: Link?) -> Link? {
  own = @own_texts[id]
  best = try found.min_by(it => {
    (-it.own_percent, @to.pages[it.id].fingerprint.estimated_passages(), it.path[..])
  })

  // A few words are enough if the rest of the file is the page's too.
  is_enough = own.words * best.own_percent >= min_own_words * 100
    or (@has_become(id, best.id) and @likeness(id, best).text_thousandths >= same_page_thousandths)
  if best.own_percent < strong_percent or not is_enough { return none }

  if found.first_where(it => it.path == guess?.path) is some(guessed) {
    Candidate { evidence, own_percent, .. } = guessed
    stands = if evidence.same_path {
      // The page may have made way for another from its template.
      has_moved = best.topics >= guessed.topics
        and @likeness(id, best).text_thousandths >= @likeness(id, guessed).text_thousandths
      own_percent >= related_percent or (evidence.shares_content() and not has_moved)
    } else {
      max(evidence.topics_percent, own_percent) >= strong_percent
    }

    if stands { return none }
  }

  evidence = Evidence { ..best.evidence, own_text_percent: best.own_percent }
  Link { path: best.path, is_doubtful: true, evidence }
}
