// Gathers the files that may be a page's counterpart, and the evidence for each.
part of linking

// `topics` and `own_percent` are how much it has of the page's topics and own text.
data Candidate { id: Int, path: Text, evidence: Evidence, topics: Int, own_percent: Int }

// The page whose counterpart is sought, with the files of `to` that have its path and its name.
data Sought { id: Int, uncommon_topics: Int, at_same_path: Int?, namesake: Int? }

fn Comparison.candidates(self, id: Int) -> List<Candidate> {
  page = @from.pages[id]
  name = file_name(page.path)
  sought = Sought {
    id,
    uncommon_topics: page.topics.count(topic => not @from.with_topic(topic).is_empty()),
    at_same_path: @to.id_at(page.path),
    namesake: if @from.only_named(name) is none { none } else { @to.only_named(name) },
  }

  @related_files(sought).map((other, shared) => @candidate(sought, other, shared))
}

// The files that have any of the page's topics, text, bytes, path or name.
fn Comparison.related_files(self, sought: Sought) -> Map<Int, Shared> {
  var files = @shared_with(sought.id)
  files.retain((_, shared) => shared.topics.total() > 0 or shared.passages.total() >= min_passages)
  for other in @to.with_bytes(@from.pages[sought.id].sha256) {
    _ = files.get_or_insert(other, Shared {})
  }

  for holder in @own_texts[sought.id].holders { _ = files.get_or_insert(holder.id, Shared {}) }
  for found in [sought.at_same_path, sought.namesake] {
    if found is some(other) { _ = files.get_or_insert(other, Shared {}) }
  }

  files
}

// How many of a page's topics, or of its passages, a file has. What it has kept is left out.
data Tally { gained: Int = 0, brought: Int = 0 }

fn Tally.add(edit self, provenance: Provenance) {
  require provenance is not :kept

  if provenance is :gained { @gained += 1 } else { @brought += 1 }
}

fn Tally.total(self) -> Int { @gained + @brought }

// What another page brought only counts if this one was merged into the file as well.
fn Tally.counted(self, is_merged: Bool) -> Int {
  if is_merged { @total() } else { @gained }
}

data Shared { topics: Tally = Tally {}, passages: Tally = Tally {} }

// Counts what each file of `to` has of this page, and how it came by that. If what it had from its
// origins counted as gained, a removed page would lead to any other from the same template.
fn Comparison.shared_with(self, id: Int) -> Map<Int, Shared> {
  var shared = Map<Int, Shared>()
  for topic in @from.pages[id].topics {
    holders = @from.with_topic(topic)
    if holders.is_empty() { continue }  // It's common.
    for other in @to.with_topic(topic) {
      provenance = @provenance(id, other, origin => holders.any(it => origin.has(it)))
      if provenance is :kept { continue }
      shared.get_or_insert(other, Shared {}).topics.add(provenance)
    }
  }

  for passage in @from.uncommon_passages[id] {
    for other in @to.with_passage(passage) {
      provenance = @provenance(id, other, origin => origin.had_passage(@from, passage))
      if provenance is :kept { continue }
      shared.get_or_insert(other, Shared {}).passages.add(provenance)
    }
  }

  shared
}

fn Comparison.candidate(self, sought: Sought, other: Int, shared: Shared) -> Candidate {
  (page, file, own) = (@from.pages[sought.id], @to.pages[other], @own_texts[sought.id])
  ours = known_passages(@from.uncommon_passages[sought.id], file.fingerprint.ceiling())
  theirs = known_passages(@to.uncommon_passages[other], page.fingerprint.ceiling())
  own_percent = own.percent_in(@to, other)

  is_merged = is_merge(shared.passages, ours, own.words, own_percent)
  (topics, passages) = (shared.topics.counted(is_merged), shared.passages.counted(is_merged))
  related = if passages >= min_passages { passages } else { 0 }

  same_path = sought.at_same_path == other
  evidence = Evidence {
    same_path,
    same_name: not same_path and sought.namesake == other,
    same_bytes: file.sha256 == page.sha256 and not @is_mere_twin(sought, other),
    is_excerpt: percent(related, theirs) >= strong_percent,
    topics_percent: percent(topics, sought.uncommon_topics),
    text_percent: percent(related, ours),
  }

  Candidate { id: other, path: file.path, evidence, topics, own_percent }
}

// A page is merged into a file if that has most of what set the page apart from the file's origins:
// of its `known` passages that no other page has brought, or of its own words.
fn is_merge(passages: Tally, known: Int, own_words: Int, own_percent: Int) -> Bool {
  is_most(passages.gained, of: known - passages.brought)
    or is_most(own_words * own_percent / 100, of: own_words)
}

fn is_most(passages: Int, of: Int) -> Bool {
  passages >= min_passages and percent(passages, of) >= strong_percent
}

// A file that always had the page's bytes only stands in for it if the page's path is gone.
fn Comparison.is_mere_twin(self, sought: Sought, other: Int) -> Bool {
  hash = @from.pages[sought.id].sha256
  sought.at_same_path is not none
    and @provenance(sought.id, other, origin => origin.had_bytes(@from, hash)) is not :gained
}

// How many of these passages the other page's sample would have kept, if it had them.
fn known_passages(passages: [u32], ceiling: u32) -> Int {
  passages.partition_point(passage => passage <= ceiling)
}

// This rounds up, so that one topic out of thousands still counts.
fn percent(part: Int, whole: Int) -> Int {
  if part == 0 { 0 } else { (part * 100).ceil_div(whole) }
}
