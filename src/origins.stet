// Finds which pages each file was in the neighboring release, whether they've stayed or moved. What
// those already had is no reason to link another page to the file.
part of linking

// The page of `from` that had a file's path, or else the one that has moved there. Several may have
// moved, if nothing tells them apart. So a file has two origins at most, and none if it's new.
data Origin { pages: List<Int>, has_moved: Bool }

// This is asked for each passage that two pages share. There's nearly always one page, but
// thousands of merged ones can tie, so they're kept in ascending order.
fn Origin.has(self, id: Int) -> Bool {
  if @pages is [only] { return only == id }
  @pages.get(@pages.partition_point(it => it < id)) == id
}

// A page that's shortened as it moves shows passages that were above its sample's ceiling.
fn Origin.had_passage(self, from: PageIndex, passage: u32) -> Bool {
  @pages.any(id => {
    from.has_passage(id, passage) or (@has_moved and passage > from.pages[id].fingerprint.ceiling())
  })
}

fn Origin.had_bytes(self, from: PageIndex, hash: Str) -> Bool {
  @pages.any(id => from.pages[id].sha256 == hash)
}

// How a file came by something that a page has. It has `kept` it from another page at its path,
// another page has `brought` it by moving there, or else it has `gained` it.
type Provenance = kept | brought | gained

// `had` says whether an origin had the thing that the page `id` and the file `other` share.
fn Comparison.provenance(self, id: Int, other: Int, had: fn(Origin) -> Bool) -> Provenance {
  for origin in @origins[other] {
    if not origin.has(id) and had(origin) {
      return if origin.has_moved { :brought } else { :kept }
    }
  }

  :gained
}

// A page that has moved to the file has a better claim than the one that had its path.
fn Comparison.has_become(self, id: Int, other: Int) -> Bool {
  @origins[other].last() is some(origin) and origin.has(id)
}

fn origins_in_place(from: PageIndex, to: PageIndex) -> List<List<Origin>> {
  to.pages.map(file => {
    id = from.id_at(file.path) else return List<Origin>()
    [Origin { pages: [id], has_moved: false }]
  })
}

// Adds the origins that have moved. They're chosen among candidates, whose evidence rests on
// origins in turn. That's no circle, since none is added until all are chosen: each move is judged
// by the origins in place alone, so the order of the pages makes no difference.
fn Comparison.with_moves(take self) -> Comparison {
  likeliest = @likeliest_pages()
  for file, pages in take likeliest {
    if not pages.is_empty() and not pages.any(id => @has_become(id, file)) {
      @origins[file].push(Origin { pages, has_moved: true })
    }
  }

  self
}

// For each file, the pages that it's most like, of those that may have become it, in order.
fn Comparison.likeliest_pages(self) -> List<List<Int>> {
  var likeliest = List.filled(@to.pages.size, List<Int>()), best = Map<Int, Rank>()
  for id, page in @from.pages {
    if @is_unchanged(id) and @to.copies_of(page.sha256) == 1 { continue }

    found = @candidates(id)
    in_place = found.first_where(it => it.evidence.same_path).map(it => @likeness(id, it))
    for candidate in found {
      if not @may_have_become(id, candidate) { continue }

      rank = @rank(id, candidate)
      is_elsewhere = not candidate.evidence.same_path and not rank.likeness.same_bytes
      if is_elsewhere and in_place is some(stayed) and rank.likeness <= stayed { continue }

      leader = best.get(candidate.id) else rank
      if rank > leader { likeliest[candidate.id].clear() }
      if rank >= leader {
        likeliest[candidate.id].push(id)
        best[candidate.id] = rank
      }
    }
  }

  likeliest
}

// A page whose bytes are still there is taken to be that file, whether it has stayed or moved. So a
// move makes no difference to the other files' origins.
fn Comparison.may_have_become(self, id: Int, candidate: Candidate) -> Bool {
  hash = @from.pages[id].sha256
  if candidate.evidence.same_path or @to.pages[candidate.id].sha256 == hash { return true }

  @to.copies_of(hash) == 0
    and max(candidate.evidence.strength(), candidate.own_percent) >= strong_percent
    and not (@from.id_at(candidate.path) is some(earlier) and @is_unchanged(earlier))
}

// Greater is more alike, and the first field counts most. The samples of two pages from one long
// template may be the same, and then only their own text tells them apart.
data Likeness is Ordered {
  same_bytes: Bool,
  keeps_own_text: Bool,
  text_thousandths: Int,
  own_words: Int,
}

fn Comparison.likeness(self, id: Int, candidate: Candidate) -> Likeness {
  (page, other, own) = (@from.pages[id], @to.pages[candidate.id], @own_texts[id])
  Likeness {
    same_bytes: page.sha256 == other.sha256,
    keeps_own_text: own.words < min_own_words or candidate.own_percent >= related_percent,
    text_thousandths: page.fingerprint.thousandths_alike(other.fingerprint),
    own_words: own.words * (2 * candidate.own_percent - 100) / 100,  // found, less those missing
  }
}

// The same, with what breaks a tie between two pages.
data Rank is Ordered {
  likeness: Likeness,
  same_path: Bool,
  topics: (Int, Int),  // the most that it shares, and then the fewest in all
  same_name: Bool,
  has_left: (Bool, Bool),  // Its path is gone, or at least has other bytes.
}

fn Comparison.rank(self, id: Int, candidate: Candidate) -> Rank {
  page = @from.pages[id]
  Rank {
    likeness: @likeness(id, candidate),
    same_path: candidate.evidence.same_path,
    topics: (candidate.topics, -page.topics.size),
    same_name: file_name(page.path) == file_name(candidate.path),
    has_left: (@to.id_at(page.path) is none, not @is_unchanged(id)),
  }
}
