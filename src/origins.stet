// Finds which page each file was in the neighboring release, wherever it has moved. What that page
// already had is no reason to link another page to the file.
part of linking

// By the files' ids. A file has several origins if nothing tells them apart, and none if it's new.
fn Comparison.find_origins(self) -> List<Set<Int>> {
  var origins = List.filled(@to.pages.size, Set<Int>()), best = Map<Int, Rank>()
  for id, page in @from.pages {
    if @is_unchanged(id) and @to.copies_of(page.sha256) == 1 { continue }

    found = @candidates(id)
    in_place = found.first_where(it => it.evidence.same_path).map(it => @likeness(id, it))
    for candidate in found {
      if not @may_have_become(id, candidate) { continue }

      rank = @rank(id, candidate)
      is_elsewhere = not candidate.evidence.same_path and not rank.likeness.same_bytes
      if is_elsewhere and in_place is some(stayed) and rank.likeness <= stayed { continue }

      leader = best.get(candidate.id) else rank
      if rank > leader { origins[candidate.id].clear() }
      if rank >= leader {
        origins[candidate.id].add(id)
        best[candidate.id] = rank
      }
    }
  }

  origins
}

// A page whose bytes are still there is taken to be that file, whether it has stayed or moved. So a
// move makes no difference to the other files' origins.
fn Comparison.may_have_become(self, id: Int, candidate: Candidate) -> Bool {
  hash = @from.pages[id].sha256
  if candidate.evidence.same_path or @to.pages[candidate.id].sha256 == hash { return true }

  @to.copies_of(hash) == 0
    and not (@at_same_path[candidate.id] is some(earlier) and @is_unchanged(earlier))
    and max(candidate.evidence.strength(), candidate.own_percent) >= strong_percent
}

// Greater is more alike, and the first field counts most. The samples of two pages from one long
// template may be the same, and then only their own text tells them apart.
data Likeness is Ordered {
  same_bytes: Bool,
  keeps_own_text: Bool,
  text_thousandths: Int,
  own_words: Int,
}

fn Comparison.likeness(self, id: Int, candidate: Candidate) -> Likeness {
  (page, other, own) = (@from.pages[id], @to.pages[candidate.id], @own_texts[id])
  Likeness {
    same_bytes: page.sha256 == other.sha256,
    keeps_own_text: own.words < min_own_words or candidate.own_percent >= related_percent,
    text_thousandths: page.fingerprint.thousandths_alike(other.fingerprint),
    own_words: own.words * (2 * candidate.own_percent - 100) / 100,  // found, less those missing
  }
}

// The same, with what breaks a tie between two pages.
data Rank is Ordered {
  likeness: Likeness,
  same_path: Bool,
  topics: (Int, Int),  // the most that it shares, and then the fewest in all
  same_name: Bool,
  has_left: (Bool, Bool),  // Its path is gone, or at least has other bytes.
}

fn Comparison.rank(self, id: Int, candidate: Candidate) -> Rank {
  page = @from.pages[id]
  Rank {
    likeness: @likeness(id, candidate),
    same_path: candidate.evidence.same_path,
    topics: (candidate.topics, -page.topics.size),
    same_name: file_name(page.path) == file_name(candidate.path),
    has_left: (@to.id_at(page.path) is none, not @is_unchanged(id)),
  }
}
