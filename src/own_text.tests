import ./samples { index_of, page, passages_in, prose }

fn own_text_of_first(before: [samples.Page], after: [samples.Page]) -> OwnText {
  texts = before + after
  find_own_texts(index_of(before), index_of(after), hash => passages_in(texts, hash))[0]
}

const a = prose("a")
const b = prose("b")
const c = prose("c")

test "a page's own text is found in each file that has some, with the most first" {
  after = [page("half", prose("a", 31)), page("other", b), page("whole", c + a)]
  expect own_text_of_first([page("p", a)], after) == OwnText {
    words: 58,
    holders: [Holder { id: 2, percent: 100 }, Holder { id: 0, percent: 50 }],
  }
}

test "text that another page has isn't a page's own, and nor is the seam between two such parts" {
  after = [page("new", a + b + c + "more")]
  expect own_text_of_first([page("p", a), page("twin", a)], after) == OwnText {}
  expect own_text_of_first([page("p", a + b + c), page("q", a + c)], after).words == 60
  expect own_text_of_first([page("p", a + b + c), page("q", a), page("r", b)], after).words == 59
}

test "a page with no words of its own is known by its seams" {
  before = [page("p", a + b), page("q", a), page("r", b)]
  expect own_text_of_first(before, [page("new", a + b + c)])
    == OwnText { words: 2, holders: [Holder { id: 0, percent: 100 }] }
}

test "a file that has the text comes before any number that have a little of it" {
  quotes = List.filled_by(50, i => page("q{i}", prose("a", 5) + "quote{i}"))
  own = own_text_of_first([page("p", a)], quotes + [page("whole", a + b)])
  expect own.holders.size == max_sharers and own.holders[0] == Holder { id: 50, percent: 100 }
}

test "no file is read if none has changed, wherever they are" {
  (before, after) = ([page("p", a), page("q", b)], [page("p", a), page("moved/q", b)])
  texts = find_own_texts(index_of(before), index_of(after), _ => panic("it's read"))
  expect texts == [OwnText {}, OwnText {}]
}
