import ./samples { index_of, page, prose }

test "pages are found by path, name, bytes, topic and passage" {
  index = index_of([page("a/x", prose("x"), ["t"]), page("b/x", prose("x")), page("y", prose("y"))])
  expect index.id_at("y") == 2 and index.id_at("x") is none
  expect index.only_named("y") == 2 and index.only_named("x") is none
  expect index.with_bytes(index.pages[0].sha256) == [0, 1]
  expect index.with_topic("t") == [0] and index.with_topic("u") == []
  expect index.uncommon_passages[1] == index.pages[1].fingerprint.passages
  for passage in index.uncommon_passages[1] { expect index.with_passage(passage) == [0, 1] }
}

test "text and topics that most pages share are left out" {
  sidebar = prose("sidebar", 20)
  index =
    index_of(["a", "b", "c"].map(name => page(name, sidebar + prose(name, 5), ["usage", name])))
  expect index.uncommon_passages.all(passages => passages.size == 5)
  expect index.with_topic("usage") == [] and index.with_topic("b") == [1]
}
