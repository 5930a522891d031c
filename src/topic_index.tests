import ./samples { pages_of, Few, Sketch }

test "an index finds what a search for each topic does" (
  sketches: List<Sketch>,
  wanted: List<Few>,
) {
  pages = pages_of(sketches) + [samples.page("index", "")]
  (listed, topics) = (Manifest.of(pages.map(it => it.entry())), wanted.map(it => Topic("t{it}")))
  var index = TopicIndex(listed, topics)
  for number in 0..=6 {
    expect index.definers("t{number}") == listed.definers("t{number}")
  }
}
