import ./catalog { Release }
import ./contents { Upload }
import ./manifest { Manifest }
import ./samples { Page, page, prose }
import ./state { Draft }

fn stored(edit state: State, pages: [Page]) -> Frozen<Manifest> {
  for it in pages { _ = state.contents.add(Upload.of(it.text)) }
  Frozen.of(Manifest.of(pages.map(it => it.entry())))
}

test "each text file of a draft and its neighbor is read once, and any other when it's needed" {
  var state = State {}
  pages = List.filled_by(batch_files + 1, i => page("p{i}", prose("p{i}x", 3)))
  (picture, late) = (page("picture", "\u{0}"), page("late", prose("late")))
  draft = stored(edit state, pages[1..] + [picture])
  state.drafts.put("2", Draft { manifest: draft, uploader: "val", revision: "r" })
  expect batches_for(state, each("2", "unknown")) == []  // There's nothing to link it to.

  published = stored(edit state, pages[..2])
  release = Release { name: "1", manifest: published, published_at: Moment.epoch() }
  state.catalog.releases.put("1", release)
  batches = batches_for(state, "2")
  expect batches.map(batch => batch.size) == [batch_files, 1]

  texts = Texts.gather(batches, batch => Texts.of(state.contents, batch))
  _ = stored(edit state, [late])
  for it in [pages[0], pages[batch_files], late] {
    expect texts.passages(state.contents, it.entry().sha256) == fingerprint.passages_of(it.text)
  }
}
