// What maintainers have said about where pages went. Corrections are kept apart from the inferred
// links, so they outlast those when a release is published between two others.
import server/store
import ./version { sort_key }

// The release and the path that it starts from, its topic, and the release that it leads to. The
// topic is `whole_page` if it's about the page itself. The two releases needn't be neighbors.
pub type Key = (Text, Text, Text, Text)

// A key is stored as a tuple, so that rows can be found by its first parts. These name them.
pub fn source_release(key: Key) -> Text { key.0 }
pub fn source_path(key: Key) -> Text { key.1 }
pub fn topic_of(key: Key) -> Text { key.2 }
pub fn target_release(key: Key) -> Text { key.3 }

pub const whole_page = ""

// It has no path if the page has no counterpart in that release.
pub data Correction { path: Text?, made_by: Text, made_at: Moment }

pub data CorrectionIndexes {
  release: store.Index<Text>,  // at either end

  // The path that it starts from, its topic, the release that it leads to, and the sort key of the
  // release that it comes from.
  source: store.Index<(Text, Text, Text, Text)>,

  // The path and the release that it leads to, 1 if it comes from a later release, and its topic.
  target: store.Index<(Text, Text, Int, Text)>,
}

pub CorrectionIndexes is store.Indexes<Key, Correction> {
  fn add_keys(edit self, key: Key, correction: Correction) {
    (from, from_path, topic, to) = key
    @release.add(from)
    @release.add(to)
    @source.add((from_path, topic, to, sort_key(from)))
    if correction.path is some(path) {
      @target.add((path, to, Int(sort_key(to) < sort_key(from)), topic))
    }
  }
}

pub type Corrections = store.Table<Key, Correction, store.InMemory, CorrectionIndexes>
