// Finds the files of one release that define a topic. That takes a search of its manifest, so when
// many topics are wanted, the first search is for them all.
import ./catalog { Release }
import ./manifest { Manifest, Topic }

pub type TopicIndex {
  pub readonly manifest: read Manifest,
  wanted: [Topic],
  known: Map<Topic, List<Text>>,
}
  claim every topic, paths in @known { are_definers(@manifest, topic, paths) }

pub fn TopicIndex.new(manifest: Manifest, wanted: [Topic] = []) -> TopicIndex {
  claim identical(result.manifest, manifest)

  TopicIndex { manifest, wanted, known: Map() }
}

// In the order of their paths.
pub fn TopicIndex.definers(edit self, topic: Topic) -> List<Text> {
  claim are_definers(@manifest, topic, result) and identical(@manifest, old @manifest)

  if @known.is_empty() and not @wanted.is_empty() { @known = search(@manifest, @wanted) }
  @known.get(topic) else @manifest.definers(topic)
}

fn search(manifest: Manifest, wanted: [Topic]) -> Map<Topic, List<Text>> {
  claim every topic, paths in result { are_definers(manifest, topic, paths) }

  var found = Map.of(wanted, topic => (topic, List<Text>()))
  for path, file in manifest.files {
    invariant lists_only_definers(manifest, found)
    invariant every done, it in manifest.files {
      _rest.has(done) or has_paths_for(found, it.topics)
    }

    spec before = found
    for at, topic in file.topics {
      invariant lists_only_definers(manifest, found) and has_paths_for(found, file.topics[..at])
      invariant every it, paths in found {
        before.get(it) is some(earlier) and earlier.size <= paths.size
      }

      if edit found.get(topic) is some(paths) { paths.push(path) }
    }
  }

  found
}

pub spec fn TopicIndex.is_for(self, release: Release) -> Bool {
  identical(@manifest, release.manifest.value)
}

spec fn are_definers(manifest: Manifest, topic: Topic, paths: [Text]) -> Bool {
  (every path in paths { manifest.defines(path, topic) })
    and paths.is_empty() == not manifest.has_topic(topic)
}

spec fn lists_only_definers(manifest: Manifest, found: Map<Topic, List<Text>>) -> Bool {
  every topic, paths in found {
    every path in paths { manifest.defines(path, topic) }
  }
}

spec fn has_paths_for(found: Map<Topic, List<Text>>, topics: [Topic]) -> Bool {
  every topic in topics {
    if found.get(topic) is some(paths) { not paths.is_empty() }
  }
}
