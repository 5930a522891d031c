// What a reader is told about a page in another release.
import json { Json }
import ./catalog { Catalog, Place, Release }
import ./manifest { Topic }
import ./trail
import ./version

pub type Status = found | removed | not_yet_added

pub data Answer is Json {
  status: Status,
  release: Text,
  path: Text?,
  url: Text?,
  defines_topic: Bool?,
  missing_from: Text?,
  last_seen: Place?,
  doubtful: Bool,
  corrected: Bool,
}

// The file that a topic leads to, if that defines it.
pub fn Answer.definer(self) -> Text? {
  if @defines_topic == true { @path } else { none }
}

pub fn answer_for(known: Catalog, start: Place, topic: Topic?, target: Release) -> Answer {
  claim result.reports(trail.follow(known, start, topic, target), target)
  claim result.describes(start, topic, target)

  Answer.of(trail.follow(known, start, topic, target), start, topic, target)
}

pub fn Answer.of(found: trail.Counterpart, start: Place, topic: Topic?, target: Release) -> Answer {
  claim result.reports(found, target) and result.describes(start, topic, target)

  path = found.move.path
  gone: Status = if catalog.is_earlier(start.release, target.name) {
    :removed
  } else {
    :not_yet_added
  }

  Answer {
    status: if path is none { gone } else { :found },
    release: target.name,
    path,
    url: path.map(it => "{url_of(target.name, it)}"),
    defines_topic: topic.map(wanted => path is some(it) and target.manifest.defines(it, wanted)),
    missing_from: found.missing_from,
    last_seen: if path is none { found.last_seen } else { none },
    doubtful: found.move.is_doubtful(),
    corrected: found.is_corrected,
  }
}

spec fn Answer.reports(self, found: trail.Counterpart, target: Release) -> Bool {
  @release == target.name
    and @path == found.move.path
    and @doubtful == found.move.is_doubtful()
    and @corrected == found.is_corrected
    and @missing_from == found.missing_from
    and @last_seen == if @path is none { some(found.last_seen) } else { none }
}

// Whether the other fields agree with its path.
spec fn Answer.describes(self, start: Place, topic: Topic?, target: Release) -> Bool {
  gone: Status = if version.precedes(start.release, target.name) {
    :removed
  } else {
    :not_yet_added
  }

  @status == (if @path is not none { Status.found } else { gone })
    and @url == @path.map(path => "{url_of(target.name, path)}")
    and @defines_topic == topic.map(
      wanted => @path is some(path)
        and target.manifest.files.get(path) is some(file)
        and file.topics.has(wanted)
    )
}

pub fn url_of(release: Str, path: Str) -> Href { Href.append_path("/docs/{release}", path) }
