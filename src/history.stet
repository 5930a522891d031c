// Where a page is in every release, and where each of its topics is in one.
import json { Json }
import ./answers { Answer }
import ./catalog { Catalog, Place, Release }
import ./manifest { Topic }
import ./trail

const max_topics = 1_000

pub data TopicAnswer { topic: Topic, answer: Answer }

pub data History is Json {
  from: Place,
  releases: List<Answer>,  // oldest first
  to: Text,
  topics: List<TopicAnswer>,  // in `to`
  more_topics: Int,
}

// `start` has to be a published file, and `target` a published release.
pub fn History.of(catalog: Catalog, start: Place, topic: Topic?, target: Release) -> History {
  topics = listed_topics(catalog, start, target)
  everywhere = trail.follow_everywhere(catalog, start, topic)
  History {
    from: start,
    releases: everywhere.map(((release, found)) => Answer.of(found, start, topic, release)),
    to: target.name,
    topics,
    more_topics: topics_of(catalog, start).size - topics.size,
  }
}

fn topics_of(catalog: Catalog, page: Place) -> List<Topic> {
  catalog.release(page.release).file(page.path).topics
}

fn listed_topics(catalog: Catalog, start: Place, target: Release) -> List<TopicAnswer> {
  sorted = topics_of(catalog, start).sorted()
  listed = sorted.first_items(max_topics)
  found = trail.follow_topics(catalog, start, listed, target)
  listed.map(topic => TopicAnswer { topic, answer: Answer.of(found[topic], start, topic, target) })
}

// `whole` is the answer for the page itself.
pub fn has_split(catalog: Catalog, start: Place, whole: Answer) -> Bool {
  claim if succeeds and result {
    whole.path is some(path) and path != start.path and not whole.corrected
  }

  path = whole.path else return false
  path != start.path
    and not whole.corrected
    and listed_topics(catalog, start, catalog.release(whole.release))
      .any(it => { it.answer.definer() is some(other) and other != path })
}
