// Where a page is in every release, and where each of its topics is in one.
import json { Json }
import ./answers { Answer, answer_for }
import ./catalog { Catalog, Place, Release }
import ./manifest { Topic }

const max_topics = 1_000

pub data TopicAnswer { topic: Topic, answer: Answer }

pub data History is Json {
  from: Place,
  releases: List<Answer>,  // oldest first
  to: Text,
  topics: List<TopicAnswer>,  // in `to`
  more_topics: Int,
}

// `start` has to be a published file, and `target` a published release.
pub fn History.of(catalog: Catalog, start: Place, topic: Topic?, target: Release) -> History {
  defined = catalog.release(start.release).file(start.path).topics
  topics = defined.sorted().first_items(max_topics).map(it => {
    TopicAnswer { topic: it, answer: answer_for(catalog, start, it, target) }
  })

  History {
    from: start,
    releases: catalog.in_order().map(release => answer_for(catalog, start, topic, release)),
    to: target.name,
    topics,
    more_topics: defined.size - topics.size,
  }
}
