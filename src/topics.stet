// The words that questions are filed under.
import calls
import unicode
import server/backend { User }
import ./access
import ./posts { Topic, Wording }
import ./state { State }

pub data TopicCount { key topic: Text, count: Int }

// The topics in use, from the commonest down.
export query list(user: User, db: State) -> List<TopicCount> {
  var counts = Map<Text, Int>()
  for question in access.listed_questions(db, user) {
    for topic in question.topics { counts.get_or_insert(topic, 0) += 1 }
  }

  counts
    .map((topic, count) => TopicCount { topic, count })
    .sorted_by(it => (-it.count, it.topic[..]))
}

// Makes "Baking" and " baking" the same topic, and likewise the two ways to encode "café".
pub fn tidied(wording: Wording) -> Wording {
  var topics = List<Topic>()
  for typed in wording.topics {
    topic = Topic.of(unicode.nfc(unicode.lower(unicode.words(typed).join(" "))))
      else fail calls.invalid("“{typed}” can't be a topic.")
    if not topics.has(topic) { topics.push(topic) }
  }

  Wording { ..wording, topics }
}
