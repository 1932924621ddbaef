// Finds the questions that someone may be about to ask again, so that they can back one instead.
import text_search
import unicode
import server/backend { User }
import ./access
import ./board { Card }
import ./posts { Title }
import ./state { State }

const max_suggestions = 5

// Starts with the question whose title has the most words in common.
export query to(user: User, db: State, title: Title) -> List<Card> {
  wanted = key_words(title)
  var matches = List<(Int, Card)>()
  for question in access.listed_questions(db, user) {
    words = key_words(question.title)
    in_common = wanted.count(word => words.has(word))
    if in_common > 0 { matches.push((in_common, board.card(db, user, question))) }
  }

  matches.sort_by(((in_common, card)) => (-in_common, -card.points))
  matches.truncate(max_suggestions)
  matches.map(((_, card)) => card)
}

const filler: [Str] = [
  "and", "any", "are", "but", "can", "does", "for", "from", "get", "has", "have", "how", "not",
  "should", "that", "the", "there", "this", "was", "way", "what", "when", "where", "which", "who",
  "why", "with", "you",
]

fn key_words(title: Str) -> Set<Text> {
  folded = text_search.fold(title)
  words = unicode.split_where(folded, c => not unicode.is_word_char(c))
  Set.of(words.filter(word => word.size >= 3 and not filler.has(word)).map(word => Text(word)))
}
