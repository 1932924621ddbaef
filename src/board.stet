// Browsing the questions.
import text_search
import server/backend { Now, User }
import ../share/terms { max_search_length }
import ./access
import ./account { Member }
import ./paging
import ./posts { Listing, Wording }
import ./reward { Reward }
import ./state { State }

// `unanswered` and `due` are parts of `open`. A question is due once it has had its two weeks.
pub type Shelf = open | unanswered | due | closed
pub type Order = reward | newest | oldest

pub type Search = Text where it.char_count() <= max_search_length, "That search is too long."

pub data Filter {
  shelf: Shelf = :open,
  order: Order = :reward,
  search: Search = "",
  topic: Text = "",
  page: Int = 1,
}

pub data Card {
  key id: Int,
  title: Text,
  topics: List<Text>,
  author: Member,
  asked_at: Moment,
  is_open: Bool,
  points: Int,
  backer_count: Int,
  answer_count: Int,
  my_pledge: Int,
}

// `counts` has how many questions match on each shelf, in the order of `Shelf.all`.
pub data Board {
  cards: List<Card>,
  counts: List<Int>,
  page: Size,
  page_count: Size,
  may_close_all: Bool,
}

export query list(user: User, db: State, now: Now, filter: Filter) -> Board {
  var found = matching_questions(db, user, filter)
  counts = Shelf.all.map(shelf => Int(found.count(question => is_on(shelf, db, now, question))))

  found.retain(question => is_on(filter.shelf, db, now, question))
  match filter.order {
    :reward => found.sort_by(question => -headline_points(db.reward(question.id)))
    :newest => found.reverse()
    :oldest => {}
  }

  page = paging.page_of(found, filter.page)
  Board {
    cards: page.items.map(question => card(db, user, question)),
    counts,
    page: page.number,
    page_count: page.count,
    may_close_all: filter.shelf is :due and access.may_close_any(db, user, now, found),
  }
}

// The questions on all pages of the Due to close tab, from the oldest to the newest.
pub fn due_ids(db: State, user: User, now: Moment, search: Search, topic: Str) -> List<Int> {
  found = matching_questions(db, user, Filter { search, topic })
  found.filter(question => is_on(:due, db, now, question)).map(question => question.id)
}

fn matching_questions(db: State, user: User, filter: Filter) -> List<Listing> {
  words = words_of(filter.search)
  var found = access.listed_questions(db, user)
  found.retain(question => has_topic(question, filter.topic))
  if not words.is_empty() {
    found.retain(it => has_words(access.question(db, user, it.id, :read).wording, words))
  }

  found
}

fn words_of(search: Search) -> Set<Text> {
  Set.of(text_search.fold(search).words().list().map(word => Text(word)))
}

fn has_topic(question: Listing, wanted: Str) -> Bool {
  wanted.is_empty() or question.topics.any(topic => topic == wanted)
}

fn has_words(wording: Wording, words: Set<Text>) -> Bool {
  text = text_search.fold("{wording.title} {wording.details} {wording.topics.join(" ")}")
  words.all(word => text.contains(word))
}

fn is_on(shelf: Shelf, db: State, now: Moment, question: Listing) -> Bool {
  is_open = db.is_open(question.id)
  match shelf {
    :open => is_open
    :unanswered => is_open and db.answers.count_under(question.id) == 0
    :due => is_open and now >= question.closes_from
    :closed => not is_open
  }
}

fn headline_points(reward: Reward) -> Int {
  if reward.is_open() { reward.pot } else { reward.won() }
}

pub fn card(db: State, user: User, question: Listing) -> Card {
  reward = db.reward(question.id)
  Card {
    id: question.id,
    title: question.title,
    topics: question.topics.map(topic => Text(topic)),
    author: account.member(db, question.author_id),
    asked_at: question.asked_at,
    is_open: reward.is_open(),
    points: headline_points(reward),
    backer_count: Set.of(reward.backers()).size,
    answer_count: db.answers.count_under(question.id),
    my_pledge: reward.open_pledge(user.id),
  }
}
