// Plays long runs of moves, legal or not, against the real server and against a plain model that's
// written from the brief and NOTES.md. They have to agree on each refusal, and on what members see.
import calls { Edit }
import random
import server/scenarios { Call, TestClient, move_clock }
import ./account { joined, signed_in }
import ./answers
import ./comments
import ./hiding
import ./main { play }
import ./posts { AnswerText, Wording }
import ./questions
import ./scenes { asks, awarding, backing, purse_of, sees, settling }
import ./thread { Thread }

// ## The model

// Members, questions and answers are all positions here.
const member_count = 4
const moderator = 0

// Where `answer` is none, the move is on the question itself.
type Move =
  | answer(words: Text)
  | pledge(points: Int)
  | award(answer: Int)
  | close
  | reword(answer: Int?, words: Text)
  | set_hidden(answer: Int?, is_hidden: Bool)
  | comment(answer: Int?)

data Post { author: Int, words: Text, is_hidden: Bool = false }

fn Post.is_shown_to(self, member: Int) -> Bool {
  not @is_hidden or member == @author or member == moderator
}

fn Post.words_for(self, member: Int, stand_in: Str) -> Text {
  if @is_shown_to(member) { @words } else { stand_in }
}

data ModelQuestion {
  asked_on: Int,
  post: Post,
  is_open: Bool = true,
  involves_others: Bool = false,
  undecided: List<Int> = List.filled(member_count, 0),
  answers: List<Post> = [],
  awarded: List<Int> = [],
}

fn ModelQuestion.post_at(self, answer: Int?) -> edit Post {
  if answer is some(position) { @answers[position] } else { @post }
}

data Model {
  today: Int = 0,
  purses: List<Int> = List.filled(member_count, 100),
  questions: List<ModelQuestion> = [],

  // These show that a run wasn't too quiet to test anything.
  remainders_seen: Int = 0,
  accepted: List<Move> = [],
}

fn Model.allows(self, member: Int, position: Int, move: Move) -> Bool {
  question = @questions[position]
  is_live = question.is_open and not question.post.is_hidden
  match move {
    :answer(_) => is_live
    :pledge(points) => is_live and points <= @purses[member]
    :award(answer) => {
      post = question.answers[answer]
      question.is_open
        and question.undecided[member] > 0
        and post.author != member
        and not post.is_hidden
    }
    :close => question.is_open and member == moderator and @today >= question.asked_on + 14
    :reword(answer, _) => {
      post = question.post_at(answer)
      is_relied_on = answer.map(it => question.awarded[it] > 0) else question.involves_others
      question.is_open and post.author == member and not post.is_hidden and not is_relied_on
    }
    :set_hidden(_, _) => member == moderator
    :comment(answer) => not question.post.is_hidden and not question.post_at(answer).is_hidden
  }
}

fn Model.apply(edit self, member: Int, position: Int, move: Move) {
  var question = copy @questions[position]
  if move is :answer(_) | :pledge(_) and member != question.post.author {
    question.involves_others = true
  }

  match move {
    :answer(words) => {
      question.answers.push(Post { author: member, words })
      question.awarded.push(0)
    }
    :pledge(points) => {
      @purses[member] -= points
      question.undecided[member] += points
    }
    :award(answer) => {
      @purses[question.answers[answer].author] += question.undecided[member]
      question.awarded[answer] += question.undecided[member]
      question.undecided[member] = 0
    }
    :close => {
      @settle(question)
      question.is_open = false
    }
    :reword(answer, words) => question.post_at(answer).words = words
    :set_hidden(answer, is_hidden) => question.post_at(answer).is_hidden = is_hidden
    :comment(_) => {}
  }

  @questions[position] = question
  @accepted.push(move)
}

fn Model.settle(edit self, question: ModelQuestion) {
  earliest = question.awarded.find_where(points => points > 0) else {
    for member, points in question.undecided { @purses[member] += points }
    return
  }

  var left = question.undecided.sum()
  for answer, points in question.awarded {
    share = question.undecided.sum() * points / question.awarded.sum()
    @purses[question.answers[answer].author] += share
    left -= share
  }

  @purses[question.answers[earliest].author] += left
  if left > 0 { @remainders_seen += 1 }
}

// ## Comparing it with the server

fn call_for(member: TestClient, id: Int, move: Move) -> Call {
  match move {
    :answer(words) => member.new_call(Server.answers.add(id, words))
    :pledge(points) => member.new_call(backing(member, id, points))
    :award(answer) => member.new_call(awarding(member, id, answer + 1))
    :close => member.new_call(settling(member, id))
    :reword(none, title) => {
      change = Edit.of(sees(member, id).wording, Wording { title, details: "" })
      member.new_call(Server.questions.reword(id, change))
    }
    :reword(some(answer), words) => {
      change = Edit.of(sees(member, id).answers[answer].text, AnswerText(words))
      member.new_call(Server.answers.reword(id, answer + 1, change))
    }
    :set_hidden(none, is_hidden) => member.new_call(Server.hiding.set_question(id, is_hidden))
    :set_hidden(some(answer), is_hidden) =>
      member.new_call(Server.hiding.set_answer(id, answer + 1, is_hidden))
    :comment(answer) => member.new_call(Server.comments.add(id, answer.map(it => it + 1), "Hm."))
  }
}

fn check_move(edit model: Model, members: [TestClient], who: Int, position: Int, move: Move) {
  status = call_for(members[who], position + 1, move).send().status()
  is_allowed = model.allows(who, position, move)
  expect if is_allowed { status == 200 } else { status is 400..=499 }
  if is_allowed { model.apply(who, position, move) }

  expect members.map(other => purse_of(other)) == model.purses
  for viewer, client in members {
    check_thread(model.questions[position], viewer, sees(client, position + 1))
  }
}

fn check_thread(question: ModelQuestion, viewer: Int, shown: Thread) {
  expect shown.reward.undecided == question.undecided.sum()
  expect shown.reward.my_pledge == question.undecided[viewer]
  expect shown.wording.title == question.post.words_for(viewer, "A hidden question")
  expect shown.answers.map(answer => Text(answer.text))
    == question.answers.map(post => post.words_for(viewer, "A hidden answer."))
}

// ## Choosing the moves

fn points_move(edit rng: random.Rng, question: ModelQuestion, words: Str) -> Move {
  answer_count = question.answers.size
  match rng.below(10) {
    0 => :pledge(1 + rng.below(110))
    1..=3 => :pledge(1 + rng.below(9))
    4..=5 if answer_count > 0 => :award(rng.below(answer_count))
    4..=6 => :answer(words)
    else => :close
  }
}

// Also returns who makes the move, which is usually someone who might be allowed to.
fn post_move(edit rng: random.Rng, question: ModelQuestion, words: Str) -> (Int, Move) {
  is_on_question = question.answers.is_empty() or rng.below(2) == 0
  answer: Int? = if is_on_question { none } else { rng.below(question.answers.size) }
  post = question.post_at(answer)
  move: Move = match rng.below(5) {
    0..=1 => :reword(answer, words)
    2..=3 => :set_hidden(answer, rng.below(6) == 0)  // Points can't move if too much is hidden.
    else => :comment(answer)
  }

  likeliest = if move is :set_hidden(_, _) { moderator } else { post.author }
  (if rng.below(4) == 0 { rng.below(member_count) } else { likeliest }, move)
}

test "three weeks on the board go as the model says" with scenarios {
  set_time_limit(5m)
  seed = each(0..6)
  play(() => {
    members = [signed_in("admin"), joined("ann"), joined("bo"), joined("cy")]
    var model = Model {}, rng = random.new(u64(seed))
    for today in 0..21 {
      model.today = today
      if today < 5 {
        post = Post { author: rng.below(member_count), words: "Asked on day {today}" }
        _ = asks(members[post.author], post.words)
        model.questions.push(ModelQuestion { asked_on: today, post })
      }

      for turn in 0..12 {
        (position, words) = (rng.below(model.questions.size), "Day {today}, turn {turn}")
        (who, on_post) = post_move(edit rng, model.questions[position], "{words}, reworded")
        check_move(edit model, members, who, position, on_post)
        move = points_move(edit rng, model.questions[position], words)
        check_move(edit model, members, rng.below(member_count), position, move)
      }

      move_clock(24h)
    }

    for position in 0..5 { check_move(edit model, members, moderator, position, :close) }
    expect model.purses.sum() == 400 and model.remainders_seen > 0
    expect model.accepted.any(move => move is :reword(none, _))
    expect model.accepted.any(move => move is :reword(some(_), _))
  })
}
