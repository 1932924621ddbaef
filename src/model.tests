// Plays long runs of moves, legal or not, against the real server and against a plain model that's
// written from the brief. They have to agree on each refusal, purse and reward.
import calls { ExportCall }
import random
import server/scenarios { TestClient, move_clock }
import ./account { joined, signed_in }
import ./answers
import ./main { play }
import ./scenes { asks, awarding, backing, purse_of, sees, settling }

// Members, questions and answers are all positions here. The first member is the moderator.
const member_count = 4

type Move = answer | pledge(points: Int) | award(answer: Int) | close

data ModelQuestion {
  asked_on: Int,
  is_open: Bool = true,
  undecided: List<Int> = List.filled(member_count, 0),
  authors: List<Int> = [],
  awarded: List<Int> = [],
}

data Model {
  today: Int = 0,
  purses: List<Int> = List.filled(member_count, 100),
  questions: List<ModelQuestion> = [],
  remainders_seen: Int = 0,
}

// Returns false if the move should be refused.
fn Model.apply(edit self, member: Int, position: Int, move: Move) -> Bool {
  var question = copy @questions[position]
  if not question.is_open { return false }

  match move {
    :answer => {
      question.authors.push(member)
      question.awarded.push(0)
    }
    :pledge(points) if points <= @purses[member] => {
      @purses[member] -= points
      question.undecided[member] += points
    }
    :award(answer) if question.undecided[member] > 0 and question.authors[answer] != member => {
      @purses[question.authors[answer]] += question.undecided[member]
      question.awarded[answer] += question.undecided[member]
      question.undecided[member] = 0
    }
    :close if member == 0 and @today >= question.asked_on + 14 => {
      @settle(question)
      question.is_open = false
    }
    else => return false
  }

  @questions[position] = question
  true
}

fn Model.settle(edit self, question: ModelQuestion) {
  earliest = question.awarded.find_where(points => points > 0) else {
    for member, points in question.undecided { @purses[member] += points }
    return
  }

  var left = question.undecided.sum()
  for answer, points in question.awarded {
    share = question.undecided.sum() * points / question.awarded.sum()
    @purses[question.authors[answer]] += share
    left -= share
  }

  @purses[question.authors[earliest]] += left
  if left > 0 { @remainders_seen += 1 }
}

fn call_for(member: TestClient, id: Int, move: Move) -> ExportCall<()> {
  match move {
    :answer => Server.answers.add(id, "Try this.")
    :pledge(points) => backing(member, id, points)
    :award(answer) => awarding(member, id, answer + 1)
    :close => settling(member, id)
  }
}

fn check_move(edit model: Model, members: [TestClient], who: Int, position: Int, move: Move) {
  (member, id) = (members[who], position + 1)
  status = member.post_call(call_for(member, id, move)).status()
  expect if model.apply(who, position, move) { status == 200 } else { status is 400..=499 }
  expect members.map(other => purse_of(other)) == model.purses
  expect sees(member, id).reward.undecided == model.questions[position].undecided.sum()
}

test "three weeks on the board go as the model says" with scenarios {
  set_time_limit(5m)
  seed = each(0..6)
  play(() => {
    members = [signed_in("admin"), joined("ann"), joined("bo"), joined("cy")]
    var model = Model {}, rng = random.new(u64(seed))
    for today in 0..21 {
      model.today = today
      if today < 5 {
        _ = asks(members[rng.below(member_count)])
        model.questions.push(ModelQuestion { asked_on: today })
      }

      for _ in 0..12 {
        position = rng.below(model.questions.size)
        answer_count = model.questions[position].authors.size
        move: Move = match rng.below(10) {
          0 => :pledge(1 + rng.below(110))
          1..=3 => :pledge(1 + rng.below(9))
          4..=5 if answer_count > 0 => :award(rng.below(answer_count))
          4..=6 => :answer
          else => :close
        }

        check_move(edit model, members, rng.below(member_count), position, move)
      }

      move_clock(24h)
    }

    for position in 0..5 { check_move(edit model, members, 0, position, :close) }
    expect model.purses.sum() == 400 and model.remainders_seen > 0
  })
}
