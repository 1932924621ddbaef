// Where a member's own points are, and how they got there.
import fields
import server/backend { User }
import ./access
import ./ledger { Reason }
import ./questions { QuestionLink }
import ./state { State }

pub data OpenPledge {
  question: QuestionLink,
  points: Int,
  answers_to_choose_from: Int,
  closes_from: Moment,
}

pub data Line {
  number: Int,
  at: Moment,
  reason: Reason,
  question_id: Int?,
  title: Text,
  points: Int,
  balance: Int,
}

pub Line is fields.Fields

// `given` is what has gone to answers, whether the member awarded it or a closing divided it.
pub data Statement { purse: Int, undecided: Int, won: Int, given: Int, lines: List<Line> }

// The user's undecided pledges, starting with the one that can be closed soonest.
export query open_pledges(user: User, db: State) -> List<OpenPledge> { find_open_pledges(db, user) }

export query statement(user: User, db: State) -> Statement {
  lines = statement_lines(db, user)
  undecided = find_open_pledges(db, user).sum(pledge => pledge.points)
  spent = -lines.filter(line => line.reason is :pledged | :returned).sum(line => line.points)
  won = lines.filter(line => line.reason is :awarded | :shared).sum(line => line.points)
  Statement { purse: db.purse(user.id), undecided, won, given: spent - undecided, lines }
}

fn find_open_pledges(db: State, user: User) -> List<OpenPledge> {
  var found = List<OpenPledge>()
  for id in Set.of(access.own_entries(db, user).filter_map(entry => entry.question_id)) {
    points = db.open_pledge(id, user.id)
    if points == 0 { continue }
    found.push(OpenPledge {
      question: questions.link(db, id),
      points,
      answers_to_choose_from: count_awardable(db, user, id),
      closes_from: access.question(db, user, id, :read).closes_from(),
    })
  }

  found.sorted_by(pledge => pledge.question.id)
}

fn count_awardable(db: State, user: User, id: Int) -> Int {
  var count = 0
  for number in 1..=db.answers.count_under(id) {
    if access.answer_actions(db, user, id, number).has(:award) { count += 1 }
  }

  count
}

fn statement_lines(db: State, user: User) -> List<Line> {
  var lines = List<Line>(), balance = 0
  for i, entry in access.own_entries(db, user) {
    balance += entry.points
    lines.push(Line {
      number: i + 1,
      at: entry.at,
      reason: entry.reason,
      question_id: entry.question_id,
      title: entry.question_id.map(id => questions.link(db, id).title) else "",
      points: entry.points,
      balance,
    })
  }

  lines
}
