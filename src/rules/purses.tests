import system
import ../bank
import ../ledger { Reason }
import ../reward { Award }
import ./sample {
  adjust, change_adding_di, change_by, due, force_award, sample, set_pledge, start, verdict,
}

with Fs, Disk, FileInfo, FileControl = system.FakeDisk.new()

test "nobody spends someone else's points" {
  rule = "nobody spends someone else's points"
  expect verdict(change_by("bo", :admin), db => {
    adjust(edit db, "ann", -5)
    adjust(edit db, "bo", 5)
  }) == rule

  expect verdict(change_by("bo"), db => db.purses.remove("bo")) == rule
}

const payee_rule = "a purse moves by what the board records for its owner"

fn transfer(edit db: State, from: Str, to: Str, points: Int) {
  adjust(edit db, from, -points)
  adjust(edit db, to, points)
}

test "an award that's recorded for Bo can't be paid to anyone else, in whole or in part" {
  expect verdict(change_by("ann"), db => {
    force_award(edit db, "ann")
    transfer(edit db, "bo", each("ann", "cy"), each(1, 10))
  }) == payee_rule
}

test "a closing can't record the right payouts and pay others" {
  expect verdict(change_by("cy", :moderator, due), db => {
    bank.close(edit db, 1, "cy", due)
    transfer(edit db, "bo", each("ann", "cy"), each(1, 20))
  }) == payee_rule
}

test "a pledge, an award or a closing can't leave every purse as it was" {
  expect verdict(change_by("ann", :moderator, due), db => {
    var paid = copy db
    match each(0..3) {
      0 => set_pledge(edit paid, "ann", 11, paid_by: "ann")
      1 => force_award(edit paid, "ann")
      else => bank.close(edit paid, 1, "ann", due)
    }

    db.rewards.put(1, paid.reward(1))
  }) == payee_rule
}

test "points can't change hands off the board, even beside a proper award" {
  expect verdict(change_by("ann"), db => transfer(edit db, "ann", "cy", 5)) == payee_rule
  expect verdict(change_by("ann"), db => adjust(edit db, "ann", each(-1, 1, 100))) == payee_rule
  expect verdict(change_by("ann"), db => {
    force_award(edit db, "ann")
    adjust(edit db, "cy", 1)
  }) == payee_rule
}

test "no point is created or lost" {
  rule = "no point is created or lost"
  di = change_adding_di()
  expect verdict(di, db => adjust(edit db, di.tx.user_id, 100)) == "allowed"
  expect verdict(di, db => adjust(edit db, di.tx.user_id, each(99, 101))) == rule

  // An earlier rule stops a change like these, but only this one looks at a restored backup.
  expect not conserves_points(db => adjust(edit db, "ann", each(-1, 1, 100)))
  expect not conserves_points(db => {
    set_pledge(edit db, "ann", 11, paid_by: "ann")
    adjust(edit db, "ann", 1)
  })
}

fn conserves_points(make_edit: fn(edit State)) -> Bool {
  before = sample()
  var after = copy before
  make_edit(edit after)
  points_are_conserved(before, after)
}

test "a statement adds up, and its lines never change" {
  di = change_adding_di()
  expect verdict(di, db => db.purses.put(di.tx.user_id, 100)) == "a statement adds up to its purse"
  expect verdict(change_by("ann"), db => {
    _ = db.ledger.update(1, entry => { entry.at = start + 1h })
  }) == "a statement's lines never change"
}

fn edit_last_line(edit db: State, make_edit: fn(edit Entry)) {
  _ = db.ledger.update(db.ledger.size(), make_edit)
}

test "a line can't give the wrong reason for a pledge, an award or a share" {
  reason = Reason.all[each(0..Reason.all.size)]
  truth: Reason = each(:pledged, :awarded, :shared)
  award = Award { backer_id: "ann", answer: 1, winner_id: "bo", points: 10 }
  expect verdict(change_by("ann", :moderator, due), db => {
    match truth {
      :pledged => bank.pledge(edit db, "ann", 1, 5, due)
      :awarded => bank.pay_award(edit db, 1, award, due)
      else => bank.close(edit db, 1, "ann", due)
    }

    edit_last_line(edit db, line => { line.reason = reason })
  }) == if reason == truth { "allowed" } else { "each line of a statement says what happened" }
}

test "a line can't name the wrong question or time" {
  expect verdict(change_by("ann"), db => {
    force_award(edit db, "ann")
    edit_last_line(edit db, line => {
      if each(true, false) { line.question_id = each(none, some(2)) } else { line.at = start - 1h }
    })
  }) == "each line of a statement says what happened"
}
