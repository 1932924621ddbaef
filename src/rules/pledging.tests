import system
import ./sample { change_by, force_award, set_pledge, verdict }

with Fs, Disk, FileInfo, FileControl = system.FakeDisk.new()

test "only its backer can change a pledge" {
  rule = "only its backer can change a pledge"
  expect verdict(change_by("ann"), db => set_pledge(edit db, "ann", 15, paid_by: "ann"))
    == "allowed"
  expect verdict(
    change_by("bo"),
    db => set_pledge(edit db, each("ann", "cy"), each(5, 15), paid_by: "bo"),
  ) == rule
}

test "a pledge can't be taken back or split, and an award can't be undone" {
  rule = "a pledge is awarded whole, by its backer, and for good"
  expect verdict(change_by("ann"), db => force_award(edit db, "ann")) == "allowed"
  expect verdict(change_by("bo"), db => force_award(edit db, "ann"))
    == "only its backer can change a pledge"
  expect verdict(change_by("ann"), db => force_award(edit db, "ann", points: 4)) == rule
  expect verdict(change_by("ann"), db => set_pledge(edit db, "ann", each(0, 9), paid_by: "ann"))
    == rule
  expect verdict(change_by("cy"), db => { _ = db.rewards.update(1, it => it.awards.clear()) })
    == rule
}

test "an award goes to whoever wrote the answer, who can't be its backer" {
  rule = "nobody awards points to their own answer"
  expect verdict(change_by("bo"), db => force_award(edit db, "bo")) == rule
  expect verdict(change_by("ann"), db => force_award(edit db, "ann", winner_id: each("ann", "cy")))
    == rule
  expect verdict(change_by("ann"), db => force_award(edit db, "ann", answer: 9)) == rule
}
