const authors: List<Text> = ["xi", "yan", "zed"]

fn with_pledges(pledges: [(Text, Amount)]) -> Reward {
  var reward = Reward {}
  for (backer_id, points) in pledges { reward.add_pledge(backer_id, points) }
  reward
}

fn award_to(answer: Int, points: Amount) -> Award {
  Award { backer_id: "someone", answer, winner_id: authors[answer - 1], points }
}

fn paid(reward: Reward, hidden: [Int] = []) -> List<Text> {
  reward.payouts(authors, hidden).map(payout => "{payout.member_id} {payout.points}")
}

test "with no awards, pledges go back, even if there are answers" {
  expect paid(with_pledges([("ann", 30), ("bo", 5)])) == ["ann 30", "bo 5"]
  expect paid(Reward {}).is_empty()
}

test "the remainder goes to the first answer written of those rewarded, not the first rewarded" {
  var reward = with_pledges([("ann", 10)])
  reward.awards = [award_to(3, 15), award_to(2, 10), award_to(3, 5)]
  expect paid(reward) == ["xi 0", "yan 4", "zed 6"]
}

test "an answer has won its awards and its own share, though its author wrote another" {
  var reward = with_pledges([("ann", 10)])
  reward.awards = [award_to(3, 15), award_to(2, 10), award_to(3, 5)]
  expect [1, 2, 3].map(answer => reward.won_by(answer)) == [0, 10, 20] and reward.won() == 30

  payouts = reward.payouts(["zed", "yan", "zed"], [])
  reward.closing = Closing { moderator_id: "mo", at: Moment.epoch(), payouts }
  expect [1, 2, 3].map(answer => reward.won_by(answer)) == [0, 14, 26] and reward.won() == 40
}

test "pledges are divided together, so small ones don't all become remainders" {
  var reward = with_pledges([("ann", 1), ("bo", 1)])
  reward.awards = [award_to(1, 5), award_to(2, 5)]
  expect paid(reward) == ["xi 1", "yan 1", "zed 0"]
}

test "a backer's own answer has a share only if someone else rewarded it" {
  var reward = with_pledges([("xi", 20)])
  reward.awards = [award_to(2, 5)]
  expect paid(reward) == ["xi 0", "yan 20", "zed 0"]
  reward.awards.push(award_to(1, 5))
  expect paid(reward) == ["xi 10", "yan 10", "zed 0"]
}

test "a hidden answer counts as unrewarded, though its author's other answer doesn't" {
  var reward = with_pledges([("ann", 10)])
  reward.awards = [award_to(1, 50), award_to(2, 1), award_to(3, 2)]
  expect paid(reward, [1]) == ["xi 0", "yan 4", "zed 6"]
  expect paid(reward, [1, 2, 3]) == ["ann 10"]
  expect reward.payouts(["xi", "xi", "zed"], [1]).map(payout => payout.points) == [0, 4, 6]
}
