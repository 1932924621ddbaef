// Why a fair division of each answer's total gives what `is_due` says of the awards themselves.
part of reward

proof fn fair_shares_are_due(awards: [Award], pot: Int, shares: [Int]) {
  require every award in awards { 1 <= award.answer <= shares.size }
  require division.is_fair(pot, points_by_answer(awards, shares.size), shares)
  claim every i in 0..shares.size { is_due(awards, pot, i + 1, shares[i]) }

  awarded = points_by_answer(awards, shares.size)
  each_award_counts_once(awards, shares.size)
  prove awarded.sum() == awards.sum(award => award.points)
  prove every award in awards { awarded[award.answer - 1] > 0 }
}

proof fn each_award_counts_once(awards: [Award], answer_count: Int) {
  require answer_count >= 0
  claim points_by_answer(awards, answer_count).sum()
    == awards.sum(award => if 1 <= award.answer <= answer_count { award.points } else { 0 })

  if answer_count > 0 {
    each_award_counts_once(awards, answer_count - 1)
    prove points_by_answer(awards, answer_count)
      == points_by_answer(awards, answer_count - 1) + [points_for(awards, answer_count)]
  }
}
