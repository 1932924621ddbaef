// The arithmetic of closing a question.

// The part of `pot` that `points` out of `total` are due, rounded down.
spec fn proportion(pot: Int, points: Int, total: Int) -> Int { pot * points / total }

// What the brief asks of a division. `awarded` has what each answer has been awarded, from the
// earliest answer to the latest, and `shares` what each gets of `pot`.
pub spec fn is_fair(pot: Int, awarded: [Int], shares: [Int]) -> Bool {
  if awarded.sum() <= 0 { return false }

  shares.size == awarded.size and shares.sum() == pot and every i in 0..awarded.size {
    due = proportion(pot, awarded[i], awarded.sum())
    is_earliest_rewarded = awarded[i] > 0 and every earlier in 0..i { awarded[earlier] == 0 }
    if is_earliest_rewarded { shares[i] >= due } else { shares[i] == due }
  }
}

pub fn divide(pot: Size, awarded: [Size]) -> List<Size> {
  require awarded.sum() > 0
  claim is_fair(pot, awarded, result)

  // An answer that nobody rewarded gets nothing.
  claim every i in 0..awarded.size {
    if awarded[i] == 0 { result[i] == 0 }
  }

  var shares = rounded_down(pot, awarded)
  earliest = awarded.find_where(points => points > 0) else never
  remainder = pot - shares.sum()
  shares[earliest] += remainder
  shares
}

fn rounded_down(pot: Size, awarded: [Size]) -> List<Size> {
  require awarded.sum() > 0
  claim result.size == awarded.size and result.sum() <= pot
  claim every i in 0..awarded.size { result[i] == proportion(pot, awarded[i], awarded.sum()) }

  total = awarded.sum()
  var shares = List<Size>()
  for at, points in awarded {
    invariant shares.sum() * total <= pot * awarded[..at].sum()

    shares.push(Int(pot) * points / total)
  }

  shares
}
