// The arithmetic of closing a question.

// The part of `pot` that `points` out of `total` are due, rounded down.
pub spec fn proportion(pot: Int, points: Int, total: Int) -> Int { pot * points / total }

// Divides `pot` among the answers. `awarded` has what each has been awarded, from the earliest
// answer to the latest, and the result has each one's share.
pub fn divide(pot: Size, awarded: [Size]) -> List<Size> {
  require awarded.sum() > 0

  // No point is created or lost, and an answer that nobody rewarded gets nothing.
  claim result.size == awarded.size and result.sum() == pot
  claim every i in 0..awarded.size {
    if awarded[i] == 0 { result[i] == 0 }
  }

  // Each answer gets its proportion. Only the earliest rewarded one gets more.
  claim every i in 0..awarded.size { result[i] >= proportion(pot, awarded[i], awarded.sum()) }
  claim every i in 0..awarded.size {
    if any earlier in 0..i { awarded[earlier] > 0 } {
      result[i] == proportion(pot, awarded[i], awarded.sum())
    }
  }

  var shares = rounded_down(pot, awarded)
  earliest = awarded.find_where(points => points > 0) else never
  remainder = pot - shares.sum()
  shares[earliest] += remainder
  shares
}

fn rounded_down(pot: Size, awarded: [Size]) -> List<Size> {
  require awarded.sum() > 0
  claim result.size == awarded.size and result.sum() <= pot
  claim every i in 0..awarded.size { result[i] == proportion(pot, awarded[i], awarded.sum()) }

  total = awarded.sum()
  var shares = List<Size>()
  for at, points in awarded {
    invariant shares.sum() * total <= pot * awarded[..at].sum()

    shares.push(Int(pot) * points / total)
  }

  shares
}
