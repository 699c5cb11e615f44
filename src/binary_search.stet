// The first number from `low` that passes, by binary search. Those from `high` on are taken to
// pass.
pub fn first_where(low: Int, high: Int, passes: fn(Int) -> Bool) -> Int {
  claim low <= result <= max(low, high)
  claim result == low or not passes(result - 1)
  claim result >= high or passes(result)

  var from = low, to = high
  while from < to {
    invariant low <= from <= max(low, to) and to <= high and (low >= high or from <= to)
    invariant from == low or not passes(from - 1)
    invariant to == high or (from <= to and passes(to))

    middle = from + (to - from) / 2
    if passes(middle) { to = middle } else { from = middle + 1 }
  }

  from
}
