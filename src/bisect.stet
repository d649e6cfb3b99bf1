// Returns the largest number up to `high` that passes `test`, or 0 if no larger one does. Numbers
// have to pass up to some point, and fail from there on.
pub fn last_where(high: Size, test: fn(Size) -> Bool) -> Size {
  var passes = 0, fails_from = high + 1
  while fails_from - passes > 1 {
    middle = passes + (fails_from - passes) / 2
    if test(middle) { passes = middle } else { fails_from = middle }
  }

  passes
}

test "it finds the last number that passes" (high: u8, last: u8) {
  expect last_where(high, n => n <= last) == min(high, last)
}
