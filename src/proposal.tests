test "gaps end at the first step of 2.5 times or more, or else at the steepest" {
  to_rest = Step { below: 500, above: 4600 }
  expect longest_gap([Step { below: 200, above: 500 }, to_rest]) == 200
  expect longest_gap([Step { below: 201, above: 500 }, to_rest]) == 500
}
