test "a whole second is tried first up to 0.35 s away, unless the half second is customary" {
  expect near(9650) == [10_000, 9500, 9700, 9650]
  expect near(9649) == [9500, 9600, 9649]
  expect near(2300)[0] == 2500
}

fn rounded_period(period: Millis, readings: Str, tolerance: Tolerance) -> Millis? {
  single = Rhythm { kind: :flashing, groups: [1], period }
  rounded(single, Observation.parse(readings), tolerance).period
}

test "if both half seconds fit, the nearer is taken, or the longer in a tie" {
  (period, expected) = each((4001, 4000), (4249, 4000), (4250, 4500), (4499, 4500))
  expect rounded_period(period, "on 0.5 off 3.75", 250) == expected
}

test "if one half second fits, it's taken, however far it is" {
  expect rounded_period(4499, "on 0.5 off 3.49", 250) == 4000
  expect rounded_period(4001, "on 0.5 off 4.001", 250) == 4500
  expect rounded_period(200, "on 0.05 off 0.15", 250) == 500
}

test "a period stays if neither fits, or if it's round already" {
  expect rounded_period(4250, "on 0.5 off 3.75", 100) == 4250
  expect rounded_period(4500, "on 0.5 off 3.5", 250) == 4500
}
