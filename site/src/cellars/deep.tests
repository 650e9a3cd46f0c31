import ./fairness { expect_fair }
import ./stairs

test "every deep cellar's answer solves it, and needs all of its twigs" {
  for depth in 13..=stairs.deepest { expect_fair(stairs.cellar_at(depth)) }
}

test "a number always gives the same cellar, and the next gives another" {
  expect dig(77) == stairs.cellar_at(77) and dig(77).things != dig(78).things
}
