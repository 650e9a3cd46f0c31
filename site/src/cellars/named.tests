import ./fairness { expect_fair }

test "each cellar's answer solves it, and needs all of its twigs" {
  for room in all { expect_fair(room) }
}

test "only the later cellars are ordered" {
  for index, room in all { expect room.is_ordered == (index >= 6) }
}
