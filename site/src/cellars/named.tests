import ../rules/board { Board }
import ./fairness { expect_fair }

test "each cellar's answer solves it, and needs all of its twigs" {
  for room in all { expect_fair(room) }
}

test "only the later cellars are ordered" {
  for index, room in all { expect room.is_ordered == (index >= 6) }
}

test "the second cellar's barrel is out of reach of the wall, as its advice says" {
  empty = Board(all[1])
  for corner in all[1].things[1].corners {
    expect not empty.targets(corner).any(peg => all[1].room.has(peg))
  }
}
