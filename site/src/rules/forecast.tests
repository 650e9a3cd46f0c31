test first_slip {
  []           => none
  [1, 2, 3]    => none
  [1, 4, 7]    => none
  [1, 3, 2]    => Slip { early: 3, late: 2 }
  [2, 5, 1]    => Slip { early: 5, late: 1 }
  [4, 3, 6, 1] => Slip { early: 4, late: 3 }
}
