// The outer walls that cellars are built in. Each fits in a floor of 160 by 100.
import ../rules/cellar { points }

pub const hall = points([
  (0, 0), (0, 25), (0, 50), (0, 75), (0, 100), (22, 100), (45, 100), (68, 100), (92, 100),
  (115, 100), (138, 100), (160, 100), (160, 75), (160, 50), (160, 25), (160, 0), (138, 0), (115, 0),
  (92, 0), (68, 0), (45, 0), (22, 0),
])

pub const vault = points([
  (0, 22), (0, 50), (0, 78), (22, 100), (45, 100), (68, 100), (92, 100), (115, 100), (138, 100),
  (160, 78), (160, 50), (160, 22), (138, 0), (115, 0), (92, 0), (68, 0), (45, 0), (22, 0),
])

pub const pantry = points([
  (10, 12), (10, 50), (10, 88), (38, 88), (66, 88), (94, 88), (122, 88), (150, 88), (150, 50),
  (150, 12), (122, 12), (94, 12), (66, 12), (38, 12),
])

pub const chimney = points([
  (0, 0), (0, 33), (0, 67), (0, 100), (32, 100), (64, 100), (96, 100), (128, 100), (160, 100),
  (160, 67), (160, 33), (160, 0), (128, 0), (96, 0), (96, 24), (64, 24), (64, 0), (32, 0),
])
