// The twigs that the page tests share.
import ./cellars/named
import ./rules/geometry { side }

// In cellar 1, each twig to the jar wins, and the other shuts a corner away.
pub const wall_to_jar = side(115, 100, 114, 72)
pub const door_to_jar = side(92, 100, 102, 72)
pub const slat_to_jar = side(118, 22, 114, 52)
pub const wall_to_slat = side(115, 0, 118, 22)

pub const second_answer = named.all[1].answer
pub const seventh_answer = named.all[6].answer
pub const eighth_answer = named.all[7].answer

// Twigs that win nothing, in cellars 7, 12, 57 and 12.
pub const one_astray = [side(122, 88, 110, 65), side(38, 88, 48, 58)]
pub const half_done = [side(43, 82, 68, 100), side(95, 54, 118, 41), side(137, 34, 160, 25)]

pub const deep_and_astray = [
  side(22, 100, 30, 87), side(106, 26, 124, 24), side(122, 55, 124, 36), side(144, 24, 160, 25),
]

pub const all_astray = [
  side(36, 18, 45, 0), side(48, 63, 65, 54), side(95, 54, 118, 66), side(115, 100, 128, 84),
  side(130, 15, 138, 0), side(130, 15, 160, 25),
]
