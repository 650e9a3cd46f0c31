// The named cellars, in the order that they teach the game.
import ../rules/cellar { Cellar, barrel, crate, jar, slat }
import ../rules/geometry { side }
import ./rooms

pub const all: List<Cellar> = [
  Cellar {
    name: "The jam jar",
    advice: "Get the cricket past every crumb, and home. She never lets go of the wall, so draw "
      + "a twig from a peg on the wall to a corner of the jar.",
    room: rooms.hall,
    things: [
      jar(108, 62),
      crate(42, 38, tilt: 12),
      slat([(22, 0), (34, 26)]),
      slat([(160, 25), (138, 30), (118, 22)]),
    ],
    home: side(68, 100, 92, 100),
    crumbs: [side(96, 62, 102, 52), side(68, 0, 45, 0), side(34, 26, 54, 30), side(34, 26, 22, 0)],
    answer: [side(114, 52, 118, 22)],
  },
  Cellar {
    name: "Stepping stones",
    advice: "The barrel is too far from the wall for any twig. But once an island is on her "
      + "route, it's as good as a wall.",
    room: rooms.vault,
    things: [jar(34, 38, tilt: 30), barrel(80, 50), crate(126, 62, tilt: 20)],
    home: side(68, 100, 92, 100),
    crumbs: [
      side(139, 56, 132, 75), side(44, 32, 44, 44), side(74, 35, 86, 35), side(74, 65, 65, 56),
      side(0, 50, 0, 78),
    ],
    answer: [side(34, 26, 45, 0), side(44, 44, 65, 56), side(132, 75, 160, 78)],
  },
  Cellar {
    name: "Both sides of the board",
    advice: "She goes round the end of a slat and back along its other side. You haven't a "
      + "twig for everything, so choose.",
    room: rooms.chimney,
    things: [
      slat([(24, 24), (40, 44), (34, 68)]),
      jar(78, 60),
      crate(128, 34, tilt: 30),
      slat([(108, 80), (126, 68), (144, 76)]),
    ],
    home: side(64, 100, 96, 100),
    crumbs: [
      side(126, 68, 144, 76), side(126, 68, 108, 80), side(40, 44, 34, 68), side(40, 44, 24, 24),
      side(64, 24, 64, 0),
    ],
    answer: [side(0, 33, 24, 24), side(128, 100, 144, 76)],
  },
  Cellar {
    name: "The lodger",
    advice: "A spider has moved in. One twig joins an island to her route, and a second shuts "
      + "part of the room away.",
    room: rooms.pantry,
    things: [barrel(112, 50), crate(46, 46, tilt: 15)],
    home: side(66, 88, 94, 88),
    crumbs: [
      side(150, 12, 122, 12), side(97, 44, 106, 35), side(53, 58, 34, 53), side(39, 34, 58, 39),
    ],
    webs: [side(122, 12, 94, 12)],
    answer: [side(58, 39, 66, 12), side(94, 12, 106, 35), side(106, 35, 122, 12)],
  },
  Cellar {
    name: "Good fences",
    advice: "This web is on an island that she has to visit. Fence off the web, and leave the "
      + "crumbs outside.",
    room: rooms.hall,
    things: [crate(36, 60, tilt: 10), barrel(82, 44), jar(128, 66, tilt: 30)],
    home: side(68, 100, 92, 100),
    crumbs: [
      side(115, 100, 138, 100), side(92, 0, 68, 0), side(128, 54, 138, 60), side(88, 59, 76, 59),
      side(24, 68, 28, 48),
    ],
    webs: [side(28, 48, 48, 52)],
    answer: [side(0, 50, 28, 48), side(48, 52, 67, 38), side(68, 0, 76, 29), side(88, 59, 118, 72)],
  },
  Cellar {
    name: "Two lodgers",
    advice: "A fence can do two jobs: it can shut a web away, and carry her to an island as "
      + "well.",
    room: rooms.vault,
    things: [
      jar(34, 60),
      crate(70, 30, tilt: 25),
      jar(92, 68, tilt: 30),
      crate(126, 40, tilt: -10),
    ],
    home: side(68, 100, 92, 100),
    crumbs: [
      side(82, 74, 82, 62), side(134, 28, 138, 48), side(138, 0, 115, 0), side(40, 50, 46, 60),
      side(28, 70, 22, 60), side(45, 100, 68, 100),
    ],
    webs: [side(102, 74, 92, 80), side(160, 22, 138, 0)],
    answer: [
      side(0, 50, 22, 60), side(92, 80, 92, 100), side(102, 74, 115, 100), side(134, 28, 138, 0),
      side(134, 28, 160, 22),
    ],
  },
  Cellar {
    name: "First things first",
    advice: "From here on, she wants her crumbs in order. Where a twig leaves the wall "
      + "decides when she visits its island.",
    room: rooms.pantry,
    things: [jar(54, 48), crate(104, 52, tilt: 20)],
    home: side(66, 88, 94, 88),
    crumbs: [side(110, 65, 91, 58), side(38, 88, 66, 88), side(42, 48, 48, 38)],
    is_ordered: true,
    answer: [side(60, 58, 66, 88), side(110, 65, 122, 88)],
  },
  Cellar {
    name: "The long way round",
    advice: "The nearest peg isn't always the right one. Follow the arrows from her door, and "
      + "count.",
    room: rooms.hall,
    things: [crate(38, 36, tilt: -15), jar(78, 66), barrel(120, 40)],
    home: side(68, 100, 92, 100),
    crumbs: [
      side(138, 0, 115, 0), side(31, 48, 26, 29), side(105, 34, 114, 25), side(66, 66, 72, 56),
      side(0, 75, 0, 100),
    ],
    is_ordered: true,
    answer: [side(0, 50, 31, 48), side(50, 43, 72, 56), side(90, 66, 114, 55)],
  },
  Cellar {
    name: "Between courses",
    advice: "She can leave an island halfway round, visit another, and come back for the "
      + "rest.",
    room: rooms.chimney,
    things: [
      jar(32, 34, tilt: 30),
      crate(56, 70, tilt: 15),
      jar(102, 62),
      crate(130, 30, tilt: 40),
    ],
    home: side(64, 100, 96, 100),
    crumbs: [
      side(131, 44, 116, 31), side(114, 62, 108, 72), side(63, 82, 44, 77), side(22, 28, 32, 22),
      side(68, 63, 63, 82), side(129, 16, 144, 29), side(160, 33, 160, 0),
    ],
    is_ordered: true,
    answer: [
      side(42, 40, 49, 58), side(63, 82, 90, 62), side(108, 52, 116, 31), side(144, 29, 160, 33),
    ],
  },
  Cellar {
    name: "A home in the barrel",
    advice: "She has moved into the barrel, so now the outer wall is just one more island.",
    room: rooms.vault,
    things: [
      barrel(80, 48),
      jar(36, 34),
      crate(42, 72, tilt: 20),
      jar(124, 64, tilt: 30),
      slat([(110, 22), (134, 30)]),
    ],
    home: side(86, 63, 74, 63),
    crumbs: [
      side(42, 24, 48, 34), side(86, 33, 95, 42), side(110, 22, 134, 30), side(160, 50, 160, 22),
      side(0, 22, 0, 50), side(48, 85, 29, 78),
    ],
    is_ordered: true,
    webs: [side(45, 100, 68, 100)],
    answer: [
      side(22, 100, 48, 85), side(48, 34, 65, 42), side(48, 85, 68, 100), side(95, 42, 110, 22),
      side(134, 30, 160, 50),
    ],
  },
  Cellar {
    name: "The apple loft",
    advice: "A fence changes more than it hides. Mind what she skips, and what she comes to "
      + "sooner.",
    room: rooms.chimney,
    things: [
      crate(30, 34, tilt: 20),
      jar(44, 74),
      slat([(66, 46), (84, 56), (80, 76)]),
      barrel(124, 66),
      jar(128, 24),
    ],
    home: side(64, 100, 96, 100),
    crumbs: [
      side(80, 76, 84, 56), side(160, 100, 160, 67), side(160, 0, 128, 0), side(116, 24, 122, 14),
      side(139, 72, 130, 81), side(56, 74, 50, 84), side(38, 84, 32, 74),
    ],
    is_ordered: true,
    webs: [side(134, 34, 122, 34)],
    answer: [
      side(0, 67, 32, 74), side(80, 76, 96, 100), side(96, 0, 116, 24), side(122, 34, 130, 51),
      side(130, 51, 134, 34),
    ],
  },
  Cellar {
    name: "The harvest supper",
    advice: "Eight courses, two spiders and six twigs. Everything that you know, all at once.",
    room: rooms.hall,
    things: [
      jar(30, 28),
      crate(36, 70, tilt: 15),
      barrel(80, 48),
      crate(124, 28, tilt: -20),
      jar(128, 72, tilt: 30),
    ],
    home: side(68, 100, 92, 100),
    crumbs: [
      side(138, 100, 160, 100), side(86, 63, 74, 63), side(65, 42, 74, 33), side(36, 38, 24, 38),
      side(130, 15, 137, 34), side(22, 100, 45, 100), side(29, 58, 48, 63), side(48, 63, 43, 82),
    ],
    is_ordered: true,
    webs: [side(86, 33, 95, 42), side(22, 0, 0, 0)],
    answer: [
      side(0, 25, 22, 0), side(42, 28, 74, 33), side(43, 82, 45, 100), side(86, 33, 111, 22),
      side(95, 42, 111, 22), side(137, 34, 160, 50),
    ],
  },
]
