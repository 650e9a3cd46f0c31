// Turns presses and releases into changes. A twig is laid by dragging from one peg to another, or
// by tapping each in turn, and it's picked up by tapping it. With none left, an end is moved as a
// twig is laid.
import ../rules/board { Board }
import ../rules/geometry { Point, Side }
import ../rules/vector { Vector, middle }
import ./change { Change }

const peg_range = 7.0
const twig_range = 4.0
const shortest_drag = 4.0

data Press { pointer: Int, origin: Vector, is_drag: Bool = false, has_left_peg: Bool = false }

pub type Hand {
  // The peg that a new twig starts from, or that a twig's end has been lifted from.
  pub readonly held: Point? = none,
  pub readonly spot: Vector? = none,
  pressed: Press? = none,
}

pub fn Hand.new() -> Hand { Hand {} }

// A second finger calls the gesture off.
pub fn Hand.press(edit self, pointer: Int, spot: Vector) {
  if @pressed is some(press) and press.pointer != pointer {
    self = Hand()
    return
  }

  @pressed = Press { pointer, origin: spot }
  @spot = spot
}

pub fn Hand.forget_press(edit self) { @pressed = none }

pub fn Hand.move_to(edit self, spot: Vector, played: Board) {
  @spot = spot
  anchor = @anchor(played)
  if edit @pressed is some(press) and spot.distance(press.origin) > shortest_drag {
    press.is_drag = true
    start = peg_near(press.origin, played) else @held
    if peg_near(spot, played) != start { press.has_left_peg = true }

    // A clumsy tap keeps what's in hand, and so does a drag from the peg that it's tied to.
    if @held is none or (press.has_left_peg and start != anchor) { @held = start }
  }
}

pub fn Hand.leave(edit self) { @spot = none }

pub fn Hand.release(edit self, pointer: Int, spot: Vector, played: Board) -> Change? {
  if @pressed?.pointer != pointer { return none }
  @move_to(spot, played)
  press = try @pressed.take()
  if not press.is_drag and @twig_under(played) is some(twig) { return :move(:pick_up(twig)) }
  peg = peg_near(spot, played) else {
    @held = none
    return none
  }

  // A drag that ends where it began was a clumsy tap, so the peg stays held. But an end that was
  // carried off and brought back is put down.
  is_carried = press.has_left_peg and played.lifted_at(peg) is not none
  if press.is_drag and (@held is none or (@held == peg and not is_carried)) { return none }
  @choose(peg, played)
}

// Takes hold of a peg, lets go of it again, or brings a twig to it from the one that's held.
pub fn Hand.choose(edit self, peg: Point, played: Board) -> Change? {
  from = @held.take() else {
    @held = peg
    return none
  }

  if from == peg { return none }
  if played.lifted_at(from) is some(twig) { return :move_end(twig, peg) }
  :move(:lay(Side { from, to: peg }))
}

// The twig that would be tried if the gesture ended here.
pub fn Hand.aim(self, played: Board) -> Side? {
  (from, to) = (try @anchor(played), try @peg_under(played))
  if @held == to { none } else { Side { from, to } }
}

// The peg that the twig in hand is tied to.
pub fn Hand.anchor(self, played: Board) -> Point? {
  peg = try @held
  played.lifted_at(peg)?.from else peg
}

pub fn Hand.peg_under(self, played: Board) -> Point? {
  if @twig_under(played) is none { peg_near(try @spot, played) } else { none }
}

// A short twig is within range of its pegs all the way along, so its middle takes priority.
pub fn Hand.twig_under(self, played: Board) -> Side? {
  if @held is not none { return none }
  spot = try @spot
  twig = try played.twigs.min_by(twig => spot.distance_to_wall(twig))
  if spot.distance_to_wall(twig) > twig_range { return none }
  peg = peg_near(spot, played) else return twig
  if spot.distance(middle(twig)) < spot.distance(Vector.of(peg)) { twig } else { none }
}

fn peg_near(spot: Vector, played: Board) -> Point? {
  pegs = played.cellar.pegs()
  peg = try pegs.min_by(peg => spot.distance(Vector.of(peg)))
  if spot.distance(Vector.of(peg)) <= peg_range { peg } else { none }
}
