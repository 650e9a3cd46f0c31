// Turns presses and releases into changes. A twig is laid by dragging from one peg to another, or
// by tapping each in turn, and it's picked up by tapping it. With none left, an end is moved as a
// twig is laid.
import ../rules/board { Board }
import ../rules/geometry { Point, Side }
import ../rules/vector { Vector, middle }
import ./change { Change }

const peg_range = 7.0
const twig_range = 4.0
const longest_tap = 4.0

// A press begins as a tap. It's a slide once it has gone further than `longest_tap`, and a drag
// once it has also left the peg that it began on. It never turns back.
type Stroke = tap | slide | drag

data Press { pointer: Int, origin: Vector, stroke: Stroke = :tap }

// `peg` is one that a new twig starts from, and `end` is the lifted end of a twig.
type Holding = nothing | peg | end

// Where a press is let go. It's only on a twig if nothing is held.
type Landing = twig(Side) | held_peg | other_peg(Point) | floor

pub type Hand {
  // The peg that a new twig starts from, or that a twig's end has been lifted from.
  pub readonly held: Point? = none,
  pub readonly spot: Vector? = none,
  pressed: Press? = none,
}

pub fn Hand.new() -> Hand { Hand {} }

// A second finger calls the gesture off.
pub fn Hand.press(edit self, pointer: Int, spot: Vector) {
  if @pressed is some(press) and press.pointer != pointer {
    self = Hand()
    return
  }

  @pressed = Press { pointer, origin: spot }
  @spot = spot
}

// Unlike letting go, this keeps what was held before the press.
pub fn Hand.take_back_press(edit self) { @pressed = none }

pub fn Hand.leave(edit self) { @spot = none }

pub fn Hand.move_to(edit self, spot: Vector, played: Board) {
  @spot = spot
  press = @pressed else return
  if spot.distance(press.origin) <= longest_tap { return }

  // A press on the bare floor counts as one on the held peg.
  start = peg_near(press.origin, played) else @held
  is_drag = press.stroke == :drag or peg_near(spot, played) != start
  stroke: Stroke = if is_drag { :drag } else { :slide }
  @pressed = Press { ..press, stroke }
  if takes_hold(stroke, @holding(played), start == @anchor(played)) { @held = start }
}

// Whether a press takes hold of the peg that it began on, before it's let go.
table takes_hold(stroke: Stroke, holding: Holding, began_on_anchor: Bool) -> Bool {
  :tap   | _        | _     => false
  _      | :nothing | _     => true
  // A slide may be a clumsy second tap, so it keeps what's in hand.
  :slide | _        | _     => false
  // A drag from the peg that the twig in hand is tied to carries it, and any other starts afresh.
  :drag  | _        | true  => false
  :drag  | _        | false => true
}

pub fn Hand.release(edit self, pointer: Int, spot: Vector, played: Board) -> Change? {
  if @pressed?.pointer != pointer { return none }
  @move_to(spot, played)
  press = try @pressed.take()
  match (press.stroke, @holding(played), @landing(played)) {
    // With nothing held, a tap picks up a twig or takes hold of a peg.
    (:tap, :nothing, :twig(twig)) => return :move(:pick_up(twig))
    (:tap, :nothing, :other_peg(peg)) => @held = peg
    (_, :nothing, _) => {}

    // Any press that ends on another peg brings the twig in hand to it.
    (_, _, :other_peg(peg)) => return @choose(peg, played)

    // A slide on the held peg keeps hold. So does a drag that comes back, unless it carried an end.
    (:slide, _, :held_peg) | (:drag, :peg, :held_peg) => {}

    // Anything else lets go, which puts an end back.
    else => @held = none
  }

  none
}

fn Hand.holding(self, played: Board) -> Holding {
  peg = @held else return :nothing
  if played.lifted_at(peg) is none { :peg } else { :end }
}

fn Hand.landing(self, played: Board) -> Landing {
  if @twig_under(played) is some(twig) { return :twig(twig) }
  peg = @peg_under(played) else return :floor
  if peg == @held { :held_peg } else { :other_peg(peg) }
}

// Takes hold of a peg, lets go of it again, or brings a twig to it from the one that's held.
pub fn Hand.choose(edit self, peg: Point, played: Board) -> Change? {
  from = @held.take() else {
    @held = peg
    return none
  }

  if from == peg { return none }
  if played.lifted_at(from) is some(twig) { return :move_end(twig, peg) }
  :move(:lay(Side { from, to: peg }))
}

// The twig that would be tried if the gesture ended here.
pub fn Hand.aim(self, played: Board) -> Side? {
  (from, to) = (try @anchor(played), try @peg_under(played))
  if @held == to { none } else { Side { from, to } }
}

// The peg that the twig in hand is tied to.
pub fn Hand.anchor(self, played: Board) -> Point? {
  peg = try @held
  played.lifted_at(peg)?.from else peg
}

pub fn Hand.peg_under(self, played: Board) -> Point? {
  if @twig_under(played) is none { peg_near(try @spot, played) } else { none }
}

// A short twig is within range of its pegs all the way along, so its middle takes priority.
pub fn Hand.twig_under(self, played: Board) -> Side? {
  if @held is not none { return none }
  spot = try @spot
  twig = try played.twigs.min_by(twig => spot.distance_to_wall(twig))
  if spot.distance_to_wall(twig) > twig_range { return none }
  peg = peg_near(spot, played) else return twig
  if spot.distance(middle(twig)) < spot.distance(Vector.of(peg)) { twig } else { none }
}

fn peg_near(spot: Vector, played: Board) -> Point? {
  pegs = played.cellar.pegs()
  peg = try pegs.min_by(peg => spot.distance(Vector.of(peg)))
  if spot.distance(Vector.of(peg)) <= peg_range { peg } else { none }
}
