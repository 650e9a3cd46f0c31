// The cricket, the spiders and the crumbs.
import ../drawing/svg
import ../drawing/trail { Trail }
import ../rules/geometry { Side }
import ../rules/vector { Vector, beside }

// Her right feeler is drawn apart from the rest of her, since its tip has to stay on the wall.
pub view Cricket(path: Trail, distance: F64, is_walking: Bool) {
  pose = path.pose_at(distance)
  facing = Vector.at_angle(pose.degrees.to_radians())
  brow = pose.spot.plus(facing.times(3.9))
  bend = pose.spot.plus(facing.times(7.5))
  tip = path.touch_at(distance + 8.0)

  <g class="cricket" class.walking={is_walking} transform={svg.placed(pose.spot, pose.degrees)}>
    <g class="legs"><Legs/></g>
    <g transform="scale(1 -1)"><g class="legs offbeat"><Legs/></g></g>
    <path class="feeler free" d="M3.9-.3Q8-.8 10.5-5"/>
    <path class="shell" d="M-3.6 0L-5.6 0"/>
    <path class="shell" d="M-4 0C-3.4-2.2 1.2-2.3 2.4-1V1C1.2 2.3-3.4 2.2-4 0z"/>
    <path class="bands" d="M-2.4-1.2q-.6 1.2 0 2.4M-1.2-1.5q-.7 1.5 0 3M.1-1.6q-.7 1.6 0 3.2"/>
    <ellipse class="shell" cx="3" rx="1.2" ry="1.15"/>
    <path class="eyes" d="M3.4-.65h0M3.4 .65h0"/>
  </g>
  <path class="feeler" d="M{svg.pair(brow)}Q{svg.pair(bend)} {svg.pair(tip)}"/>
  <circle class="touch" r="0.7" transform={svg.moved(tip)}/>
}

view Legs() {
  <path d="M2 .9L3 2L4.2 2.4M.8 1.2L1 2.5L0 3M-4 2.7L-6.6 1.7L-7.3 2.2"/>
  <path class="thigh" d="M-.6 1.2Q-2 3.1-4.1 2.8Q-2.8 1.3-.6 1.2z"/>
}

pub view Web(side: Side) {
  <g class="web" transform={svg.on_side(side)}>
    <path class="silk" d="M-8 0H8M0 0L-7-4.2M0 0L-4-7.2M0 0V-8.4M0 0L4-7.2M0 0L7-4.2"/>
    for size in [0.45, 0.72, 1.0] key size.to_fixed(2) {
      <path
        class="silk"
        transform="scale({size})"
        d="M-7.4 0Q-6-1.6-6.4-3.8Q-4.4-4.4-3.7-6.6Q-1.6-6.2 0-7.6Q1.6-6.2 3.7-6.6Q4.4-4.4 6.4-3.8Q6-1.6 7.4 0"
      />
    }
    <g class="spider">
      <SpiderLegs/>
      <g transform="scale(-1 1)"><SpiderLegs/></g>
      <ellipse cy="-2.6" rx="1.4" ry="1.6"/>
      <circle cy="-4.5" r="0.95"/>
      <path class="stare" d="M-.4-4.8h0M.4-4.8h0"/>
    </g>
  </g>
}

view SpiderLegs() {
  <path d="M.5-4.6L1.8-5.8L1.6-7.2M.6-4.3L2.7-5L3.4-6.2M.6-4L2.8-3.6L3.8-2.4M.6-3.7L2.2-2.4L2.4-.8"/>
}

// A crumb at the origin. It has a number if the cellar is ordered.
pub view Crumb(number: Int?) {
  <path
    class="bread"
    d="M-2.7-1.3L-1.3-2.8L.6-2.5L1.9-2.7L2.9-.7L2.4 .8L2.5 1.9L.4 2.9L-1.9 2.4L-2.3 1L-3 .2z"
  />
  if number is some(shown) {
    <text class="numeral" y="1.5">"{shown}"</text>
  } else {
    <path class="holes" d="M-1-1.1h.2M1.2-.3h0M-.4 1.2h.3"/>
  }
}
