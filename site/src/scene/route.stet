// Where she would go if she set out now, and the parts of the room that are shut away from her.
import ../drawing/svg
import ../drawing/trail { Trail }
import ../rules/board { Board }

pub view Route(path: Trail) {
  <polyline class="route" points={svg.line(path.steps.map(step => step.spot))}/>
  for i, pose in path.poses_every(26.0) key i {
    <path class="arrow" d="M-.7-.9L.5 0L-.7 .9" transform={svg.placed(pose.spot, pose.degrees)}/>
  }
}

pub view ShutAway(played: Board) {
  <pattern
    id="hatch"
    width="2.4"
    height="2.4"
    patternUnits="userSpaceOnUse"
    patternTransform="rotate(45)"
  >
    <rect width="2.4" height="2.4" fill="#050309a8"/>
    <rect width="0.4" height="2.4" fill="#7d64b84d"/>
  </pattern>
  for part in played.shut_away().map(part => svg.polygon(part.map(side => side.from))) {
    <polygon class="shut-away" points={part} fill="url(#hatch)"/>
  }
}
