// The light that she leaves behind her.
import ../drawing/svg
import ../play/walk

// The newest stretch of the trail burns brightest.
const tail_length = 16.0

pub view Light() {
  trip = walk.trip else return
  walked = svg.line(trip.path.between(0.0, walk.distance))

  // This layer is blurred and blended, so that it brightens the stones under it.
  <svg class="spill" class.won={walk.is_won} viewBox={svg.view_box} aria-hidden="true">
    <polyline points={walked}/>
    <circle r="12" transform={svg.moved(trip.path.spot_at(walk.distance))}/>
  </svg>
  <svg viewBox={svg.view_box} aria-hidden="true">
    <polyline class="haze" points={walked} stroke-width="2.8"/>
    <polyline class="haze" points={walked} stroke-width="1.4"/>
    <polyline class="thread" points={walked}/>
    if walk.is_walking {
      <polyline
        class="tail"
        points={svg.line(trip.path.between(walk.distance - tail_length, walk.distance))}
      />
    }
    if walk.is_won {
      for i, pose in trip.path.poses_every(17.0) key i {
        <circle
          class="mote"
          cx={pose.spot.x}
          cy={pose.spot.y}
          r="0.55"
          style.animation-delay="{i * 370 % 1900}ms"
        />
      }
    }
  </svg>
}
