// Jars, crates, barrels and slats, seen from above.
import ../drawing/svg
import ../rules/cellar { Thing }
import ../rules/vector { heading }

// A thing is lit if it's on her route, and otherwise it's left in the dark.
pub view Standing(thing: Thing, is_lit: Bool) {
  outline = svg.polygon(thing.corners)
  tilt = heading(thing.walls()[0]).angle().to_degrees()

  // Where a jar stands decides what's in it, so that a cellar's jars aren't all alike.
  flavor = (thing.corners[0].x + thing.corners[0].y) % 3

  <g class="thing {thing.kind.name} flavor-{flavor}" class.lit={is_lit}>
    if thing.kind == :slat {
      <polyline class="shadow" points={outline}/>
      <polyline class="body" points={outline}/>
      <polyline class="grain" points={outline}/>
    } else {
      <polygon class="shadow" points={outline}/>
      <polygon class="body" points={outline}/>
    }
    <g transform={svg.placed(thing.center(), tilt)}>
      match thing.kind {
        :jar => <JarTop/>
        :crate => <CrateTop/>
        :barrel => <BarrelTop/>
        :slat => {}
      }
    </g>
  </g>
}

view JarTop() {
  <circle class="jam" r="9"/>
  <path class="glint" d="M-7.6 3.2A8.2 8.2 0 0 1-5.2-6.4M7.9 2A8.2 8.2 0 0 1 6.7 4.7"/>
  <circle class="knurl" r="6.5"/>
  <circle class="lid" r="6.2"/>
  <circle class="paper" r="4.2"/>
  <path class="stalk" d="M-1.2 .6Q-.8-1.6 .6-2.6Q.6-1 1.3 .8"/>
  <circle class="jam" cx="-1.3" cy="1" r="1.2"/>
  <circle class="jam" cx="1.3" cy="1.3" r="1.2"/>
}

view CrateTop() {
  <rect class="boards" x="-7.6" y="-7.6" width="15.2" height="15.2"/>
  <path class="seam" d="M-7.6-3.8h15.2M-7.6 0h15.2M-7.6 3.8h15.2"/>
  <path class="brace" d="M-7.6-7.6h2L7.6 5.6v2h-2L-7.6-5.6z"/>
  <path class="seam" d="M-7.6-9.6v2M7.6-9.6v2M-7.6 9.6v-2M7.6 9.6v-2"/>
  <path class="nails" d="M-5.6-5.6h0M0 0h0M5.6 5.6h0"/>
}

view BarrelTop() {
  <circle class="staves" r="13.4"/>
  <circle class="boards" r="11.4"/>
  <path class="seam" d="M-9-6.9H9M-11-2.3H11M-11 2.3H11M-9 6.9H9"/>
  <circle class="hoop" r="12"/>
  <circle class="brace" cx="5" r="1.6"/>
}
