// The floor and the masonry, which don't change while a cellar is played.
import random
import ../drawing/svg
import ../rules/geometry { Point, Side }

data Stone { x: Int, y: Int, width: Int, shade: Int }

const flagstones = courses(height: 13, narrowest: 14, seed: 3)
const bricks = courses(height: 4, narrowest: 7, seed: 5)

// Rows of stones of uneven widths, which cover the whole drawing.
fn courses(height: Int = 1, narrowest: Int = 1, seed: Int = 0) -> List<Stone> {
  var stones = List<Stone>(), rng = random.new(seed)
  for row in 0..=116 / height {
    var x = -8 - rng.below(narrowest)
    while x < 168 {
      width = narrowest + rng.below(narrowest)
      stones.push(Stone { x, y: row * height - 8, width, shade: rng.below(3) })
      x += width
    }
  }

  stones
}

// All the stones of one shade are a single path, which keeps the drawing small.
view Stones(stones: [Stone], height: Int) {
  for shade in 0..3 {
    alike = stones.filter(stone => stone.shade == shade)
    <path class="stone shade-{shade}" d={alike.map(stone => block(stone, height)).join("")}/>
  }
}

fn block(stone: Stone, height: Int) -> Text {
  "M{stone.x} {stone.y}m.5 .5h{stone.width - 1}v{height - 1}h{1 - stone.width}z"
}

pub view Floor() {
  <g class="floor"><Stones stones={flagstones} height={13}/></g>
}

pub view Masonry(room: [Point]) {
  outside = "M-9-9H169V109H-9z M{svg.polygon(room)}z"

  <clipPath id="outside"><path d={outside} clip-rule="evenodd"/></clipPath>
  <polygon class="wall-shadow" points={svg.polygon(room)} stroke-width="7"/>
  <polygon class="wall-shadow" points={svg.polygon(room)} stroke-width="3.5"/>
  <g class="masonry" clip-path="url(#outside)">
    <path class="mortar" d={outside}/>
    <Stones stones={bricks} height={4}/>
  </g>
  <polygon class="wall-face" points={svg.polygon(room)}/>
}

// Speckles and damp patches, over everything that's drawn before it.
pub view Grime() {
  <filter id="grime" x="0" y="0" width="1" height="1">
    <feTurbulence type="fractalNoise" baseFrequency="0.09" numOctaves="6"/>
    <feColorMatrix values="0 0 0 0 0  0 0 0 0 0  0 0 0 0 0  1.1 0 0 0 -0.36"/>
  </filter>
  <rect x="-8" y="-8" width={svg.width} height={svg.height} filter="url(#grime)"/>
}

pub view Home(side: Side) {
  <g class="home" transform={svg.on_side(side)}>
    <radialGradient id="doorstep" gradientUnits="userSpaceOnUse" cx="0" cy="0" r="20">
      <stop offset="0" stop-color="#ffb45a" stop-opacity="0.34"/>
      <stop offset="1" stop-color="#ffb45a" stop-opacity="0"/>
    </radialGradient>
    <path d="M-20 0a20 20 0 0 1 40 0z" fill="url(#doorstep)"/>
    <path class="arch" d="M-4.6-.4V1.6a4.6 4.6 0 0 0 9.2 0V-.4"/>
    <path class="hearth" d="M-2.8-.4V1.4a2.8 2.8 0 0 0 5.6 0V-.4z"/>
  </g>
}
