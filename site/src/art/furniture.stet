// The things that get in the way of a doorway. Each is drawn to fill the area that it blocks.
import ../rules/house { Obstacle, ceiling }

pub view Furniture(obstacle: Obstacle) {
  area = obstacle.area
  (width, height) = (area.right - area.left, area.top - area.bottom)

  if obstacle.kind is :lamp | :chandelier {
    <path class="cord" d="M{area.middle().x} {-ceiling}V{-area.top}"/>
  }

  // Each drawing is 100 units square, and is stretched to fit.
  <g transform="translate({area.left} {-area.top}) scale({width / 100.0} {height / 100.0})">
    match obstacle.kind {
      :lamp => <Lamp/>
      :chandelier => <Chandelier/>
      :banister => <Banister/>
      :piano => <Piano/>
      :urn => <Urn/>
    }
  </g>
}

view Lamp() {
  <path class="glow" d="M 4 84 L -40 260 H 140 L 96 84 Z"/>
  <path class="fringe" d="M 1 91 H 99"/>
  <path class="shade" d="M 25 0 H 75 Q 82 50 100 84 H 0 Q 18 50 25 0 Z"/>
  <path class="pleats" d="M 38 0 Q 35 50 25 84 M 50 0 V 84 M 62 0 Q 65 50 75 84"/>
}

view Chandelier() {
  <ellipse class="glow" cx="50" cy="45" rx="62" ry="75"/>
  <path
    class="brass-arms"
    d="M 50 0 V 80 M 8 62 Q 22 100 50 68 Q 78 100 92 62 M 29 42 Q 34 76 50 55 Q 66 76 71 42"
  />
  for i, spot in [(8, 62), (29, 42), (71, 42), (92, 62)] key i {
    <g transform="translate({spot.0} {spot.1})">
      <path class="ivory" d="M -2 0 v -20 h 4 v 20 z"/>
      <path class="brass" d="M -6 0 h 12 l -3 7 h -6 z M 0 -36 q 5 12 0 14 q -5 -2 0 -14"/>
    </g>
  }
  for x in [3, 18, 34, 50, 66, 82, 97] {
    <path class="crystal" d="M {x} 78 l 3 12 l -3 10 l -3 -10 z"/>
  }
}

view Banister() {
  <path class="ivory" d="M 8 24 h 11 v 76 h -11 z M 36 24 h 11 v 76 h -11 z"/>
  <path class="wood" d="M 0 18 h 70 v 11 h -70 z M 66 16 h 34 v 84 h -34 z"/>
  <ellipse class="brass" cx="83" cy="9" rx="14" ry="9"/>
}

view Piano() {
  <path
    class="lacquer"
    d="M 0 0 H 100 V 56 H 96 L 94 100 H 89 L 87 56 H 13 L 11 100 H 6 L 4 56 H 0 Z"
  />
  <path class="ivory" d="M 4 22 H 96 V 46 H 4 Z"/>
  <path class="sharps" d="M 8 29 H 94"/>
  <path class="brass" d="M 44 56 h 12 v 30 h 4 v 7 h -20 v -7 h 4 z"/>
}

view Urn() {
  <path class="china" d="M 8 0 H 92 L 78 18 Q 116 48 70 84 L 90 100 H 10 L 30 84 Q -16 48 22 18 Z"/>
  <path class="glaze" d="M 16 48 q 8 -12 17 0 t 17 0 t 17 0 t 17 0"/>
}
