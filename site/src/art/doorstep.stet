// The front door, and the view of it from the street as it opens.
import ../rules/bodies { Stance, body_height }
import ../rules/places { Side, place_width, row_height }
import ../rules/pyramid { Pyramid }
import ../rules/visitors { Visitor }
import ./troupe { Troupe }
import ./visitor_figure { VisitorFigure }

pub view FrontDoor() {
  for side in Side.all {
    <g transform="scale({-side.sign} 1) translate(-270 0)">
      <g class="leaf">
        <rect class="paint" y="-470" width="270" height="470"/>
        <path
          class="glass"
          d="M 45 -235 v -110 a 90 90 0 0 1 180 0 v 110 z M 135 -235 v -200 M 45 -335 h 180"
        />
        <path class="panel" d="M 45 -40 v -150 h 76 v 150 z M 149 -40 v -150 h 76 v 150 z"/>
        <circle class="brass" cx="248" cy="-120" r="11"/>
      </g>
    </g>
  }
}

// The stance that puts the whole shape in the middle of the doorway.
fn centered(pyramid: Pyramid) -> Stance {
  xs = pyramid.places.values().map(place => place.x())
  Stance { x: F64(pyramid.middle()) - F64((xs.min() else 0) + (xs.max() else 0)) / 2.0 }
}

// A shape that would look lost in the doorway steps up closer.
fn closeness(pyramid: Pyramid) -> F64 {
  xs = pyramid.places.values().map(place => place.x())
  width = F64((xs.max() else 0) - (xs.min() else 0) + place_width)
  height = F64((pyramid.height() - 1) * row_height) + body_height
  min(min(480.0 / width, 450.0 / height), 1.4)
}

pub view Doorstep(pyramid: Pyramid, visitor: Visitor, label: Str) {
  <svg class="scene doorstep" viewBox="-370 -580 740 740" role="img" aria-label={label}>
    <Street/>
    <rect class="hall" x="-270" y="-470" width="540" height="470"/>
    for angle in 0..180 by 30 {
      <path class="ray" d="M 0 0 L -600 0 V -160 Z" transform="rotate({angle + 7})"/>
    }
    <Facade/>
    <g transform="translate(0 -4) scale({closeness(pyramid).to_fixed(2)})">
      <Troupe pyramid={pyramid} stance={centered(pyramid)} moods={Map()}/>
    </g>
    <FrontDoor/>
    <g transform="translate(-285 135) scale(1.45)"><VisitorFigure visitor={visitor}/></g>
  </svg>
}

view Street() {
  <rect class="pavement" x="-2000" width="4000" height="1500"/>
  <path class="step" d="M -330 0 h 660 v 30 h -660 z M -360 30 h 720 v 32 h -720 z"/>
  <path class="spill" d="M -270 0 h 540 l 330 600 h -1200 z"/>
}

view Facade() {
  <pattern id="bricks" width="80" height="56" patternUnits="userSpaceOnUse">
    <rect class="brick" width="80" height="56"/>
    <path class="mortar" d="M 0 1 h 80 M 0 29 h 80 M 1 0 v 28 M 41 28 v 28"/>
  </pattern>
  <path fill="url(#bricks)" d="M -2000 0 V -2000 H 2000 V 0 H 270 V -470 H -270 V 0 Z"/>
  <path
    class="stone"
    d="M -304 0 V -500 H 304 V 0 H 270 V -470 H -270 V 0 Z M -324 -500 v -20 L 0 -572 L 324 -520 v 20 z"
  />
  <text class="number" y="-514">"10"</text>
  <circle class="brass" cx="-336" cy="-170" r="15"/>
  <circle class="stone" cx="-336" cy="-170" r="6"/>
  <path class="stone" d="M 295 50 l -7 -56 h 74 l -7 56 z"/>
  <path
    class="bush"
    d="M 322 -6 v -30 a 40 40 0 0 1 -14 -74 a 28 28 0 1 1 34 0 a 40 40 0 0 1 -14 74 v 30 z"
  />
}
