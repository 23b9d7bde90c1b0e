// The visitors, gazing up and to the right, with their feet at the origin.
import ../rules/visitors { Visitor }

pub view VisitorFigure(visitor: Visitor) {
  <g class={visitor.name}>
    <path class="trousers" d="M -15 -46 h 30 l -1 42 h -11 l -3 -26 l -3 26 h -11 z"/>
    <path class="black" d="M -16 0 v -7 h 11 q 6 1 6 7 z M 3 0 v -7 h 12 q 9 1 9 7 z"/>
    <path class="coat" d="M -17 -100 q 17 -10 34 0 q 9 26 8 62 q -25 8 -50 0 q -1 -36 8 -62 z"/>
    <path class="buttons" d="M 6 -88 h 0.1 M 7 -74 h 0.1 M 8 -60 h 0.1"/>
    <Belongings visitor={visitor}/>
    <path
      class="coat"
      d="M -14 -97 q -12 6 -8 26 q 8 12 34 7 l -1 -11 q -16 2 -19 -3 q 2 -14 -6 -19 z"
    />
    <circle class="skin" cx="16" cy="-70" r="6"/>
    <g transform="translate(0 -120) rotate(-16)">
      <circle class="skin" r="19"/>
      <path class="white" d="M -4 -4 a 5 6 0 1 0 0 -0.1 M 7 -4 a 4.5 6 0 1 0 0 -0.1"/>
      <path class="pupils" d="M 3 -6 h 0.1 M 13.5 -6 h 0.1"/>
      <path class="skin" d="M 11 1 q 13 -2 11 4 q -3 3 -10 2"/>
      <ellipse class="black" cx="7" cy="12" rx="3.2" ry="4"/>
      <Headwear visitor={visitor}/>
    </g>
  </g>
}

view Belongings(visitor: Visitor) {
  match visitor {
    :postie => {
      <path class="parcel" d="M 12 -96 h 40 v 34 h -40 z"/>
      <path
        class="string"
        d="M 32 -96 v 34 M 12 -80 h 40 M 32 -96 q -12 -12 -9 0 M 32 -96 q 12 -12 9 0"
      />
    }
    :neighbor => {
      <path class="string" d="M 10 -52 q 7 -32 18 0"/>
      <path class="red" d="M 6 -54 h 26 l 4 24 h -34 z"/>
    }
    :impresario => {
      <path class="black" d="M 18 -76 h 4 l 14 76 h -4 z"/>
      <circle class="gold" cx="19" cy="-80" r="5"/>
    }
  }
}

view Headwear(visitor: Visitor) {
  match visitor {
    :postie => {
      <path class="coat" d="M -19 -7 l -3 -16 q 20 -10 40 -1 l -1 11 z"/>
      <path class="black" d="M -2 -11 l 19 -4 l 13 3 q -14 4 -32 1 z"/>
      <circle class="gold" cx="7" cy="-20" r="3"/>
    }
    :neighbor => {
      <path
        class="silver"
        d="M -14 10 q -12 -2 -8 -12 q -6 -10 4 -14 q 14 -12 32 0 q -12 6 -22 6 q 2 12 -6 20 z"
      />
      <path class="coat" d="M -24 -12 l 7 -4 q 0 -18 15 -18 q 15 -1 16 14 l 9 3 z"/>
      <circle class="gold" cx="-8" cy="-23" r="5"/>
    }
    :impresario => {
      <path class="black" d="M -25 -10 l 9 -5 l -3 -32 h 33 l -2 30 l 11 1 v 4 z"/>
      <path class="red" d="M -16 -15 l -1 -8 h 30 l -1 6 z"/>
      <path
        class="silver"
        d="M 12 6 q -10 -2 -14 3 q -5 1 -5 -4 q -2 9 7 8 l 12 -4 l 8 3 q 8 0 6 -7 q -2 5 -14 1 z"
      />
    }
  }
}
