// One acrobat, with their feet at the origin. In a picture, y goes down.
import ../rules/acrobats { Acrobat }
import ../rules/places { Side }

pub type Mood = proud | worried | straining | dazed
pub type Arm = on_hip | holding | raised
pub type Leg = planted | bent | kicked | splayed

pub data Limbs { arm: Arm, leg: Leg }
pub data Posture { left: Limbs, right: Limbs, mood: Mood }

// These are drawn for the right-hand side, and mirrored for the left.
table arm_path(arm: Arm) -> Str {
  :on_hip  => "M 11 -62 L 25 -49 L 14 -38"
  :holding => "M 11 -62 L 26 -61 L 21 -77"
  :raised  => "M 11 -62 L 22 -73 L 26 -90"
}

table leg_path(leg: Leg) -> (Str, Str) {
  :planted => ("M 6 -33 L 9 -18 L 10 -5", "translate(11 -3)")
  :bent    => ("M 6 -33 L 21 -21 L 13 -5", "translate(15 -3)")
  :kicked  => ("M 6 -33 L 22 -31 L 13 -18", "translate(11 -15) rotate(-55)")
  :splayed => ("M 6 -33 L 33 -28", "translate(36 -32) rotate(-70)")
}

table hair_path(acrobat: Acrobat) -> Str {
  :bruno => "M 0 2 q -5 -3 -8 1 q -3 2 -4 -2 q -1 8 6 6 l 6 -2 l 6 2 q 7 2 6 -6 q -1 4 -4 2 q -3 -4 -8 -1"
  :olga  => "M -13 -1 a 13 13 0 0 1 26 0 q -9 -2 -13 -8 q -4 6 -13 8 m -2 0 a 4 4 0 1 1 3 -7 m 24 0 a 4 4 0 1 1 3 7"
  :tiny  => "M -13 0 q 1 7 5 7 q 8 6 16 0 q 4 0 5 -7 q 1 17 -13 17 q -14 0 -13 -17"
  :magda => "M -13 5 q -4 -20 13 -19 q 17 -1 13 19 q -2 -8 -4 -11 h -18 q -2 3 -4 11"
  :kofi  => "M -13 -2 q -2 -14 13 -14 q 15 0 13 14 l -3 -5 h -20 z"
  :sven  => "M -13 -1 q -1 -12 8 -13 q 8 -5 18 -1 q -3 3 0 12 q -3 -4 -4 -6 q -12 4 -19 1 z"
  :yuki  => "M -13 1 a 13 14 0 0 1 26 0 q -3 -7 -7 -8 q -10 5 -19 8 m 8 -14 a 5 4 0 0 1 10 0"
  :lola  => "M -12 6 q -7 -3 -3 -9 q -2 -8 6 -9 q 4 -6 9 -2 q 5 -4 9 2 q 8 1 6 9 q 4 6 -3 9 q 1 -11 -6 -13 q -6 3 -12 0 q -7 2 -6 13"
  :remy  => "M -13 -3 q -4 -11 12 -11 q 20 -1 16 7 q -14 -2 -28 4 m 13 -10 v -4 h 2 v 4"
  :pip   => "M -12 -4 q 1 -7 5 -8 l -1 -5 l 5 3 l 3 -5 l 3 5 l 5 -3 l -1 5 q 4 1 5 8 q -12 -7 -24 0"
}

// `stride` is how far the right foot is lifted, or the left if it's negative.
pub view Figure(acrobat: Acrobat, posture: Posture, stride: F64 = 0.0) {
  <g class="figure costume-{acrobat.name} {posture.mood.name}">
    <Half side={:left} limbs={posture.left} lift={max(-stride, 0.0)}/>
    <Half side={:right} limbs={posture.right} lift={max(stride, 0.0)}/>
    <g transform="scale({0.62 + F64(acrobat.kilos) / 170.0} 1)">
      <path
        class="leotard"
        d="M -14 -63 q 0 -6 6 -7 h 16 q 6 1 6 7 l -1 27 q -2 9 -13 10 q -11 -1 -13 -10 z"
      />
      <path class="stripes" d="M -13.8 -58 h 27.6 M -13.5 -50 h 27"/>
      <path class="belt" d="M -13.2 -39 h 26.4"/>
    </g>
    <Head acrobat={acrobat} mood={posture.mood}/>
  </g>
}

view Half(side: Side, limbs: Limbs, lift: F64) {
  (leg, slipper) = leg_path(limbs.leg)

  <g transform="scale({side.sign} 1)">
    <g transform="translate(0 {(-lift).to_fixed(1)})">
      <path class="leg-edge" d={leg}/>
      <path class="leg" d={leg}/>
      <ellipse class="slipper" rx="7" ry="3.6" transform={slipper}/>
    </g>
    <path class="arm-edge" d={arm_path(limbs.arm)}/>
    <path class="arm" d={arm_path(limbs.arm)}/>
  </g>
}

pub view Head(acrobat: Acrobat, mood: Mood) {
  <g transform="translate(0 -81)">
    <circle class="head" r="13"/>
    <path class="cheeks" d="M -8 4 h 0.1 M 8 4 h 0.1"/>
    match mood {
      :proud => {
        <path class="eyes" d="M -4.5 -2 v 1 M 4.5 -2 v 1"/>
        <path class="line" d="M -4 6 q 4 4 8 0"/>
      }
      :worried => {
        <path class="whites" d="M -5 -2 h 0.1 M 5 -2 h 0.1"/>
        <path class="eyes" d="M -5 -2 h 0.1 M 5 -2 h 0.1"/>
        <ellipse class="mouth" cy="7.5" rx="2.4" ry="3"/>
      }
      :straining => {
        <path class="line" d="M -8 -4 l 5 2 l -5 2 M 8 -4 l -5 2 l 5 2"/>
        <rect class="teeth" x="-5.5" y="5" width="11" height="4.5" rx="2"/>
        <path class="sweat" d="M 17 -14 q 5 7 0 8 q -5 -1 0 -8 M -18 -10 q 5 7 0 8 q -5 -1 0 -8"/>
      }
      :dazed => <path
        class="line"
        d="M -7 -4 l 4 4 m 0 -4 l -4 4 M 3 -4 l 4 4 m 0 -4 l -4 4 M -4 8 q 2 -3 4 0 t 4 0"
      />
    }
    <path class="hair" d={hair_path(acrobat)}/>
  </g>
}
