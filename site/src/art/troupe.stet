// The pyramid, standing on a floor at y = 0.
import ../rules/acrobats { Acrobat }
import ../rules/bodies { Stance }
import ../rules/places { Place, Side }
import ../rules/pyramid { Pyramid }
import ./figure { Figure, Limbs, Mood, Posture }

fn limbs(pyramid: Pyramid, here: Place, side: Side) -> Limbs {
  beside = pyramid.places.values().filter(place => place.is_toward(side, here))
  is_carrying = beside.any(place => place.rests_on(here))
  has_foothold = here.row == 0 or beside.any(place => here.rests_on(place))
  is_crouching = here.row == 0 and pyramid.height() <= 3
  Limbs {
    arm: if is_carrying {
      :holding
    } else if beside.any(place => place.row == here.row) {
      :on_hip
    } else {
      :raised
    },
    leg: if not has_foothold { :kicked } else if is_crouching { :bent } else { :planted },
  }
}

fn posture(pyramid: Pyramid, here: Place, mood: Mood) -> Posture {
  Posture { left: limbs(pyramid, here, :left), right: limbs(pyramid, here, :right), mood }
}

// Anyone who isn't in `moods` looks proud. `stride` moves the bottom row's feet.
pub view Troupe(pyramid: Pyramid, stance: Stance, moods: Map<Acrobat, Mood>, stride: F64 = 0.0) {
  for acrobat in pyramid.aboard() {
    place = pyramid.places.get(acrobat) else continue

    // The sway changes with every frame. The place is kept apart from it, so that the style sheet
    // can turn a change of place into a hop.
    <g transform="translate({stance.shift(place.row).to_fixed(1)} 0)">
      <g
        class="rider"
        data-acrobat={acrobat.name}
        style.transform="translate({place.x() - pyramid.middle()}px, {-place.y()}px)"
      >
        if place.row == 0 { <ellipse class="shadow" rx="30" ry="8"/> }
        <Figure
          acrobat={acrobat}
          posture={posture(pyramid, place, moods.get(acrobat) else :proud)}
          stride={if place.row == 0 { stride } else { 0.0 }}
        />
      </g>
    </g>
  }
}
