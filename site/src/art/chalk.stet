// The marks that help the player: the doorway's outline brought up to the troupe, who wouldn't fit
// it, who is about to give way, and what the bottom row bears.
import ../rules/acrobats { Acrobat }
import ../rules/house { Doorway }
import ../rules/strain { endurance_ms }
import ../rules/walk { Walk }
import ./camera { path_of }

pub view Guide(doorway: Doorway, fits: Bool) {
  live outline = path_of(doorway.opening)
  live obstacles = doorway.obstacles.map(obstacle => path_of(obstacle.outline())).join("")

  <g class="guide" class.fits={fits}>
    <clipPath id="opening"><path d={@outline}/></clipPath>
    <path class="blocked" d={@obstacles} clip-path="url(#opening)"/>
    <path class="backing" d={@outline}/>
    <path class="chalk" d={@outline}/>
  </g>
}

// The transform that puts a mark this far above an acrobat's feet.
fn above_feet(walk: Walk, acrobat: Acrobat, height: F64) -> Text {
  feet = walk.gait.stance.feet(walk.pyramid, acrobat)
  "translate({feet.x.to_fixed(1)} {(-feet.y - height).to_fixed(1)})"
}

pub view Warnings(walk: Walk, misfits: [Acrobat]) {
  for acrobat in walk.pyramid.aboard() {
    if walk.strain.is_trembling(acrobat) {
      <g
        class="countdown"
        data-trembling={acrobat.name}
        transform={above_feet(walk, acrobat, 49.0)}
      >
        <circle class="dial" r="16"/>
        <circle
          class="time-left"
          r="12.5"
          pathLength={endurance_ms}
          stroke-dasharray="{max(endurance_ms - walk.strain.trembled_ms(acrobat), 0)} {endurance_ms}"
          transform="rotate(-90)"
        />
      </g>
    }
    if misfits.has(acrobat) {
      <g class="misfit" data-misfit={acrobat.name} transform={above_feet(walk, acrobat, 49.0)}>
        <circle r="11"/>
        <path d="M -4 -4 l 8 8 m 0 -8 l -8 8"/>
      </g>
    }
  }
}

pub view Scales(walk: Walk) {
  live bottom_row = walk.scales()

  for load in @bottom_row key load.acrobat {
    <g
      class="scale"
      class.overloaded={load.is_too_much()}
      transform={above_feet(walk, load.acrobat, -24.0)}
    >
      <rect x="-26" y="-12" width="52" height="24" rx="12"/>
      <text y="5">"{load.kilos}"<tspan>" kg"</tspan></text>
    </g>
  }
}
