// The inside of the house: each room's floor and side walls, and the wall with its doorway.
import ../rules/house { Room, ceiling, half_width }
import ./camera { Camera, Span, bay_length, bays, floor_level, path_of, stairs_height }
import ./decor { Decor }
import ./doorstep { FrontDoor }
import ./furniture { Furniture }

const panel_height = 105.0
const tile_width = half_width / 3.0

fn both_walls(camera: Camera, span: Span, bottom: F64, top: F64) -> Text {
  camera.upright(span, -half_width, bottom, top) + camera.upright(span, half_width, bottom, top)
}

fn dark_tiles(camera: Camera, span: Span, level: F64, bay: Int) -> Text {
  List
    .filled_by(3, i => {
      left = F64(2 * i + bay.floor_mod(2)) * tile_width - half_width
      camera.flat(span, level, left, left + tile_width)
    })
    .join("")
}

// One slice of a room. Bays are counted from the start of the route.
pub view Bay(camera: Camera, route: [Room], room: Room, bay: Int) {
  span = Span { near: F64(bay) * bay_length - 1.0, far: F64(bay + 1) * bay_length }
  level = floor_level(route, bay)
  top = ceiling + floor_level(route, bay - bay.floor_mod(bays))

  <path
    class="side-wall"
    class.striped={bay.floor_mod(2) == 0}
    d={both_walls(camera, span, level, top)}
  />
  <path class="ceiling" d={camera.flat(span, top, -half_width, half_width)}/>
  <path class="side-panel" d={both_walls(camera, span, level, level + panel_height)}/>
  <path class="inlay" d={both_walls(camera, span.inset(14.0), level + 24.0, level + 82.0)}/>
  <g stroke-width={(8.0 * camera.scale(span.far)).to_fixed(1)}>
    if bay.floor_mod(4) == 1 {
      <SashWindow camera={camera} span={span.inset(6.0)} sill={level + 170.0}/>
    }
    if bay.floor_mod(4) == 2 {
      <Painting camera={camera} span={span.inset(6.0)} bottom={level + 220.0}/>
    }
  </g>
  <path class="floor" d={camera.flat(span, level, -half_width, half_width)}/>
  if room == :stairs {
    <path class="runner" d={camera.flat(span, level, -190.0, 190.0)}/>
    <path
      class="nosing"
      d={camera.flat(Span { near: span.far - 14.0, far: span.far }, level, -half_width, half_width)}
    />
  } else {
    <path class="tiles" d={dark_tiles(camera, span, level, bay)}/>
  }
}

view SashWindow(camera: Camera, span: Span, sill: F64) {
  <path class="window" d={camera.upright(span, -half_width, sill, sill + 120.0)}/>
  <path class="window" d={camera.upright(span, -half_width, sill + 120.0, sill + 240.0)}/>
}

view Painting(camera: Camera, span: Span, bottom: F64) {
  <path class="painted-sky" d={camera.upright(span, half_width, bottom, bottom + 130.0)}/>
  <path
    class="painted-sun"
    d={camera.upright(span.inset(28.0), half_width, bottom + 70.0, bottom + 100.0)}
  />
  <path class="painted-sea" d={camera.upright(span, half_width, bottom, bottom + 50.0)}/>
  <path class="gilt" d={camera.upright(span, half_width, bottom, bottom + 130.0)}/>
}

// The far wall of a room, with the middle of its floor at the origin. `gloom` dims what's beyond
// it.
pub view EndWall(room: Room, gloom: F64) {
  live doorway = room.doorway()
  live opening = path_of(@doorway.opening)
  live height = if room == :stairs { ceiling + stairs_height } else { ceiling }

  <path class="gloom" d={@opening} opacity={gloom.to_fixed(2)}/>
  <clipPath id="wall-{Int(room)}">
    <path clip-rule="evenodd" d="M{-half_width} 0V{-@height}H{half_width}V0Z{@opening}"/>
  </clipPath>
  <g clip-path="url(#wall-{Int(room)})">
    <rect class="wall" x={-half_width} y={-@height} width={2.0 * half_width} height={@height}/>
    <path
      class="wallpaper"
      d="M{-half_width} {-@height / 2.0}H{half_width}"
      stroke-width={@height}
    />
    <rect
      class="panel"
      x={-half_width}
      y={-panel_height}
      width={2.0 * half_width}
      height={panel_height}
    />
    <path
      class="rail"
      d="M{-half_width} {-panel_height}H{half_width}M{-half_width} {4.0 - @height}H{half_width}"
    />
    <Decor room={room}/>
    <path class="frame-edge" d={@opening}/>
    <path class="frame" d={@opening}/>
    <path class="jamb" d={@opening}/>
  </g>
  if room == :hall { <FrontDoor/> }
  for i, obstacle in @doorway.obstacles key i { <Furniture obstacle={obstacle}/> }
}
