// The picture of the walk, as the camera that follows the troupe sees it.
import ./art/camera { Camera, bay_length, bays, floor_level }
import ./art/chalk { Guide, Scales, Warnings }
import ./art/fallen { Tumble, distance_of }
import ./art/figure { Mood }
import ./art/rooms { Bay, EndWall }
import ./art/troupe { Troupe }
import ./rules/acrobats { Acrobat }
import ./rules/house { Room, room_length }
import ./rules/walk { Walk }

const rooms_in_sight = 3

fn mood(walk: Walk, misfits: [Acrobat], acrobat: Acrobat) -> Mood {
  if walk.strain.is_trembling(acrobat) { return :straining }
  if misfits.has(acrobat) { :worried } else { :proud }
}

// The children are drawn where the troupe stands.
pub view Stage(walk: Walk, children: view(), has_scales: Bool = false) {
  live route = walk.route()
  live camera = Camera.following(@route, walk.gait.distance)
  live falls = walk.falls.sorted_by(fall => -distance_of(fall, walk.elapsed_ms))
  live ahead = @falls.count(fall => distance_of(fall, walk.elapsed_ms) > walk.gait.distance)
  here = walk.rooms_passed

  // Things are painted from the furthest to the nearest.
  <svg class="scene" viewBox="-330 -540 660 660" role="img" aria-label={walk.room().title}>
    for index in reverse here..min(here + rooms_in_sight, @route.size) {
      <g class="room-{@route[index].name}">
        <FarWall camera={@camera} route={@route} index={index}/>
        <Interior camera={@camera} route={@route} room={@route[index]} index={index}/>
      </g>
    }
    // The first room carries on behind the camera.
    behind = @route[max(here - 1, 0)]
    <g class="room-{behind.name}">
      <Interior camera={@camera} route={@route} room={behind} index={here - 1}/>
    </g>
    for fall in @falls[..@ahead] key fall.acrobat {
      <Tumble fall={fall} now_ms={walk.elapsed_ms} camera={@camera} route={@route}/>
    }
    <g transform="translate(0 {@camera.jolt.to_fixed(1)})">children()</g>
    // This fades from when it's first drawn, so it stays even once it's behind the camera.
    if here > 0 {
      <g key={here} class="passed room-{behind.name}">
        <FarWall camera={@camera} route={@route} index={here - 1}/>
      </g>
    }
    for fall in @falls[@ahead..] key fall.acrobat {
      <Tumble fall={fall} now_ms={walk.elapsed_ms} camera={@camera} route={@route}/>
    }
    // The troupe can be steered behind anyone who has fallen, so the scales come last of all.
    // They don't take the stairs' jolt, which would carry them under the commentary.
    if has_scales { <g><Scales walk={walk}/></g> }
  </svg>
}

pub view Performers(walk: Walk) {
  live room = walk.room()
  live doorway = @room.doorway_to_fit()
  live misfits = walk.misfits()
  live moods = Map.of(Acrobat.all, one => (one, mood(walk, @misfits, one)))
  stride = (F64(walk.elapsed_ms) / 70.0).sin() * min(walk.gait.pace() * 12.0, 7.0)

  if @doorway is some(doorway) {
    <Guide key={@room} doorway={doorway} fits={@misfits.is_empty()}/>
  }
  <Troupe pyramid={walk.pyramid} stance={walk.gait.stance} moods={@moods} stride={stride}/>
  <Warnings walk={walk} misfits={@misfits}/>
}

view FarWall(camera: Camera, route: [Room], index: Int) {
  distance = F64(index + 1) * room_length

  // The furthest doorway in sight is quite dark, so a room never pops into view behind it.
  depth = (distance - camera.distance) / (F64(rooms_in_sight - 1) * room_length)

  <g transform={camera.placing(floor_level(route, (index + 1) * bays), distance)}>
    <EndWall room={route[index]} gloom={depth.clamp(0.0, 1.0)}/>
  </g>
}

view Interior(camera: Camera, route: [Room], room: Room, index: Int) {
  for bay in reverse index * bays..(index + 1) * bays {
    if camera.sees(F64(bay + 1) * bay_length) {
      <Bay camera={camera} route={route} room={room} bay={bay}/>
    }
  }
}
