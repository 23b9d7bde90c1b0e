// The rooms of the house, and the doorway at the far end of each.
import ./outlines { Area, Outline, Point }

// Every room is this size.
pub const half_width = 320.0
pub const ceiling = 500.0
pub const room_length = 760.0

pub table Room | title: Str {
  studio       | "The rehearsal room"
  attic        | "The attic"
  linen_room   | "The linen room"
  landing      | "The landing"
  stairs       | "The stairs"
  library      | "The library"
  conservatory | "The conservatory"
  dining_room  | "The dining room"
  gallery      | "The gallery"
  music_room   | "The music room"
  hall         | "The front hall"
}

// The doorways to fit on a route, which leaves out the front door at its end.
pub fn doorway_count(route: [Room]) -> Int { route.size - 1 }

pub type Furniture = lamp | chandelier | banister | piano | urn

// Something that stands or hangs in a doorway.
pub data Obstacle { kind: Furniture, area: Area }

pub fn Obstacle.outline(self) -> Outline {
  if @kind is not (:lamp | :chandelier) { return Outline.around(@area) }

  // What hangs is widest at the bottom, and its cord is in the way too.
  Area { left, right, bottom, top } = @area
  (cord, taper) = (@area.middle().x, (right - left) / 4.0)
  Outline.through([
    (left, bottom), (left + taper, top), (cord - 2.0, top), (cord - 2.0, ceiling),
    (cord + 2.0, ceiling), (cord + 2.0, top), (right - taper, top), (right, bottom),
  ])
}

pub data Doorway { opening: Outline, obstacles: List<Obstacle> = [] }

pub fn Doorway.lets_through(self, body: Area) -> Bool {
  @opening.encloses(body) and not @obstacles.any(obstacle => obstacle.outline().overlaps(body))
}

fn plain(left: F64, right: F64, top: F64) -> Outline {
  Outline.around(Area { left, right, bottom: 0.0, top })
}

fn placed(kind: Furniture, left: F64, right: F64, bottom: F64, top: F64) -> Obstacle {
  Obstacle { kind, area: Area { left, right, bottom, top } }
}

// The opening in this room's far wall, and what stands in it.
pub fn Room.doorway(self) -> Doorway {
  match self {
    :studio => Doorway { opening: Outline.arch(-85.0, 245.0, 210.0, 375.0) }
    :attic => Doorway { opening: plain(-215.0, 185.0, 256.0) }
    :linen_room => Doorway { opening: plain(-178.0, 38.0, 402.0) }
    :landing => Doorway {
      opening: plain(-135.0, 155.0, 345.0),
      obstacles: [placed(:lamp, -121.0, -5.0, 190.0, 262.0)],
    }
    :stairs => Doorway {
      opening: Outline.through([
        (-215.0, 0.0), (-215.0, 440.0), (-120.0, 440.0), (138.0, 118.0), (138.0, 0.0),
      ]),
      obstacles: [placed(:banister, -215.0, -138.0, 0.0, 120.0)],
    }
    :library => Doorway { opening: Outline.arch(-240.0, 240.0, 110.0, 212.0) }
    :conservatory => Doorway { opening: Outline.moon(Point { x: -50.0, y: 135.0 }, 198.0) }
    :dining_room => Doorway {
      opening: plain(-200.0, 215.0, 275.0),
      obstacles: [placed(:chandelier, -165.0, 25.0, 118.0, 200.0)],
    }
    :gallery => Doorway {
      opening: Outline.arch(-135.0, 135.0, 350.0, 482.0),
      obstacles: [placed(:urn, -135.0, -77.0, 0.0, 64.0), placed(:urn, 77.0, 135.0, 0.0, 64.0)],
    }
    :music_room => Doorway {
      opening: plain(-170.0, 200.0, 335.0),
      obstacles: [placed(:piano, 46.0, 200.0, 0.0, 66.0)],
    }
    :hall => Doorway { opening: plain(-270.0, 270.0, 470.0) }
  }
}

// The hall has none, since the troupe stops short of the front door, and nobody has to fit it.
pub fn Room.doorway_to_fit(self) -> Doorway? {
  if self == :hall { none } else { @doorway() }
}
