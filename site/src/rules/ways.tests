// How any seven or more get through each room, and into each pose.
import ./caller { Pose }
import ./house { Room }
import ./places { Side }

// The tidy rows to make, the beats to lean from there, and where to stand. For all ten, that's
// what the room's hint says.
pub table way_through(room: Room, aboard: Int) -> (Int, List<Side>, F64) {
  :studio       | _     => (4, [], 80.0)
  :attic        | _     => (3, [], -15.0)
  :linen_room   | _     => (5, [], -70.0)
  :landing      | 7     => (4, [], 75.0)
  :landing      | 8     => (4, [:right, :right], 45.0)
  :landing      | 9     => (3, [:right, :right], 0.0)
  :landing      | _     => (4, [:right, :right], 26.0)
  :stairs       | 7..=8 => (3, [], -5.0)
  :stairs       | 9     => (4, [:left, :left], 0.0)
  :stairs       | _     => (4, [:left, :left, :left], 0.0)
  :library      | _     => (2, [], 0.0)
  :conservatory | _     => (4, [], -50.0)
  :dining_room  | 10    => (3, [:right, :right, :right], 53.0)
  :dining_room  | _     => (3, [:right, :right, :right], 23.0)
  :gallery      | 10    => (6, [], 0.0)
  :gallery      | _     => (5, [], 0.0)
  :music_room   | 7..=8 => (4, [], -62.0)
  :music_room   | 9     => (5, [:left, :right, :right, :right, :right], -62.0)
  :music_room   | _     => (5, [:right, :right, :right, :right], -62.0)
  :hall         | _     => (4, [], 0.0)
}

pub table way_to_pose(pose: Pose) -> (Int, List<Side>) {
  :great_pyramid => (4, [])
  :haystack      => (3, [])
  :hedge         => (2, [])
  :chimney       => (5, [])
  :landslide     => (2, [:left, :left])
  :leaning_tower => (4, [:left, :left])
}
