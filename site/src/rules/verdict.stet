// What the visitor makes of those who answer the door.
import json { Json }
import ./places { place_width }
import ./pyramid { Pyramid }
import ./visitors { Visitor }

pub table Shape | title: Str {
  soloist       | "The Soloist"
  queue         | "The Bus Queue"
  landslide     | "The Landslide"
  leaning_tower | "The Leaning Tower"
  great_pyramid | "The Great Pyramid"
  small_pyramid | "The Lesser Pyramid"
  hedge         | "The Garden Hedge"
  chimney       | "The Chimney"
  haystack      | "The Haystack"
}

pub fn shape_of(pyramid: Pyramid) -> Shape {
  (count, height) = (pyramid.places.size, pyramid.height())
  if height <= 1 {
    return if count == 1 { :soloist } else { :queue }
  }

  if is_lopsided(pyramid) {
    return if height >= 4 { :leaning_tower } else { :landslide }
  }

  if is_triangle(pyramid) {
    return if count == 10 { :great_pyramid } else { :small_pyramid }
  }

  if height == 2 { :hedge } else if height >= 5 { :chimney } else { :haystack }
}

// Whether those off the floor are, on average, over half a place to one side of the bottom row.
fn is_lopsided(pyramid: Pyramid) -> Bool {
  lower = pyramid.places.values().filter(place => place.row == 0).map(place => place.x())
  upper = pyramid.places.values().filter(place => place.row > 0).map(place => place.x())
  offset = F64(upper.sum()) / F64(upper.size) - F64(lower.sum()) / F64(lower.size)
  offset.abs() > F64(place_width / 2)
}

// Whether it rises to a single peak, with everyone on two shoulders and nobody left over.
fn is_triangle(pyramid: Pyramid) -> Bool {
  (places, height) = (pyramid.places.values(), pyramid.height())
  places.size == height * (height + 1) / 2
    and places.all(upper => upper.row == 0 or places.count(lower => upper.rests_on(lower)) == 2)
}

pub data Score { aboard: Int, ms: Int } where 0 <= aboard <= 10 and ms >= 0
Score is Json

// The clock shows whole seconds, and a time that it shows as the limit is in time.
pub fn Score.is_within(self, seconds: Int) -> Bool { @ms / 1000 <= seconds }

// What someone at the door may ask of the troupe. A visitor gives a star for each of theirs that's
// met, and a busy day's caller is pleased only if all of theirs are.
pub type Demand = crowd | everyone | punctual(seconds: Int) | pose(Shape)

pub fn Demand.is_met_by(self, score: Score, shape: Shape?) -> Bool {
  match self {
    :crowd => score.aboard >= 7
    :everyone => score.aboard == 10
    :punctual(seconds) => score.is_within(seconds)
    :pose(asked) => shape == asked
  }
}

// A record keeps no shape, since no star is given for one.
pub fn Score.stars(self, visitor: Visitor) -> Int {
  visitor.demands().count(demand => demand.is_met_by(self, none))
}
