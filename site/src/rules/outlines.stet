// Flat shapes, as they're seen from the front. x is measured from the middle of the room, and y up
// from the floor.
import math { pi }

pub data Point { x: F64, y: F64 }
pub data Area { left: F64, right: F64, bottom: F64, top: F64 }

pub fn Area.middle(self) -> Point {
  Point { x: (@left + @right) / 2.0, y: (@bottom + @top) / 2.0 }
}

// A closed shape with straight edges.
pub data Outline { corners: List<Point> }

pub fn Outline.through(corners: [(F64, F64)]) -> Outline {
  Outline { corners: corners.map(((x, y)) => Point { x, y }) }
}

pub fn Outline.around(area: Area) -> Outline {
  Area { left, right, bottom, top } = area
  Outline.through([(left, bottom), (left, top), (right, top), (right, bottom)])
}

// Two posts, with half an ellipse on them that begins at the height of `spring`.
pub fn Outline.arch(left: F64, right: F64, spring: F64, top: F64) -> Outline {
  center = Point { x: (left + right) / 2.0, y: spring }
  curve = arc(center, (right - left) / 2.0, top - spring, 0.0)
  Outline { corners: [Point { x: left, y: 0.0 }] + curve + [Point { x: right, y: 0.0 }] }
}

// A circle that's sunk into the floor, so its center has to be lower than its radius.
pub fn Outline.moon(center: Point, radius: F64) -> Outline {
  Outline { corners: arc(center, radius, radius, (center.y / radius).asin()) }
}

// The top half of an ellipse from left to right, carried on by the angle `extra` at each end.
fn arc(center: Point, half_width: F64, rise: F64, extra: F64) -> List<Point> {
  pieces = 32
  List.filled_by(pieces + 1, i => {
    angle = (pi + 2.0 * extra) * F64(i) / F64(pieces) - extra
    Point { x: center.x - half_width * angle.cos(), y: center.y + rise * angle.sin() }
  })
}

pub fn Outline.encloses(self, area: Area) -> Bool {
  @contains(area.middle()) and not @has_edge_in(area)
}

pub fn Outline.overlaps(self, area: Area) -> Bool { @contains(area.middle()) or @has_edge_in(area) }

fn Outline.edges(self) -> List<(Point, Point)> {
  List.filled_by(@corners.size, i => (@corners[i], @corners[(i + 1) % @corners.size]))
}

// A point is inside if a line from it to the right crosses an odd number of edges.
fn Outline.contains(self, point: Point) -> Bool {
  crossings = @edges().count(((from, to)) => {
    (from.y > point.y) != (to.y > point.y)
      and point.x < from.x + (point.y - from.y) / (to.y - from.y) * (to.x - from.x)
  })

  crossings % 2 == 1
}

fn Outline.has_edge_in(self, area: Area) -> Bool {
  @edges().any(((from, to)) => crosses(from, to, area))
}

// An edge misses an area if it's wholly to one side, or has all four corners on one side of it.
fn crosses(from: Point, to: Point, area: Area) -> Bool {
  if max(from.x, to.x) <= area.left or min(from.x, to.x) >= area.right { return false }
  if max(from.y, to.y) <= area.bottom or min(from.y, to.y) >= area.top { return false }

  sides = Outline.around(area).corners
    .map(corner => (to.x - from.x) * (corner.y - from.y) - (to.y - from.y) * (corner.x - from.x))
  sides.any(side => side > 0.0) and sides.any(side => side < 0.0)
}
