import ./changes { after }
import ./house { Obstacle, Room }
import ./outlines { Area, Outline }
import ./places { Place }
import ./pyramid { standing_in }

fn gap(left: F64, right: F64) -> Doorway {
  Doorway { opening: Outline.around(Area { left, right, bottom: 0.0, top: 400.0 }) }
}

fn alone() -> Pyramid { Pyramid.stacked([:pip], 1) }

test "with a gap on each side of an urn, the nearer wins, and the left wins a tie" {
  urn = Obstacle { kind: :urn, area: Area { left: -48.0, right: 50.0, bottom: 0.0, top: 64.0 } }
  leeway = Leeway(alone(), Doorway { ..gap(-200.0, 200.0), obstacles: [urn] })
  for (x, side) in [
    (-250.0, Side.right),
    (-1.0, :left),
    (1.0, :left),
    (1.2, :right),
    (250.0, :left),
  ] {
    expect leeway.advice(Stance { x }) == :steer(side)
  }
}

test "a stretch of a tenth of a place is found wherever it lies, and a single point isn't" {
  for quarters in 0..24 {
    left = 100.0 + F64(quarters) / 4.0
    expect Leeway(alone(), gap(left, left + 46.0)).advice(Stance {}) == :steer(:right)
    expect Leeway(alone(), gap(left, left + 40.0)).advice(Stance {}) == :reshape
  }
}

test "the sign steers toward a gap only if steering can reach it" {
  expect Leeway(alone(), gap(254.0, 320.0)).advice(Stance {}) == :steer(:right)
  expect Leeway(alone(), gap(261.0, 320.0)).advice(Stance {}) == :reshape
  expect Leeway(alone(), gap(-320.0, -254.0)).advice(Stance {}) == :steer(:left)
  expect Leeway(alone(), gap(-320.0, -261.0)).advice(Stance {}) == :reshape
}

test "after a fall, the point that's steered may have to go beyond the wall" {
  var pyramid = standing_in([Place { row: 0, slot: 0 }, Place { row: 0, slot: 9 }])
  pyramid.lose([pyramid.aboard()[1]])
  expect Leeway(pyramid, gap(150.0, 250.0)).advice(Stance { x: 320.0 }) == :steer(:right)
}

test "if only the sway marks someone, they should hold steady" {
  leeway = Leeway(after([:stack_higher]), Room.linen_room.doorway())
  expect leeway.advice(Stance { x: -95.0 }) == :walk_on
  expect leeway.advice(Stance { x: -95.0, sway: -1.0 }) == :hold_steady
}
