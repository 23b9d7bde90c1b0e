fn square(x: F64, y: F64) -> Area { Area { left: x, right: x + 10.0, bottom: y, top: y + 10.0 } }

test "a square is enclosed until its corner pokes through a slope" {
  gable = Outline.through([(0.0, 0.0), (50.0, 50.0), (100.0, 0.0)])
  expect gable.encloses(square(11.5, 1.0))
  expect not gable.encloses(square(10.5, 1.0)) and gable.overlaps(square(10.5, 1.0))
  expect not gable.encloses(square(0.0, 20.0)) and not gable.overlaps(square(0.0, 20.0))
}

test "a thin cord is in the way, though it misses every corner and the middle" {
  cord = Outline.around(Area { left: 2.0, right: 3.0, bottom: -50.0, top: 50.0 })
  expect cord.overlaps(square(0.0, 0.0)) and not cord.overlaps(square(3.5, 0.0))
}

test "an arch is highest in its middle" {
  arch = Outline.arch(-50.0, 50.0, 100.0, 150.0)
  expect arch.encloses(square(-5.0, 139.0)) and not arch.encloses(square(-5.0, 141.0))
  expect arch.encloses(square(39.0, 90.0)) and not arch.encloses(square(39.0, 115.0))
}

test "a moon gate is narrower at the floor than higher up" {
  gate = Outline.moon(Point { x: 0.0, y: 40.0 }, 50.0)
  expect gate.encloses(square(35.0, 35.0)) and not gate.encloses(square(35.0, 1.0))
  expect gate.encloses(square(19.0, 1.0))
}
