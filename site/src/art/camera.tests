test "the troupe's own plane is drawn at its true size, and one twice as far off at half" {
  camera = Camera.following([:studio, :hall], 100.0)
  expect camera.placing(0.0, 100.0) == "translate(0 0.00) scale(1.0000)"
  expect camera.placing(0.0, 740.0) == "translate(0 -165.00) scale(0.5000)"
}

test "the floor drops by six steps on the stairs, and stays down" {
  route = [Room.studio, :stairs, :hall]
  levels = [8, 9, 10, 14, 15, 23].map(bay => floor_level(route, bay))
  expect levels == [0.0, -34.0, -68.0, -204.0, -204.0, -204.0]
}
