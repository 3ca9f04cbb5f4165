import ./sketch { at, town_along }

test "a scene follows the ride along each road, and stands still at a stop" {
  morning = Morning(town_along(1, "e e nursery"))
  expect tiles_of(morning) == [at(3, 6), at(4, 6), at(5, 6)]

  scenes = [0.0, 84.0, 117.0, 132.0, 999.0].map(clock => Scene(morning, clock))
  expect scenes.map(scene => scene.distance) == [0.0, 1.5, 2.0, 2.0, 2.0]
  expect scenes.map(scene => scene.hop(:pip)) == [0.0, 0.0, 0.25, 1.0, 1.0]
  expect scenes.all(scene => scene.hop(:mama) == 0.0)
}
