import ./sketch { at, town_along }

const over_the_knoll = [at(2, 5), at(3, 5), at(4, 5)]
const over_the_river = [at(5, 6), at(6, 6), at(7, 6), at(8, 6), at(9, 6)]

test "a ramp or a bridge is built only where it's needed" {
  expect apply(Town(), :road(:ramp), over_the_knoll).town.roads.values() == [:street, :ramp]
  expect apply(Town(), :road(:bridge), over_the_river).town.roads.values()
    == [:street, :bridge, :bridge, :street]
}

test "a street stops for the river, and goes on from the other bank" {
  attempt = apply(Town(), :road(:street), over_the_river)
  expect attempt.town.roads.size == 2 and attempt.refusal == :misfit(:needs_bridge)
}

test "the player is told of the first piece that's refused, and of nothing if none is" {
  path = hex.line(at(12, 6), at(0, 6)).reversed()
  expect apply(Town(), :road(:bridge), path).refusal is none
  expect apply(Town(), :road(:street), path + [at(12, 6)]).refusal == :misfit(:needs_bridge)
}

test "the ramp passes over a gentle bridge without complaint, and so hides no real refusal" {
  town = town_along(1, "e e e e e")
  expect apply(town, :road(:ramp), over_the_river).refusal is none
  expect apply(town, :road(:ramp), over_the_river + [at(10, 6), at(11, 6), at(12, 6)]).refusal
    == :misfit(:woods)
}

test "a ramp replaces a street, but a street leaves a ramp alone" {
  steep = apply(Town(), :road(:street), over_the_knoll).town
  gentle = apply(steep, :road(:ramp), over_the_knoll).town
  expect gentle.coins() == steep.coins() - 2
  expect apply(gentle, :road(:street), over_the_knoll) == Attempt { town: gentle }
}

test "the bulldozer takes a building before the roads under it, and spares it in passing" {
  town = town_along(1, "e e nursery e")
  once = apply(town, :bulldozer, [at(5, 6)]).town
  expect once == town_along(1, "e e e")
  expect apply(once, :bulldozer, [at(5, 6)]).town == town_along(1, "e")
  expect apply(town, :bulldozer, [at(6, 6), at(5, 6)]).town == town_along(1, "e e nursery")
}
