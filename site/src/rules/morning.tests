import ./family { Year }
import ./sketch { at, fine_town, town_along }
import ./tools { Tool }

test "trouble says whether the stop is missing, or only its street" {
  var town = town_along(1, "nw nw bakery e e nursery ne ne village_school")
  expect Morning(town).trouble == Trouble { stop: :windmill, cause: :unbuilt, is_stranded: false }
  town.build(:windmill, at(3, 1))
  expect Morning(town).trouble?.cause == :no_road
  expect Morning(town).drop_offs(town).map(drop => drop.place)
    == [:bakery, :nursery, :village_school]
}

test "the ride ends at the foot of a hill, with the lightest load that can get there" {
  morning =
    Morning(town_along(1, "w w bakery home ne ne nursery ne ne village_school w nw windmill"))
  expect morning.trouble?.cause == :hill(at(3, 1), 12)
  expect morning.end().state.tile == at(4, 2) and morning.end().state.crew.kg(1) == 146
}

test "the ride ends at a corner that's too sharp" {
  morning = Morning(town_along(1, "e nw nw nursery nw w bakery e ne village_school ne nw windmill"))
  expect morning.trouble?.cause == :corner(:sharp) and morning.end().state.tile == at(4, 6)
}

test "a family that's stranded in a dead end needs a U-turn" {
  spokes = "w w bakery home se se nursery home e e e e e high_school"
  morning = Morning(town_along(2, "{spokes} home ne nw nw ne village_school nw^ w windmill"))
  expect morning.trouble
    == Trouble { stop: :high_school, cause: :corner(:u_turn), is_stranded: true }
}

test "whatever is done to a town, the obstacle that's named is a real one" (
  year: Year,
  edits: [(Tool, u8, Heading, Heading); 6],
) {
  var town = town_along(year, fine_town(year).0)
  paved = town.roads.keys().map(link => link.first)
  for (tool, choice, out, onward) in edits {
    from = paved[choice % paved.size]
    via = hex.neighbor(from, out) else continue
    to = hex.neighbor(via, onward) else continue
    town = tools.apply(town, :road(:street), [from, via, to]).town
    town = tools.apply(town, tool, [from, via, to]).town
    expect_a_real_obstacle(town)
  }
}

fn expect_a_real_obstacle(town: Town) {
  morning = Morning(town)
  trouble = morning.trouble else return
  halt = morning.end().state
  expect match trouble.cause {
    :unbuilt => not town.sites.has(trouble.stop)
    :no_road => not town.steps_to(trouble.stop).has(ride.start.tile)
    :hill(top, grade) =>
      town.grade(halt.tile, top) == grade and not bicycle.can_climb(halt.crew, town.year, grade)
    :corner(corner) => not bicycle.can_turn(halt.crew, town.year, corner)
  }
}
