import ./family { Year }
import ./model
import ./sketch { at, drawn_town, fine_town, town_along }
import ./tools { Tool }
import ./valley

test "trouble says whether the stop is missing, or only its street" {
  var town = town_along(1, "nw nw bakery e e nursery ne ne village_school")
  expect Morning(town).trouble == Trouble { stop: :windmill, cause: :unbuilt, is_stranded: false }
  town.build(:windmill, at(3, 1))
  expect Morning(town).trouble?.cause == :no_road
  expect Morning(town).drop_offs(town).map(drop => drop.place)
    == [:bakery, :nursery, :village_school]
}

test "the ride ends at the foot of a hill, with the lightest load that can get there" {
  morning =
    Morning(town_along(1, "w w bakery home ne ne nursery ne ne village_school w nw windmill"))
  expect morning.trouble?.cause == :hill(at(3, 1), 12)
  expect morning.end().state.tile == at(4, 2) and morning.end().state.crew.kg(1) == 146
}

test "the ride ends at a corner that's too sharp" {
  morning = Morning(town_along(1, "e nw nw nursery nw w bakery e ne village_school ne nw windmill"))
  expect morning.trouble?.cause == :corner(:sharp) and morning.end().state.tile == at(4, 6)
}

test "a family that's stranded in a dead end needs a U-turn" {
  spokes = "w w bakery home se se nursery home e e e e e high_school"
  morning = Morning(town_along(2, "{spokes} home ne nw nw ne village_school nw^ w windmill"))
  expect morning.trouble
    == Trouble { stop: :high_school, cause: :corner(:u_turn), is_stranded: true }
}

test "whatever is done to a town, the obstacle that's named is a real one" (
  year: Year,
  edits: [(Tool, u8, Heading, Heading); 6],
) {
  var town = fine_town(year)
  paved = town.roads.keys().map(link => link.first)
  for (tool, choice, out, onward) in edits {
    from = paved[choice % paved.size]
    via = hex.neighbor(from, out) else continue
    to = hex.neighbor(via, onward) else continue
    town = tools.apply(town, :road(:street), [from, via, to]).town
    town = tools.apply(town, tool, [from, via, to]).town
    expect_a_real_obstacle(town)
  }
}

fn expect_a_real_obstacle(town: Town) {
  morning = Morning(town)
  trouble = morning.trouble else return
  halt = morning.end().state
  expect match trouble.cause {
    :unbuilt => not town.sites.has(trouble.stop)
    :no_road => not town.steps_to(trouble.stop).has(ride.start.tile)
    :hill(top, grade) =>
      town.grade(halt.tile, top) == grade and not bicycle.can_climb(halt.crew, town.year, grade)
    :corner(corner) => not bicycle.can_turn(halt.crew, town.year, corner)
  }
}

test "the model agrees with the times of the three-star towns" {
  year: Year = each(1..=family.last_year)
  expect model.quickest(fine_town(year)) == sketch.fine_seconds(year)
}

test "a drawn town's morning is the model's" (year: Year, seed: u32) {
  _ = compare_with_model(drawn_town(year, seed))
}

test "the mornings of towns that end in every way are the model's" {
  var endings = Map<Text, Int>()
  for seed in 0..400 {
    endings.get_or_insert(compare_with_model(drawn_town(seed % 8 + 1, u32(seed))), 0) += 1
  }

  expect endings.keys().sorted() == ["corner", "hill", "no_road", "stranded", "trip", "unbuilt"]
}

test "the morning of a town that spends every coin on a tangle of streets is the model's" {
  year: Year = each(4..=family.last_year)
  var town = fine_town(year)
  for tile in valley.home - 26..hex.tile_count {
    for next in hex.neighbors(tile) { town = tools.apply(town, :road(:street), [tile, next]).town }
  }

  expect town.coins() == 0 and compare_with_model(town) == "trip"
}

// Returns how the morning ended.
fn compare_with_model(town: Town) -> Text {
  for stop in family.stops(town.year) {
    expect Map.of(town.steps_to(stop).map((tile, count) => (Int(tile), count)), it => it)
      == model.pieces_from(town, stop)
  }

  morning = Morning(town)
  trouble = morning.trouble else {
    expect model.quickest(town) == morning.end().clock
    expect morning.drop_offs(town).map(drop => Int(drop.place)).sorted()
      == family.stops(town.year).map(place => Int(place))
    return "trip"
  }

  expect model.quickest(town) is none
  (spots, halt) = (model.times(town).keys(), morning.end().state)
  missed = model.passengers(town.year)
    .map(it => it.stop)
    .filter(stop => { not spots.any(spot => town.sites.get(stop) == spot.tile) })

  expect trouble.is_stranded == missed.is_empty()
  if trouble.is_stranded {
    expect halt.crew.count() == spots.map(spot => spot.aboard.size).min()
    return "stranded"
  }

  // A stop that isn't built is named before one that has no road, and that before any other.
  expect missed.has(trouble.stop)
  if missed.any(stop => not town.sites.has(stop)) {
    expect trouble.cause == :unbuilt
    return "unbuilt"
  }

  if missed.any(stop => not model.pieces_from(town, stop).has(ride.start.tile)) {
    expect trouble.cause == :no_road
    return "no_road"
  }

  // They halt as near as anyone gets, with the lightest load that gets so near.
  pieces = model.pieces_from(town, trouble.stop)
  expect (pieces[halt.tile], halt.crew.kg(town.year))
    == spots.map(spot => (pieces[spot.tile], spot.kg())).min()
  match trouble.cause {
    :hill(top, _) => {
      expect pieces[top] == pieces[halt.tile] - 1
      "hill"
    }
    :corner(corner) => {
      expect Heading.all.any(heading => {
        hex.neighbor(halt.tile, heading) is some(next)
          and town.grade(halt.tile, next) is not none
          and pieces[next] == pieces[halt.tile] - 1
          and halt.corner_toward(heading) == corner
      })

      "corner"
    }
    else => panic("the stop is built, and has a road")
  }
}
