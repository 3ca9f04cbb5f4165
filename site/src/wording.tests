import ./rules/morning { Morning }
import ./rules/sketch { drawn_town, town_along }
import ./rules/tools

test "a ramp is advised just when the ramp tool would make that hill gentler" {
  up_a_bridge = "w w bakery home ne ne nursery ne e ne ne w village_school w w windmill"
  towns =
    List.filled_by(200, seed => drawn_town(seed % 8 + 1, u32(seed))) + [town_along(1, up_a_bridge)]

  var blamed = Set<Text>()
  for town in towns {
    morning = Morning(town)
    trouble = morning.trouble else continue
    :hill(top, grade) = trouble.cause else continue
    foot = morning.end().state.tile

    // The coins mustn't matter, so the hill is tried in a town of its own.
    var hill = Town()
    hill.lay(Link(foot, top), town.roads[Link(foot, top)])
    would_help = tools.apply(hill, :road(:ramp), [foot, top]).town.grade(foot, top) != grade

    advice = explanation(town, trouble, morning.end().state)
    expect advice.contains("ramp") == would_help
    blamed.add(town.roads[Link(foot, top)].name)
  }

  expect blamed == Set.of<Text>(["street", "ramp", "bridge"])
}
