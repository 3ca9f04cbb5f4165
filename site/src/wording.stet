// Puts the rules' answers into words.
import ./rules/bicycle
import ./rules/family { Rider }
import ./rules/hex { Tile }
import ./rules/morning { Trouble }
import ./rules/ride { State }
import ./rules/roads { Link, Road }
import ./rules/story { Chapter }
import ./rules/town { Town }
import ./rules/valley

const hour_of_leaving = 8

pub fn time_of_day(clock: Int) -> Text {
  "{hour_of_leaving + clock / 3600}:{(clock / 60 % 60).zero_pad(2)}:{(clock % 60).zero_pad(2)}"
}

pub fn names(riders: [Rider]) -> Text {
  titles = riders.map(rider => rider.title)
  if titles.size < 2 { return titles.join("") }
  titles[..titles.size - 1].join(", ") + " and {titles[titles.size - 1]}"
}

// What a screen reader says of a tile.
pub fn description(town: Town, tile: Tile) -> Text {
  ground = if tile == valley.home { "Home" } else { valley.cover(tile).name }
  thing = town.place_at(tile)?.title else ground
  "Column {hex.column(tile) + 1}, row {hex.row(tile) + 1}: {thing}, height {valley.height(tile)}"
}

pub fn next_target(chapter: Chapter, stars: Int) -> Text? {
  if stars == 3 { return none }
  minutes: Int = if stars == 2 { chapter.three_star_minutes } else { chapter.two_star_minutes }
  "{time_of_day(minutes * 60)} for another star"
}

pub fn encouragement(chapter: Chapter, stars: Int) -> Text {
  target = next_target(chapter, stars) else return "A perfect morning, with time to spare."
  "Make it by {target}. Buildings are free to move."
}

// `halt` is where the bicycle comes to a halt, and who's on it.
pub fn explanation(town: Town, trouble: Trouble, halt: State) -> Text {
  (aboard, year) = (halt.crew, town.year)
  (obstacle, limit, cure) = match trouble.cause {
    :unbuilt => {
      riders = names(family.bound_for(trouble.stop, year))
      return "It isn't built yet. Find a site for {riders}, {trouble.stop.needs}."
    }
    :no_road => return "No road leads there from home. Drag one out to its door."
    :hill(top, grade) => (
      "the {grade}% climb",
      bicycle.climb_limit(grade),
      hill_cure(town.roads[Link(halt.tile, top)]),
    )
    :corner(:u_turn) => ("a U-turn", bicycle.corner_limit(:u_turn), "Give them a road onward")
    :corner(corner) => ("the sharp corner", bicycle.corner_limit(corner), "Try a wider bend")
  }

  load = if trouble.is_stranded {
    "Each stop works alone, but not all in one trip. {names(aboard.riders())} are left stuck, at"
  } else {
    "The lightest load that gets near it is"
  }

  most = limit else panic("only a limit can stop them")
  "{load} {aboard.kg(year)} kg, and {obstacle} takes {most} kg at most. {cure}."
}

// Only a street can be made into a ramp.
table hill_cure(road: Road) -> Str {
  :street          => "Try a ramp, or a gentler way up"
  :ramp or :bridge => "Try a gentler way up, or a stop before it"
}

expect [0, 570, 3725].map(time_of_day) == ["8:00:00", "8:09:30", "9:02:05"]
expect names([:pip]) == "Pip" and names([:theo, :bea, :otto]) == "Theo, Bea and Otto"
expect encouragement(:first, 1).starts_with("Make it by 8:13:00")
