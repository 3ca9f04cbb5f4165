// Streets, ramps and bridges: where each can be built, and how steep it is there.
import json { Json }
import ./bicycle { gentle_grade, steepest_grade }
import ./geometry
import ./hex { Tile }
import ./valley

const grade_per_terrace = 4

pub table Road | price: u8 {
  street       | 1
  ramp         | 3
  bridge       | 3
}

pub Road is Json

// A piece of road joins two tiles, and can be ridden either way.
pub data Link { first: Tile, second: Tile } where first <= second

pub Link is Json

pub fn Link.new(one: Tile, other: Tile) -> Link {
  Link { first: min(one, other), second: max(one, other) }
}

pub fn Link.touches(self, tile: Tile) -> Bool { @first == tile or @second == tile }

pub fn Link.enters(self, cover: valley.Cover) -> Bool {
  valley.cover(@first) == cover or valley.cover(@second) == cover
}

// A ramp winds its way up, so it's half as steep as a street.
pub fn Road.grade(self, from: Tile, to: Tile) -> Int {
  rise = valley.height(to) - valley.height(from)
  rise * if self == :ramp { grade_per_terrace / 2 } else { grade_per_terrace }
}

// The grade in whichever direction is uphill.
pub fn Road.steepness(self, link: Link) -> Int { @grade(link.first, link.second).abs() }

pub table Misfit | reason: Str {
  too_long       | "A piece of road joins two tiles that touch."
  woods          | "The woods are staying. Go around them."
  wheat          | "That's Papa's wheat. Go around it."
  needs_bridge   | "Only a bridge can cross the water."
  needs_ramp     | "That's a cliff. Only a ramp can climb it."
  not_needed     | "A plain street will do here."
}

// README.md's rule for where each kind of road may go.
spec fn Road.fits(self, one: Tile, other: Tile) -> Bool {
  covers = [valley.cover(one), valley.cover(other)]
  terraces = (valley.height(one) - valley.height(other)).abs()
  geometry.touch(one, other) and not covers.has(:woods) and not covers.has(:wheat) and match self {
    :street => not covers.has(:water) and terraces <= 3
    :ramp => not covers.has(:water) and 2 <= terraces <= 6
    :bridge => covers.has(:water) and terraces <= 3
  }
}

// Why this kind of road can't be built here, or none if it can.
pub fn Road.misfit(self, link: Link) -> Misfit? {
  claim if result is none { @steepness(link) <= steepest_grade }
  claim if result is none { link.enters(:water) == (self == :bridge) }
  claim (result is none) == @fits(link.first, link.second)

  if hex.distance(link.first, link.second) != 1 { return :too_long }
  if link.enters(:woods) { return :woods }
  if link.enters(:wheat) { return :wheat }
  if link.enters(:water) and self != :bridge { return :needs_bridge }
  if self == :bridge and not link.enters(:water) { return :not_needed }
  if self == :ramp and Road.street.steepness(link) <= gentle_grade { return :not_needed }
  if @steepness(link) > steepest_grade { return :needs_ramp }
  none
}
