// The eight years of the game.
import ./hex { Tile }
import ./roads { Link }
import ./town { Town }
import ./valley

const school_lane: List<Tile> = [valley.home, 68, 55, 41, 29]

// The game opens with one lane, so that there's something to copy.
pub fn first_town() -> Town {
  var town = Town()
  {
    for i in 1..school_lane.size { town.lay(Link(school_lane[i - 1], school_lane[i]), :street) }
    town.build(:nursery, school_lane[2])
    town.build(:village_school, school_lane[4])
  } catch _ {
    panic("the first town keeps the rules")
  }

  town
}
