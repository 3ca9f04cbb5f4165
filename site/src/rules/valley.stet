// The land that the town is built on.
import ./hex { Tile }

pub type Cover = grass | sand | woods | wheat | water

data Plot { height: u8, cover: Cover }

// Each tile is written as its height in terraces, and then a mark for what covers it.
const survey = """
  5T  6.  6.  5.  4T  3T  2T  0~  2.  5T  7.  8.  7T
    4T  5.  5.  4.  3.  2.  0~  1.  3.  4.  8.  7.  6T
  3.  3.  2T  2.  1.  1.  1.  0~  1.  3.  4T  5.  5.
    2w  1.  1.  1T  1.  1.  0.  0~  1.  1.  3.  4.  4T
  1w  1w  1.  0.  0.  2.  0T  0.  0~  0.  1T  2.  2.
    1w  0.  0.  0.  2.  0.  0.  0~  0.  1.  1.  1T  1T
  0.  0.  0.  0.  0.  0.  0.  0~  0.  0.  0.  0.  1T
    1T  1.  0.  0.  0T  0.  0~  0~  0~  0~  0.  0.  0.
  2T  2T  2.  0.  0.  0.  0~  0~  1s  1s  0~  0.  0.
    2T  2T  1.  0.  0.  0~  0~  0~  0s  0~  0~  0~  0.
  """

const plots: List<Plot> = survey.words().map(read_plot)

pub const home: Tile = 6 * hex.columns + 3

fn read_plot(word: Str) -> Plot {
  cover: Cover = match word[1] {
    's' => :sand
    'T' => :woods
    'w' => :wheat
    '~' => :water
    else => :grass
  }

  Plot { height: word[0] - '0', cover }
}

pub fn height(tile: Tile) -> Int { plots[tile].height }
pub fn cover(tile: Tile) -> Cover { plots[tile].cover }

pub fn is_water(tile: Tile) -> Bool { cover(tile) == :water }
pub fn is_open_land(tile: Tile) -> Bool { cover(tile) is :grass | :sand }

// The river runs from north to south, and the family lives to the west of it.
pub fn is_across_river(tile: Tile) -> Bool {
  cover(tile) == :grass and plots[tile - hex.column(tile)..tile].any(plot => plot.cover == :water)
}

pub fn count_around(tile: Tile, wanted: Cover) -> Int {
  hex.Heading.all.count(heading => hex.neighbor(tile, heading).map(cover) == wanted)
}
