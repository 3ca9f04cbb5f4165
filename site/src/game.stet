// The state of the game.
import ./rules/story
import ./rules/town { Town }

pub var town = story.first_town()

pub fn rebuild(take changed: Town) { @town = changed }
