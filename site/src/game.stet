// The state of the game.
import ./rules/morning { Morning }
import ./rules/story
import ./rules/town { Town }

pub var town = story.Progress().town

pub live year = @town.year
pub live morning = Morning(@town)
pub live drop_offs = @morning.drop_offs(@town)

pub fn rebuild(take changed: Town) { @town = changed }
