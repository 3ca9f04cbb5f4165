// The state of the game.
import ./rules/story

pub var town = story.first_town()
