// The state of the game, and the moves that change it.
import ./composer { compose }
import ./performance { Performance }
import ./scenes { scenes }

// Everyone starts with the same tunes.
const house_seed = 11

pub var scene_index = 0
pub live scene = scenes[@scene_index]
pub var quarrel = compose(scenes[0].recipe, house_seed)
pub var performance = Performance(@quarrel)
