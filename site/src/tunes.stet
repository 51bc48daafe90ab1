// Which quarrel is showing, the tunes that each one has, and the address that names them. Only
// game.stet changes these, since its performance has to change with them.
import router
import ./composer { compose }
import ./scenes { scenes }

// Everyone starts with the same tunes.
const house_seed = 11

pub var scene_index = (number_in_address("scene") else 1).clamp(1, scenes.size) - 1
pub live scene = scenes[@scene_index]

// Each scene has a seed of its own.
var seeds = List.filled_by(scenes.size, index => {
  if index == @scene_index { number_in_address("tunes") else house_seed } else { house_seed }
})

live seed = @seeds[@scene_index]
pub live quarrel = compose(@scene.recipe, @seed)

// Another seed can give the usual tunes too.
pub live are_usual = @seed == house_seed or @quarrel == compose(@scene.recipe, house_seed)

pub fn choose(index: Int) {
  @scene_index = index
  write_address()
}

// Two seeds can give the same short tune.
pub fn deal_new() {
  before = @quarrel
  while @quarrel == before { @seeds[@scene_index] = Random.below(1_000_000) }
  write_address()
}

pub fn restore_usual() {
  @seeds[@scene_index] = house_seed
  write_address()
}

fn number_in_address(name: Str) -> Int? { (try router.query(name)).to_int() }

// The address names the quarrel, so that it outlasts a reload and can be sent to a friend.
fn write_address() { router.replace("?scene={@scene_index + 1}&tunes={@seed}") }
