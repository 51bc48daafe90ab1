// Makes a quarrel from a seed. It writes pleasant duets until one makes a good game.
import random { Rng }
import ./ground { Meter, bars_in_phrase, lay_ground }
import ./harmony { is_peaceful }
import ./keys { Key }
import ./melody { write_melody }
import ./performance { Performance }
import ./quarrel { Quarrel }

// The duet lingers on `holds` notes. `long_holds` of those take two waits, and the rest take one. A
// gentle quarrel can be settled just by waiting whenever the next beat would be sour.
pub data Recipe {
  key: Key,
  meter: Meter,
  phrases: Int,
  holds: Int,
  long_holds: Int = 0,
  is_gentle: Bool = false,
}

const most_attempts = 1000

pub fn compose(recipe: Recipe, seed: Int) -> Quarrel {
  var rng = random.new(seed)
  for _ in 0..most_attempts {
    quarrel = attempt(edit rng, recipe) else continue
    if is_worth_playing(quarrel, recipe) { return quarrel }
  }

  panic("no duet fits this recipe")
}

fn attempt(edit rng: Rng, recipe: Recipe) -> Quarrel? {
  ground = lay_ground(edit rng, recipe.key, recipe.meter, recipe.phrases)
  waits = place_waits(edit rng, recipe)
  Quarrel.from_duet(ground.bassoon, try write_melody(edit rng, ground, waits))
}

// Spreads the holds through the piece. Each one either leans over a bar line, or starts on one.
fn place_waits(edit rng: Rng, recipe: Recipe) -> List<Bool> {
  first_bar = 2
  bars = recipe.phrases * bars_in_phrase
  var lengths = List.filled_by(recipe.holds, hold => if hold < recipe.long_holds { 2 } else { 1 })
  rng.shuffle(edit lengths)

  var waits = List.filled(bars * recipe.meter.beats + 1, false)
  for hold, length in lengths {
    bar = first_bar + (bars - first_bar) * hold / recipe.holds
    downbeat = bar * recipe.meter.beats
    start = if rng.chance(0.65) { downbeat + 1 - length } else { downbeat + 1 }
    for beat in start..start + length { waits[beat] = true }
  }

  waits
}

// It needs all of its waits, a bonus to find, and a clash on at least a quarter of its beats.
fn is_worth_playing(quarrel: Quarrel, recipe: Recipe) -> Bool {
  quarrel.waits() == recipe.holds + recipe.long_holds
    and quarrel.original_verdicts().has(:sigh)
    and quarrel.rushed_verdicts().count(verdict => verdict == :clash) * 4 >= quarrel.bassoon.size
    and (not recipe.is_gentle or yields_to_caution(quarrel))
}

fn yields_to_caution(quarrel: Quarrel) -> Bool {
  var performance = Performance(quarrel)
  for next in 1..quarrel.bassoon.size {
    performance.advance(performance.verdicts()[next].is_sour())
  }

  is_peaceful(performance.verdicts())
}
