// The code counts beats from 0, and the page counts them from 1.
import random
import ./composer { compose }
import ./samples { patient_quarrel, performed, play_on, small_quarrel, waits_in }
import ./scenes { scenes }

fn usual(number: Int) -> Quarrel { compose(scenes[number - 1].recipe, 11) }

fn slip_after(quarrel: Quarrel, waits: [Int]) -> Slip? {
  slip_so_far(quarrel, performed(quarrel, waits))
}

expect slip_after(usual(1), [3]) == Slip { goal: :peace, beat: 10, should_wait: true }
expect slip_after(usual(1), [3, 4]) == Slip { goal: :peace, beat: 4, should_wait: false }
expect slip_after(usual(1), [3, 10]) == Slip { goal: :third_star, beat: 9, should_wait: true }
expect slip_after(usual(1), [3, 9]) is none
expect slip_after(usual(7), [7]) == Slip { goal: :peace, beat: 27, should_wait: true }

// Every way to peace, found by trying both choices on each beat until one that's over is sour.
fn ways_to_peace(performance: Performance) -> List<Performance> {
  if not is_peaceful(performance.verdicts()[..performance.beat]) { return [] }
  if performance.is_over() { return [performance] }

  var ways = List<Performance>()
  for waits in [false, true] {
    if waits and not performance.can_wait() { continue }
    var next = copy performance
    next.advance(waits)
    ways.append(ways_to_peace(next))
  }

  ways
}

// The slip as README.md defines it: strike out the ways that each choice gives up, until none is
// left.
fn plain_slip(quarrel: Quarrel, ways: [Performance], played: Performance) -> Slip? {
  stars = outcome(quarrel, played.verdicts()).stars
  if stars == 3 { return none }

  var open = ways.filter(way => stars < 2 or outcome(quarrel, way.verdicts()).stars == 3)
  for beat in 0..quarrel.bassoon.size {
    waited = played.clarinet.is_wait(beat + 1)
    open.retain(way => way.clarinet.is_wait(beat + 1) == waited)
    if open.is_empty() {
      return Slip {
        goal: if stars == 2 { :third_star } else { :peace },
        beat,
        should_wait: not waited,
      }
    }
  }

  panic("a performance that kept its goal in reach has reached it")
}

fn expect_plain_slip(quarrel: Quarrel, ways: [Performance], waits: [Int]) {
  expected = plain_slip(quarrel, ways, performed(quarrel, waits))
  expect slip_after(quarrel, waits) == expected
  slip = expected else return

  // A pause tells nothing until the slip's beat is over, and never speaks of the third star.
  var performance = Performance(quarrel)
  play_on(edit performance, waits, slip.beat)
  expect slip_so_far(quarrel, performance) is none
  play_on(edit performance, waits, slip.beat + 1)
  expect slip_so_far(quarrel, performance) == (if slip.goal == :peace { expected } else { none })
}

test "any waits in a short quarrel have the slip that trying every way finds" {
  set_time_limit(120s)
  quarrel = each(small_quarrel(), patient_quarrel(), usual(1))
  ways = ways_to_peace(Performance(quarrel))
  for first in 0..quarrel.bassoon.size {
    for second in first..quarrel.bassoon.size { expect_plain_slip(quarrel, ways, [first, second]) }
  }
}

test "so do a peace and its near misses, in any quarrel with any tunes" {
  set_time_limit(120s)
  draw = each(0..28)
  var rng = random.new(draw)
  quarrel = compose(scenes[draw % scenes.size].recipe, rng.below(1_000_000))
  ways = ways_to_peace(Performance(quarrel))
  for _ in 0..8 {
    var waits = waits_in(ways[rng.below(ways.size)].clarinet)
    expect_plain_slip(quarrel, ways, waits)
    waits[rng.below(waits.size)] = rng.below(quarrel.bassoon.size)
    expect_plain_slip(quarrel, ways, waits)
    expect_plain_slip(quarrel, ways, waits[..rng.below(waits.size)])
  }
}
