import random
import ./composer { compose }
import ./harmony { is_peaceful }
import ./restoring { restore }
import ./samples { patient_quarrel, performed, play_on, small_quarrel, waits_in }
import ./scenes { scenes }
import ./slip { slip_so_far }

test "any wait that sounds well makes peace, whether or not the duet had it" {
  chosen = each(0..4)
  var performance = Performance(small_quarrel())
  while not performance.is_over() { performance.advance(performance.beat == chosen) }
  expect is_peaceful(performance.verdicts()) == (chosen is 1 | 2)
}

test "a press that's held into its own wait doesn't spend another" {
  var performance = Performance(patient_quarrel())
  performance.wait()
  performance.advance(true)
  expect performance.waits_left() == 1
  performance.advance(true)
  expect performance.clarinet.line() == [72, 72, 72, 71, 72]
}

test "the clarinet moves on when the waits run out, though the button is held" {
  var performance = Performance(patient_quarrel())
  for _ in 0..9 { performance.advance(true) }
  expect performance == restore(patient_quarrel())
}

test "nothing is spent during the count-in, or after the clarinet has finished" {
  var performance = Performance(patient_quarrel(), count_in: 1)
  performance.wait()
  performance.advance(true)
  expect performance.beat == 0 and performance.waits_left() == 2
  for _ in 0..3 { performance.advance(false) }
  performance.wait()
  expect performance.waits_left() == 2
}

test "a retake from the first beat is a fresh start" {
  retake = restore(patient_quarrel()).retake(0, count_in: 3, lead_in: 4)
  expect retake == Performance(patient_quarrel(), count_in: 3)
}

test "a retake in the middle of a long note keeps only the waits before its beat" {
  retake = restore(patient_quarrel()).retake(1)
  expect retake.clarinet.line() == [72, 72, 71, 72] and retake.waits_left() == 1
}

test "retake after retake ends as the same waits do from the top, whatever is pressed in a lead-in" (
  seed: u32,
) {
  set_time_limit(120s)
  var rng = random.new(seed)
  quarrel = compose(scenes[rng.below(scenes.size)].recipe, 11)
  beats = quarrel.bassoon.size
  var performance = performed(quarrel, List.filled_by(quarrel.waits(), _ => rng.below(beats)))
  for _ in 0..4 {
    takeover = rng.below(performance.clarinet.beats())
    kept = waits_in(performance.clarinet).filter(beat => beat < takeover)
    performance = performance.retake(takeover, count_in: 3, lead_in: 4)
    while performance.beat < takeover {
      performance.wait()
      performance.advance(true)
      expect performance.waits_left() == quarrel.waits() - kept.size
    }

    added = List.filled_by(3, _ => takeover + rng.below(beats - takeover))
    play_on(edit performance, added, beats)
    expect performance.clarinet == performed(quarrel, kept + added).clarinet
  }
}

test "waits are taken back latest first, until their beat is over" {
  var performance = Performance(patient_quarrel())
  for _ in 0..2 { performance.wait() }
  beat = each(0..=5)
  play_on(edit performance, [], beat)

  performance.take_back()
  expect waits_in(performance.clarinet) == if beat <= 1 { [0] } else { [0, 1] }
  performance.take_back()
  expect performance.waits_left() == max(2 - beat, 0)
}

test "a wait that a retake kept isn't taken back, in the count-in, the lead-in or afterward" {
  var performance = restore(patient_quarrel()).retake(1, count_in: 3, lead_in: 4)
  while not performance.is_over() {
    performance.take_back()
    expect waits_in(performance.clarinet) == [0]
    performance.advance(false)
  }
}

test "whatever is taken back, it ends as the other waits do alone, and as it was heard" (
  seed: u32,
) {
  set_time_limit(120s)
  var rng = random.new(seed)
  quarrel = compose(scenes[rng.below(scenes.size)].recipe, 11)
  var performance = Performance(quarrel), waits = List<Int>(), heard = List<Int>()
  while not performance.is_over() {
    now = performance.beat
    if performance.clarinet.order.get(now) is some(note) { heard.push(note) }
    while rng.chance(0.5) {
      if rng.chance(0.4) {
        performance.wait()
        if waits.size < quarrel.waits() and now < quarrel.original.notes.size + waits.size {
          waits.push(max(now, (waits.last() else -1) + 1))
        }
      } else {
        performance.take_back()
        if waits.last() is some(latest) and latest >= now { _ = waits.pop() }
      }

      expect waits_in(performance.clarinet) == waits
      expect waits.size + performance.waits_left() == quarrel.waits()
    }

    performance.advance(false)
  }

  plain = performed(quarrel, waits)
  expect performance == plain and performance.clarinet.order == heard
  expect slip_so_far(quarrel, performance) == slip_so_far(quarrel, plain)
}
