import ./samples { small_quarrel }

expect points([:harmony, :sigh, :clash, :harmony, :alone]) == 45

test "three stars take the duet's points, two take peace, and one takes half the trouble gone" {
  quarrel = small_quarrel()
  expect outcome(quarrel, [:harmony, :harmony, :sigh, :harmony, :harmony]) == :bliss
  expect outcome(quarrel, [:harmony, :harmony, :harmony, :harmony, :harmony]) == :peace
  expect outcome(quarrel, [:harmony, :clash, :sigh, :harmony, :harmony]) == :truce
  expect outcome(quarrel, [:clash, :clash, :sigh, :harmony, :harmony]) == :feud
}

test "a beat is scored only once it's over" {
  var performance = Performance(small_quarrel(), count_in: 1)
  var totals = List<Int>()
  for _ in 0..7 {
    totals.push(points(settled(performance)))
    performance.advance(performance.beat == 1)
  }

  expect totals == [0, 0, 10, 20, 45, 55, 65]
}
