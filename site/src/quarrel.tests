import ./samples { small_quarrel }

test "a quarrel is its duet without the waits" {
  quarrel = small_quarrel()
  expect quarrel.waits() == 1
  expect quarrel.original_verdicts() == [:harmony, :harmony, :sigh, :harmony, :harmony]
  expect quarrel.rushed_verdicts() == [:harmony, :harmony, :harmony, :clash, :alone]
}

test "a duet is refused if it clashes, ends raggedly, or leaves nothing to argue about" {
  expect Quarrel.from_duet([48, 48], Part([65, 67])) is none
  expect Quarrel.from_duet([48, 48], Part([64, 67, 72])) is none
  expect Quarrel.from_duet([48, 48], Part([64, 67])) is none
}
