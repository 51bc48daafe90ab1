test "unisons, thirds, fifths, sixths and octaves agree" {
  agreeing =
    List.filled_by(17, semitones => semitones).filter(semitones => agree(48, 48 + semitones))
  expect agreeing == [0, 3, 4, 7, 8, 9, 12, 15, 16]
}

test "a clash is a sigh when the clarinet steps down into harmony, or stays while the bassoon does" {
  expect judge([48, 48], [65, 64]) == [:sigh, :harmony]
  expect judge([48, 48], [62, 60]) == [:sigh, :harmony]
  expect judge([48, 47], [62, 62]) == [:sigh, :harmony]
}

test "a clash stays one after a step up, a leap down, or a step into another clash" {
  expect judge([48, 48], [65, 67]) == [:clash, :harmony]
  expect judge([48, 48], [70, 67]) == [:clash, :harmony]
  expect judge([43, 41], [69, 72]) == [:clash, :harmony]
  expect judge([48, 48], [66, 65]) == [:clash, :clash]
}

test "there's no peace if the bassoon is left to finish alone" {
  expect judge([48, 47], [62]) == [:clash, :alone]
  expect not is_peaceful(judge([48, 48], [64]))
  expect is_peaceful(judge([48, 48], [65, 64]))
}
