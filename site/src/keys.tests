fn spelled(key: Key, chord: Chord) -> Text {
  key.scale(chord, key.tonic, key.tonic + 11).map(note_name).join(" ")
}

expect spelled(:d_major, 0) == "D E F♯ G A B C♯"
expect spelled(:g_minor, 0) == "G A B♭ C D E♭ F"
expect spelled(:g_minor, dominant) == "G A B♭ C D E♭ F♯"
expect Key.c_major.pitch(-3, 0) == 43
expect Key.a_minor.is_in_chord(68, dominant) and not Key.a_minor.is_in_chord(67, dominant)

test "each scale uses every letter once" {
  letters = spelled(Key.all[each(0..Key.all.size)], each(0, 4)).words().list().map(name => name[0])
  expect Set.of(letters).size == 7
}
