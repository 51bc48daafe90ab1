// The clarinet's part: a tune, and how long it stays on each note.
import ./harmony { Pitch }

// `order` says, for each beat, which of the notes is sounding.
pub type Part { pub readonly notes: List<Pitch>, pub readonly order: List<Int> }
  // It starts on the first note and ends on the last.
  claim @order.size > 0 and @order[0] == 0 and @order[@order.size - 1] == @notes.size - 1
  // At each beat, it either stays on its note or goes to the next.
  claim every beat in 1..@order.size { 0 <= @order[beat] - @order[beat - 1] <= 1 }
  claim every beat in 0..@order.size { 0 <= @order[beat] < @notes.size }

// The tune in a rush, with one beat for each note.
pub fn Part.new(notes: [Pitch]) -> Part {
  require notes.size > 0
  claim result.notes == notes and result.order.size == notes.size
  claim every beat in 0..notes.size { result.order[beat] == beat }

  Part { notes, order: List.filled_by(notes.size, beat => beat) }
}

pub fn Part.beats(self) -> Int { @order.size }

pub fn Part.line(self) -> List<Pitch> {
  claim result.size == @order.size
  claim every beat in 0..@order.size { result[beat] == @notes[@order[beat]] }

  @order.map(index => @notes[index])
}

// Whether this beat only carries on the note from the beat before.
pub fn Part.is_wait(self, beat: Int) -> Bool {
  claim result == (1 <= beat < @order.size and @order[beat] != @order[beat - 1] + 1)

  0 < beat < @order.size and @order[beat] == @order[beat - 1]
}

pub fn Part.waits_by_note(self) -> List<Int> {
  List.filled_by(@notes.size, note => @order.count(sounding => sounding == note) - 1)
}

// Holds the note that's sounding at `beat` for one beat more.
pub fn Part.linger(edit self, beat: Int) {
  require 0 <= beat < @order.size
  claim @notes == old @notes and @order.size == old @order.size + 1

  // What has been played stays as it was, and the rest comes exactly one beat later.
  claim every earlier in 0..=beat { @order[earlier] == (old @order)[earlier] }
  claim every later in beat + 1..@order.size { @order[later] == (old @order)[later - 1] }

  @order.insert(beat + 1, @order[beat])
}

// Holds the note that's sounding at `beat` for one beat less.
pub fn Part.shorten(edit self, beat: Int) {
  require @is_wait(beat + 1)
  claim @notes == old @notes and @order.size == old @order.size - 1

  // What has been played stays as it was, and the rest comes exactly one beat sooner.
  claim every earlier in 0..=beat { @order[earlier] == (old @order)[earlier] }
  claim every later in beat..@order.size { @order[later] == (old @order)[later + 1] }

  _ = @order.remove(beat + 1)
}

// The same part as far as `beat`, with no waits from there on.
pub fn Part.rushed_from(self, beat: Int) -> Part {
  require 0 <= beat < @order.size
  claim result.notes == @notes and beat < result.order.size <= @order.size
  claim every earlier in 0..=beat { result.order[earlier] == @order[earlier] }
  claim every other: Int { result.is_wait(other) == (other <= beat and @is_wait(other)) }

  note = @order[beat]
  Part {
    notes: @notes,
    order: List.filled_by(beat + @notes.size - note, at => if at <= beat {
      @order[at]
    } else {
      note + at - beat
    }),
  }
}
