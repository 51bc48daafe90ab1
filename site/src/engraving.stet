// What's drawn on the score: both lines, and how they get on at each beat.
import ./ground { Meter }
import ./harmony { Pitch, Verdict }
import ./keys { note_name }
import ./marks { Bond, Mark }
import ./notation {
  Span, Voice, bassoon_spans, beat_width, clarinet_spans, height, middle_of, ruler_height,
}
import ./part { Part }
import ./performance { Performance }

// Once the clarinet has finished, a beat's mark is drawn at this pitch: C5, near the middle of its
// lane.
const rest_pitch: Pitch = 72

// `takeover` is a retake's beat, and `preview` has the verdicts that a wait would bring.
pub view Engraving(
  performance: Performance,
  meter: Meter,
  lit_beat: Int?,
  slip: Int?,
  takeover: Int?,
  cues: [Int],
  preview: List<Verdict>?,
) {
  <Bars beats={performance.bassoon.size} meter={meter}/>
  <Flags slip={slip} takeover={takeover} is_lead_in={performance.beat < performance.takeover}/>
  <Lines performance={performance} lit_beat={lit_beat}/>
  <Cues clarinet={performance.clarinet} waits_by_note={cues}/>
  if preview is some(verdicts) {
    <Preview verdicts={verdicts} sounding_beat={performance.beat}/>
  }
}

view Bars(beats: Int, meter: Meter) {
  for bar in 0..beats.ceil_div(meter.written_beats) {
    first = bar * meter.written_beats
    <g class="bar" transform="translate({first * beat_width} {-ruler_height})">
      <path d="M 0 8 V {height - 32}"/>
      <text x={middle_of(0)} y="17">{first + 1}</text>
    </g>
  }
}

view Flags(slip: Int?, takeover: Int?, is_lead_in: Bool) {
  if slip is some(beat) { <Flag class="slip" beat={beat} word="Slip"/> }
  if takeover is some(beat) {
    <Flag class="takeover" beat={beat} word="From"/>
    if is_lead_in {
      <text class="takeover-notice" x={middle_of(beat)} y={height - 24}>"You take over here"</text>
    }
  }
}

// Singles out a beat.
view Flag(beat: Int, word: Str, ...g) {
  <g data-beat={beat} transform="translate({beat * beat_width} {-ruler_height})" ...>
    <rect class="column" x="2" y="5" width={beat_width - 4} height={height - 17} rx="11"/>
    <rect y="5" width={beat_width} height="24" rx="8"/>
    <text x={middle_of(0)} y="17">"{word} {beat + 1}"</text>
  </g>
}

view Lines(performance: Performance, lit_beat: Int?) {
  live high_line = performance.clarinet.line()

  for beat, verdict in performance.verdicts() key beat {
    <Bond
      id="beat-{beat}"
      class.now={beat == lit_beat}
      data-beat={beat}
      transform="translate({middle_of(beat)} 0)"
      verdict={verdict}
      top={Voice.clarinet.y(@high_line.get(beat) else rest_pitch) + 16}
      bottom={Voice.bassoon.y(performance.bassoon[beat]) - 16}
    />
  }
  <Melody voice={:bassoon} spans={bassoon_spans(performance.bassoon)} lit_beat={lit_beat}/>
  <Melody voice={:clarinet} spans={clarinet_spans(performance.clarinet)} lit_beat={lit_beat}/>
}

view Melody(voice: Voice, spans: [Span], lit_beat: Int?) {
  <g class={voice.name}>
    for index, span in spans key index {
      <Note
        voice={voice}
        span={span}
        previous={spans.get(index - 1)?.pitch}
        is_lit={lit_beat is some(beat) and span.covers(beat)}
      />
    }
  </g>
}

view Note(voice: Voice, span: Span, previous: Pitch?, is_lit: Bool) {
  y = voice.y(span.pitch)

  <g class="note" class.now={is_lit} style.translate="{span.start * beat_width}px {y}px">
    if previous is some(pitch) {
      drop = voice.y(pitch) - y
      <path d="M -10 {drop} C 4 {drop} -4 0 10 0"/>
    }
    <rect x="10" y="-12" width={span.beats * beat_width - 20} height="24" rx="12"/>
    <text x={middle_of(0)}>{note_name(span.pitch)}</text>
    if voice == :clarinet {
      for wait in 1..span.beats { <circle cx={middle_of(wait)} r="4"/> }
    }
  </g>
}

// `waits_by_note` says how many waits to suggest for each of the clarinet's notes.
view Cues(clarinet: Part, waits_by_note: [Int]) {
  for index, span in clarinet_spans(clarinet) key index {
    waits = waits_by_note.get(index) else continue
    if waits == 0 { continue }
    <g
      class="cue"
      data-beat={span.start}
      style.translate="{middle_of(span.start)}px {Voice.clarinet.y(span.pitch) - 17}px"
    >
      <path d="M -5 -7 H 5 L 0 0 Z"/>
      <text y="-17">
        if waits == 1 { "wait" } else { "wait ×{waits}" }
      </text>
    </g>
  }
}

// A row along the bottom, which shows what a wait would do to the sounding beat and those ahead.
view Preview(verdicts: [Verdict], sounding_beat: Int) {
  <g class="preview">
    for beat in sounding_beat..verdicts.size {
      <g data-beat={beat} transform="translate({middle_of(beat)} {height - 24})">
        <Mark verdict={verdicts[beat]}/>
      </g>
    }
  </g>
}
