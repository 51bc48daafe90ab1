// The score: both lines, and how they get on at each beat.
import ./ground { Meter }
import ./harmony { Pitch, Verdict }
import ./keys { note_name }
import ./minimap { Minimap }
import ./notation {
  Span, Voice, bassoon_spans, beat_width, clarinet_spans, height, middle_of, ruler_height, zigzag,
}
import ./performance { Performance }
import ./pulse { Pulse }
import ./scoring { sigh_bonus, sour_beats }

// With a `beat`, the score rolls past a playhead. Without one it lies still, to be read.
// `cues` says how many waits to suggest for each of the clarinet's notes.
pub view Score(
  performance: Performance,
  meter: Meter,
  beat: Int?,
  pulse: Pulse,
  cues: [Int],
  slip: Int?,
  picked: Int?,
  on.pick: Int,
  children: view(),
) {
  live beats = performance.bassoon.size
  live sounding = if performance.is_counting_in() { -1 } else { beat else -1 }
  live position = beat.map(whole => F64(whole) + pulse.fraction) else 0.0
  live is_rolling = beat is not none
  live outlook = if @is_rolling { performance.verdicts_after_wait() } else { none }
  live sour = sour_beats(performance.verdicts())

  // A retake's beat is marked until it has gone by, and a pick is unless it's the slip.
  live from: Int? = if performance.takeover > 0 and performance.beat <= performance.takeover {
    performance.takeover
  } else if picked != slip {
    picked
  } else {
    none
  }

  var scrolled = 0.0

  fn come_to_rest() {
    @scrolled = 0.0
    if (if slip is none { picked } else { slip }) is some(place) { visit(place) }
  }

  fn visit(place: Int) {
    if not @is_rolling { bring_into_view(place) }
  }

  <div
    id="score"
    class="score"
    class.rolling={@is_rolling}
    style.--aspect={F64(@beats * beat_width) / F64(ruler_height + height)}
  >
    <div class="sheet">
      // The key puts the scroll bar back at the start when the score begins to roll, or a review is
      // left.
      <div
        class="window"
        key={(@is_rolling, performance.is_over())}
        on.mount={come_to_rest()}
        on.scroll={@scrolled = event.left}
      >
        <svg
          viewBox="0 {-ruler_height} {@beats * beat_width} {ruler_height + height}"
          role="img"
          aria-label="The score, with {@sour.with_noun("sour beat", "sour beats")} out of {@beats}"
          style.translate="{-100.0 * @position / F64(@beats)}%"
        >
          <Bars beats={@beats} meter={meter}/>
          <Flags slip={slip} from={@from} is_lead_in={performance.beat < performance.takeover}/>
          <Lines performance={performance} sounding={@sounding}/>
          <Cues spans={clarinet_spans(performance.clarinet)} cues={cues}/>
          if @outlook is some(verdicts) {
            <Outlook verdicts={verdicts} from={performance.beat}/>
          }
          if performance.is_over() and not @is_rolling {
            <Picks beats={performance.clarinet.beats()} on.pick={on.pick(value)}/>
          }
        </svg>
      </div>
      if @is_rolling {
        <div class="playhead">
          if @outlook is not none { <span>"If you wait now"</span> }
        </div>
      }
      children()
    </div>
    <Minimap
      verdicts={performance.verdicts()}
      slip={slip}
      from={@from}
      position={@position}
      scrolled={@scrolled}
      on.visit={visit(value)}
    />
  </div>
}

// The desk fits below the score on any screen, so this shows both.
pub fn show_score() { Window.scroll_into_view("score") }

pub fn bring_into_view(beat: Int) { Window.scroll_into_view("beat-{beat}") }

view Flags(slip: Int?, from: Int?, is_lead_in: Bool) {
  if slip is some(beat) { <Flag class="slip" beat={beat} word="Slip"/> }
  if from is some(beat) {
    <Flag class="from" beat={beat} word="From"/>
    if is_lead_in {
      <text class="handover" x={middle_of(beat)} y={height - 24}>"You take over here"</text>
    }
  }
}

// Singles out a beat.
view Flag(beat: Int, word: Str, ...g) {
  <g data-beat={beat} transform="translate({beat * beat_width} {-ruler_height})" ...>
    <rect class="column" x="2" y="5" width={beat_width - 4} height={height - 17} rx="11"/>
    <rect y="5" width={beat_width} height="24" rx="8"/>
    <text x={middle_of(0)} y="17">"{word} {beat + 1}"</text>
  </g>
}

// These lie over the beats, to take a click. The keyboard has review.Picker.
view Picks(beats: Int, on.pick: Int) {
  for beat in 0..beats {
    <rect
      class="pick"
      role="presentation"
      data-beat={beat}
      x={beat * beat_width}
      y={-ruler_height}
      width={beat_width}
      height={ruler_height + height}
      on.click={on.pick(beat)}
    />
  }
}

view Bars(beats: Int, meter: Meter) {
  for bar in 0..beats.ceil_div(meter.written_beats) {
    first = bar * meter.written_beats
    <g class="bar" transform="translate({first * beat_width} {-ruler_height})">
      <path d="M 0 8 V {height - 32}"/>
      <text x={middle_of(0)} y="17">{first + 1}</text>
    </g>
  }
}

view Lines(performance: Performance, sounding: Int) {
  live high_line = performance.clarinet.line()

  for beat, verdict in performance.verdicts() key beat {
    <g
      id="beat-{beat}"
      class="beat {verdict.name}"
      class.now={beat == sounding}
      data-beat={beat}
      transform="translate({middle_of(beat)} 0)"
    >
      <Bond
        verdict={verdict}
        top={Voice.clarinet.y(@high_line.get(beat) else 72) + 16}
        bottom={Voice.bassoon.y(performance.bassoon[beat]) - 16}
      />
    </g>
  }
  <Melody voice={:bassoon} spans={bassoon_spans(performance.bassoon)} sounding={sounding}/>
  <Melody voice={:clarinet} spans={clarinet_spans(performance.clarinet)} sounding={sounding}/>
}

view Cues(spans: [Span], cues: [Int]) {
  for index, span in spans key index {
    waits = cues.get(index) else continue
    if waits == 0 { continue }
    <g
      class="cue"
      data-beat={span.start}
      style.translate="{middle_of(span.start)}px {Voice.clarinet.y(span.pitch) - 17}px"
    >
      <path d="M -5 -7 H 5 L 0 0 Z"/>
      <text y="-17">
        if waits == 1 { "wait" } else { "wait ×{waits}" }
      </text>
    </g>
  }
}

// A row along the bottom, which shows what a wait would do to the sounding beat and those ahead.
view Outlook(verdicts: [Verdict], from: Int) {
  <g class="outlook">
    for beat in from..verdicts.size {
      <g data-beat={beat} transform="translate({middle_of(beat)} {height - 24})">
        <Mark verdict={verdicts[beat]}/>
      </g>
    }
  </g>
}

// What passes between the two notes of a beat.
view Bond(verdict: Verdict, top: Int, bottom: Int) {
  middle = (top + bottom) / 2

  match verdict {
    :harmony => {
      <rect class="glow" x="-19" y={top} width="38" height={bottom - top} rx="10"/>
      <g transform="translate(0 {middle})"><Mark verdict={verdict}/></g>
    }
    :sigh => {
      <rect class="glow" x="-19" y={top} width="38" height={bottom - top} rx="10"/>
      <g transform="translate(0 {middle - 8}) scale(1.4)"><Mark verdict={verdict}/></g>
      <text y={middle + 16}>"+{sigh_bonus}"</text>
    }
    :clash => <path class="bolt" d={zigzag(top, bottom)}/>
    :alone => {
      <path class="gap" d="M 0 {top} V {bottom}"/>
      <g transform="translate(0 {top - 16})"><Mark verdict={verdict}/></g>
    }
  }
}

// Each verdict has a shape as well as a color.
pub view Mark(verdict: Verdict) {
  <g class="mark {verdict.name}">
    match verdict {
      :harmony => <circle r="5"/>
      :sigh => <path d="M 0 8 C -14 -1 -6 -12 0 -4 C 6 -12 14 -1 0 8 Z"/>
      :clash => <path d="M 3 -10 L -7 2 H -1 L -3 10 L 7 -2 H 1 Z"/>
      :alone => <circle r="6"/>
    }
  </g>
}

view Melody(voice: Voice, spans: [Span], sounding: Int) {
  <g class={voice.name}>
    for index, span in spans key index {
      <Note
        voice={voice}
        span={span}
        previous={spans.get(index - 1)?.pitch}
        is_sounding={span.covers(sounding)}
      />
    }
  </g>
}

view Note(voice: Voice, span: Span, previous: Pitch?, is_sounding: Bool) {
  y = voice.y(span.pitch)

  <g class="note" class.now={is_sounding} style.translate="{span.start * beat_width}px {y}px">
    if previous is some(pitch) {
      drop = voice.y(pitch) - y
      <path d="M -10 {drop} C 4 {drop} -4 0 10 0"/>
    }
    <rect x="10" y="-12" width={span.beats * beat_width - 20} height="24" rx="12"/>
    <text x={middle_of(0)}>{note_name(span.pitch)}</text>
    if voice == :clarinet {
      for wait in 1..span.beats { <circle cx={middle_of(wait)} r="4"/> }
    }
  </g>
}

table caption(verdict: Verdict) -> Str {
  :harmony => "Harmony"
  :sigh    => "Sigh: a clash that steps down to harmony"
  :clash   => "Clash"
  :alone   => "Bassoon left alone"
}

pub view Legend() {
  <ul class="legend">
    for verdict in Verdict.all {
      <li>
        <svg viewBox="-13 -13 26 26" aria-hidden="true"><Mark verdict={verdict}/></svg>
        {caption(verdict)}
      </li>
    }
  </ul>
}
