.score {
  --playhead: max(22cqw, 6rem);
  --score-width: calc(var(--aspect) * var(--score-height));
  container-type: inline-size;
  overflow: clip;
  border-radius: 22px;
  background: linear-gradient(#2b2142, var(--night));
  box-shadow: 0 18px 40px -22px var(--night);
  user-select: none;
}

.sheet { position: relative; }

/* With this padding, a beat that's brought into view comes to the middle. */
.window { overflow: auto hidden; scroll-padding-inline: calc(50% - 1.5rem); scrollbar-color: #8d7fb0 transparent; }

.window > svg {
  display: block;
  width: var(--score-width);
  height: var(--score-height);
  max-width: none;
  margin-inline: auto;
}

.rolling .window > svg { margin-inline: var(--playhead) 0; will-change: translate; }

/* This also shades what has been played. */
.playhead {
  position: absolute;
  inset: 0 auto 0 0;
  width: var(--playhead);
  border-right: 2px solid #fff7e8cc;
  background: linear-gradient(to right, #1d1730e6, #1d173000);
}

/* The sounding beat's mark rolls half a beat past the playhead, so the label leaves it room. */
.playhead span {
  position: absolute;
  inset: 88.4% calc(0.13 * var(--score-height)) 0 0;
  display: grid;
  place-content: center end;
  font-size: clamp(0.68rem, 1.5vw, 0.85rem);
  line-height: 1.05;
  text-align: end;
  color: #d8d0ee;
}

.rolling .window { overflow: clip; background: linear-gradient(transparent 88.4%, #ffffff12 0); }

text { font-size: 14px; font-weight: 700; text-anchor: middle; dominant-baseline: central; }

.clarinet { color: var(--clarinet); }
.bassoon { color: var(--bassoon); }
.harmony { color: var(--harmony); }
.sigh { color: var(--sigh); }
.clash { color: var(--clash); }
.alone { color: #a79cc4; }

.bar path { stroke: #ffffff38; stroke-width: 1.5; }
.bar text { fill: #c9c0e4; font-size: 17px; font-weight: 400; }

.slip { color: var(--slip); }
.from { color: var(--paper); }
:is(.slip, .from) rect { fill: currentColor; }
:is(.slip, .from) text { fill: var(--night); }
.column { fill-opacity: 0.14; stroke: currentColor; stroke-width: 2; }
.from .column { fill-opacity: 0.07; stroke-dasharray: 6 5; }
.pick { fill: transparent; cursor: pointer; }
@media (hover: hover) { .pick:hover { fill: #ffffff12; } }
.handover { fill: var(--paper); font: italic 700 19px var(--font-heading); }

.cue { fill: var(--paper); }
.cue text { font: italic 700 17px var(--font-heading); }

.note, .cue { transition: translate 0.16s ease-out; }
.note rect { fill: currentColor; transition: width 0.16s ease-out; }
.note path { fill: none; stroke: currentColor; stroke-width: 2.5; opacity: 0.6; }
.note text, .note circle { fill: var(--night); }
.note.now rect { stroke: white; stroke-width: 3; filter: drop-shadow(0 0 9px currentColor); }

.beat, .mark { fill: currentColor; }
.mark.alone { fill: none; stroke: currentColor; stroke-width: 2; }
.glow { opacity: 0.13; transition: opacity 0.5s; }
.sigh .glow { opacity: 0.22; }
.now .glow { opacity: 0.45; transition-duration: 0.05s; }

.bolt, .gap { fill: none; stroke: currentColor; stroke-linecap: round; stroke-linejoin: round; }
.bolt { stroke-width: 3.5; }
.gap { stroke-width: 2; stroke-dasharray: 1 9; }
.now .bolt { stroke-width: 6; filter: drop-shadow(0 0 8px currentColor); }

/* Forced colors would take away the dark sheet, but leave the pale notes and words that are on it. */
@media (forced-colors: active) {
  .score { forced-color-adjust: none; background: var(--night); box-shadow: none; }
  .playhead { background: none; }
  .now .glow { opacity: 0.3; }
}

.legend {
  display: flex;
  flex-wrap: wrap;
  justify-content: center;
  gap: 0.3rem 1.3rem;
  margin: 0.7rem 0 0;
  padding: 0;
  font-size: 0.82rem;
  color: var(--soft-ink);
}

.legend li { display: flex; align-items: center; gap: 0.4rem; margin: 0; }
.legend svg { width: 1.3rem; border-radius: 50%; background: var(--night); }

/* On a small screen the legend goes last, to keep the button near the score. */
@media (max-width: 660px) {
  .legend { order: 1; margin-top: 1.2rem; }
}
