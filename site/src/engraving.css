.clarinet { color: var(--clarinet); }
.bassoon { color: var(--bassoon); }

.bar path { stroke: #ffffff38; stroke-width: 1.5; }
.bar text { fill: #c9c0e4; font-size: 17px; font-weight: 400; }

.slip { color: var(--slip); }
.takeover { color: var(--paper); }
:is(.slip, .takeover) rect { fill: currentColor; }
:is(.slip, .takeover) text { fill: var(--night); }
.column { fill-opacity: 0.14; stroke: currentColor; stroke-width: 2; }
.takeover .column { fill-opacity: 0.07; stroke-dasharray: 6 5; }
.takeover-notice { fill: var(--paper); font: italic 700 19px var(--font-heading); }

.cue { fill: var(--paper); }
.cue text { font: italic 700 17px var(--font-heading); }

.note, .cue { transition: translate 0.16s ease-out; }
.note rect { fill: currentColor; transition: width 0.16s ease-out; }
.note path { fill: none; stroke: currentColor; stroke-width: 2.5; opacity: 0.6; }
.note text, .note circle { fill: var(--night); }
.note.now rect { stroke: white; stroke-width: 3; filter: drop-shadow(0 0 9px currentColor); }
