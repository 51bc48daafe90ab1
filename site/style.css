@import "stet/look";
@import "./layout.css";

@palette { color: #4b3580; gray: warm }

:root {
  --night: #1d1730;
  --ink: #2b2142;
  --soft-ink: #5d5172;
  --paper: #fdf5e6;
  --clarinet: #8fd3ff;
  --bassoon: #ffab70;
  --harmony: #7fe3b4;
  --sigh: #ffd75e;
  --clash: #ff5d73;
  --slip: #eba6ff;
  --radius: 12px;
  --font-heading: "Iowan Old Style", "Palatino Linotype", Palatino, Georgia, serif;
}

body { background: var(--paper); color: var(--ink); }

/* The words that are drawn on the score. */
text { font-size: 14px; font-weight: 700; text-anchor: middle; dominant-baseline: central; }

@media (prefers-reduced-motion: reduce) {
  *, ::before, ::after { animation: none !important; transition: none !important; }
}
