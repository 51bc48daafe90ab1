.desk {
  position: relative;
  display: grid;
  grid-template-columns: minmax(9rem, 1fr) minmax(0, 34rem) minmax(9rem, 1fr);
  align-items: center;
  gap: 0.8rem 1rem;
  min-height: 8.2rem;
  margin-block: 0.5rem auto;
}

.middle { display: flex; align-items: center; justify-content: center; gap: 0.5rem; }

.figure { display: grid; justify-items: center; gap: 0.2rem; font-size: 0.9rem; color: var(--soft-ink); text-align: center; }
.figure strong { font: 700 2.3rem/1 var(--font-heading); font-variant-numeric: lining-nums tabular-nums; color: var(--ink); }

.tokens { display: flex; flex-wrap: wrap; justify-content: center; gap: 0.25rem; width: 100%; max-width: 12.6rem; }
.tokens svg { width: min(2.3rem, 20% - 0.21rem); fill: var(--ink); transition: scale 0.25s, opacity 0.25s; }
.tokens path { fill: none; stroke: var(--ink); stroke-width: 2.4; stroke-linecap: round; }
.coin { fill: var(--clarinet); stroke: var(--ink); stroke-width: 2; }
.spent { scale: 0.7; opacity: 0.2; }

.big {
  display: grid;
  place-content: center;
  gap: 0;
  flex: 0 1 22rem;
  min-width: 0;
  height: 5.2rem;
  border: 2.5px solid var(--ink);
  border-radius: 3rem;
  background: var(--sigh);
  box-shadow: 0 6px 0 var(--ink);
  color: var(--ink);
  font: italic 700 1.7rem/1.2 var(--font-heading);
  text-align: center;
  cursor: pointer;
  -webkit-user-select: none;
  user-select: none;
  transition: translate 0.06s, box-shadow 0.06s, background 0.2s;
}

.big small { font: 0.85rem var(--font-sans); color: inherit; }
.big:focus-visible { outline: 2px dotted var(--ink); outline-offset: -9px; }
.big:active, .held { translate: 0 5px; box-shadow: 0 1px 0 var(--ink); }
.wait { background: var(--clarinet); touch-action: none; }
.next { flex: none; width: 3.4rem; height: 3.4rem; border-radius: 50%; touch-action: manipulation; }
.idle { background: #dfe3e8; }

/* It takes no room of its own, so nothing moves when it comes or goes. */
.take-back {
  position: absolute;
  grid-area: 1 / 3 / 2 / 4;
  top: calc(50% + 2.6rem);
  justify-self: center;
  border: 1.5px solid var(--ink);
  background: var(--clarinet);
  color: var(--ink);
  white-space: nowrap;
  user-select: none;
  touch-action: none;
}

.take-back[aria-disabled="true"] { background: none; }

button:has(> .label) { position: relative; }
.label { display: none; position: absolute; top: 100%; margin-top: 0.4rem; font-size: 0.82rem; color: var(--ink); white-space: nowrap; }
:focus-visible > .label { display: block; }

.paused { display: flex; flex: 1; flex-wrap: wrap; align-items: center; justify-content: center; gap: 0.8rem 0.6rem; }
.paused p { margin: 0; font-size: 0.92rem; color: var(--soft-ink); text-align: center; }
