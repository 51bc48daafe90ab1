main {
  display: flex;
  flex-direction: column;
  min-height: 100dvh;
  background: none;
  color: var(--ink);
  outline: none;
}

header { display: flex; flex-wrap: wrap; align-items: center; justify-content: space-between; gap: 0.5rem 1rem; }
h1 { margin: 0; font-size: clamp(1.6rem, 4vw, 2.3rem); font-style: italic; letter-spacing: -0.02em; }

.premise {
  position: absolute;
  inset: auto 0.8rem clamp(0.3rem, 1.4vw, 1.1rem);
  margin: 0;
  font: italic clamp(0.8rem, 1.8vw, 1.1rem) / 1.15 var(--font-heading);
  color: var(--paper);
  text-align: center;
  pointer-events: none;
}
