main {
  /* The puppets and the score share the height that the header and the controls leave. */
  --room: calc(100dvh - 21rem);
  --score-height: clamp(215px, 0.68 * var(--room), 450px);
  --puppet-height: clamp(115px, 0.32 * var(--room), 260px);
  display: flex;
  flex-direction: column;
  min-height: 100dvh;
  padding: 0.9rem max(0.75rem, 50vw - 36rem);
  background: none;
  color: var(--ink);
  outline: none;
}

header { display: flex; flex-wrap: wrap; align-items: center; justify-content: space-between; gap: 0.5rem 1rem; }
h1 { margin: 0; font-size: clamp(1.6rem, 4vw, 2.3rem); font-style: italic; letter-spacing: -0.02em; }

.premise {
  position: absolute;
  inset: auto 0.8rem clamp(0.3rem, 1.4vw, 1.1rem);
  margin: 0;
  font: italic clamp(0.8rem, 1.8vw, 1.1rem) / 1.15 var(--font-heading);
  color: var(--paper);
  text-align: center;
  pointer-events: none;
}

@media (max-width: 600px) {
  main {
    --room: calc(100dvh - 28rem);
    --score-height: clamp(215px, 0.72 * var(--room), 310px);
    --puppet-height: clamp(90px, 0.28 * var(--room), 170px);
  }
}

/* The score and the desk always fit on the first screen. As it gets shorter, the puppets and the
   legend go below the options, and then the header does. */
@media (height < 620px), (width <= 820px) and (height < 640px) {
  main > :global(:is(.stage, .legend)) { order: 1; margin-top: 1.2rem; }
  header { margin-bottom: 0.5rem; }
}

@media (height < 500px), (width <= 600px) and (height < 560px) {
  main { --score-height: clamp(105px, 100dvh - 13.3rem, 310px); padding-top: 0.4rem; }
  header { order: 1; margin-top: 1.2rem; }
}

/* Here the desk has only one row. */
@media (height < 500px) and (width > 600px) {
  main { --score-height: clamp(120px, 100dvh - 9.3rem, 310px); }
}
