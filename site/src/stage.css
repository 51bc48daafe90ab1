.stage {
  position: relative;
  isolation: isolate;
  display: grid;
  grid-template: "left pair right" / 1fr auto 1fr;
  align-items: center;
  margin-top: auto;
}

/* A footlight, in the color of their mood. */
.stage::before {
  content: "";
  position: absolute;
  inset: 0;
  z-index: -1;
  background: var(--footlight, #c9c0dc);
  mask: radial-gradient(50% 100% at bottom, #000a, transparent);
  transition: background 0.4s;
}

.cross { --footlight: #ff9aa6; }
.calm { --footlight: #a8e8c8; }
.fond { --footlight: var(--sigh); }

.pair { grid-area: pair; justify-self: center; }
.left { grid-area: left; justify-self: end; }
.right { grid-area: right; justify-self: start; }

.speech {
  max-width: 19rem;
  margin: 0;
  padding: 0.6em 0.9em 0.7em;
  border: 2.5px solid var(--ink);
  border-radius: 1.1em;
  font: italic clamp(0.92rem, 1.9vw, 1.3rem) / 1.25 var(--font-heading);
  animation: speak 0.15s ease-out;
}

.speech small { display: block; font: 700 0.66rem/1.6 var(--font-sans); letter-spacing: 0.1em; text-transform: uppercase; color: inherit; }
.left .speech { border-bottom-right-radius: 2px; background: #ffd2b0; rotate: -1.5deg; }
.right .speech { border-bottom-left-radius: 2px; background: #c8e9ff; rotate: 1.5deg; }

@keyframes speak { from { scale: 0.85; } }
