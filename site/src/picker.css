.pick { fill: transparent; cursor: pointer; }
@media (hover: hover) { .pick:hover { fill: #ffffff12; } }

.picker {
  position: absolute;
  inset: calc(var(--score-height) - 1.65rem) 0 auto;
  width: fit-content;
  margin-inline: auto;
  padding-inline: 0.6rem;
  border-radius: 0.6rem;
  font: italic clamp(0.8rem, 1.8vw, 0.95rem) / 1.3 var(--font-heading);
  color: #d8d0ee;
  pointer-events: none;
}

.picker:focus { outline: 2px solid var(--paper); outline-offset: 0; }
.picker:not(:focus) span { display: none; }
.unseen:not(:focus) { opacity: 0; }
