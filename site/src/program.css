nav { display: flex; gap: 0.25rem; }

.scene {
  display: grid;
  gap: 0;
  place-content: center;
  width: 2.9rem;
  height: 2.9rem;
  padding: 0;
  border-radius: 0.8rem;
  font-size: 0.68rem;
  line-height: 1.1;
  text-align: center;
}

.scene > span { font: 700 1.1rem/1.1 var(--font-heading); font-variant-numeric: lining-nums; }
.scene:hover { background: #2b214214; }
.scene[aria-current="true"] { background: var(--ink); color: var(--paper); }

.tunes { display: flex; }

/* Where there's room, Usual tunes is balanced by as much space on the left. New tunes then stays under
   the mouse for another click. */
@media (min-width: 920px) {
  .usual { width: 8rem; }
  :global(footer):has(.usual) { padding-left: 8rem; }
}

p { margin: 0; font-size: 0.95rem; color: var(--soft-ink); }

@media (max-width: 600px) {
  nav { width: 100%; }
  .scene { flex: 1; width: auto; min-width: 0; }
}
