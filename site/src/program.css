nav { display: flex; gap: 0.25rem; }

.scene {
  display: grid;
  gap: 0;
  place-content: center;
  width: min(2.9rem, 6vw);
  height: 2.9rem;
  padding: 0;
  border-radius: 0.8rem;
  font-size: 0.68rem;
  line-height: 1.1;
  text-align: center;
}

.scene > span { font: 700 1.1rem/1.1 var(--font-heading); font-variant-numeric: lining-nums; }
.scene:hover { background: #2b214214; }
.scene[aria-current="true"] { background: var(--ink); color: var(--paper); }

.tunes { display: flex; touch-action: manipulation; }
.usual { width: 7.5rem; }

p { margin: 0; font-size: 0.95rem; color: var(--soft-ink); }
