.map { position: relative; display: flex; height: 1.5rem; margin: 0 0.8rem 0.45rem; cursor: pointer; }

.place { display: grid; place-items: center; flex: 1; min-width: 0; margin-block: 2px; background: #ffffff0d; }
.place svg { width: 100%; height: 0.95rem; }
.clash { background: #ff5d732e; }
.place.takeover { border-radius: 3px; box-shadow: inset 0 0 0 1.5px var(--paper); }

/* On a phone a beat is only a few pixels wide, so the slip stands out of the row. */
.place.slip { position: relative; border-radius: 3px; background: #eba6ff59; box-shadow: 0 0 0 2px var(--slip); }
.slip::before {
  content: "";
  position: absolute;
  bottom: 100%;
  border: 6px solid transparent;
  border-top: 8px solid var(--slip);
  border-bottom: none;
}

/* tan(atan2(a, b)) divides one length by another. */
.in-view {
  --start: calc(var(--position) + 100% * tan(atan2(var(--scrolled), var(--score-width))));
  --share: calc(100% * tan(atan2(100cqw, var(--score-width))));
  position: absolute;
  inset: 0 max(0%, 100% - var(--start) - var(--share)) 0 max(0%, var(--start));
  border: 1.5px solid #fff7e8b3;
  border-radius: 6px;
  background: #ffffff14;
  pointer-events: none;
}

/* A rolling score's position is that of its playhead. */
:global(.rolling) .map { cursor: auto; }
:global(.rolling) .in-view {
  --start: calc(var(--position) - 100% * tan(atan2(var(--playhead), var(--score-width))));
}
