.score {
  --playhead: max(22cqw, 6rem);
  --score-width: calc(var(--aspect) * var(--score-height));
  container-type: inline-size;
  overflow: clip;
  border-radius: 22px;
  background: linear-gradient(#2b2142, var(--night));
  box-shadow: 0 18px 40px -22px var(--night);
  user-select: none;
}

.sheet { position: relative; }

/* With this padding, a beat that's brought into view comes to the middle. */
.window { overflow: auto hidden; scroll-padding-inline: calc(50% - 1.5rem); scrollbar-color: #8d7fb0 transparent; }

.window > svg {
  display: block;
  width: var(--score-width);
  height: var(--score-height);
  max-width: none;
  margin-inline: auto;
}

.rolling .window > svg { margin-inline: var(--playhead) 0; will-change: translate; }

/* This also shades what has been played. */
.playhead {
  position: absolute;
  inset: 0 auto 0 0;
  width: var(--playhead);
  border-right: 2px solid #fff7e8cc;
  background: linear-gradient(to right, #1d1730e6, #1d173000);
}

/* The sounding beat's mark rolls half a beat past the playhead, so the label leaves it room. */
.playhead span {
  position: absolute;
  inset: 88.4% calc(0.13 * var(--score-height)) 0 0;
  display: grid;
  place-content: center end;
  font-size: clamp(0.68rem, 1.5vw, 0.85rem);
  line-height: 1.05;
  text-align: end;
  color: #d8d0ee;
}

.rolling .window { overflow: clip; background: linear-gradient(transparent 88.4%, #ffffff12 0); }

/* Forced colors would take away the dark sheet, but leave the pale notes and words that are on it. */
@media (forced-colors: active) {
  .score { forced-color-adjust: none; background: var(--night); box-shadow: none; }
  .playhead { background: none; }
}
