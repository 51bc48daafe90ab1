/* Every rule that depends on the window's size is here, and each layout's condition is written once.

   By width, the page is Wide, Narrow or Phone. As it gets lower, it's also Short, and then Very short.
   Whichever it is, the score and the desk fit on the first screen. Layouts add up, and a later one
   overrides an earlier one, so a phone has Narrow's rules too.

   The sheets in src/ draw Wide. They come after this one, so these selectors begin with `main` to
   outweigh theirs. The heights that are added up below are in rem, as measured in Chromium. */

/* WIDE. The puppets and the score share the room that's left by the page's padding (1.8), the header
   (3.9), the map (2), the legend (2), the desk (8.7) and the options (1.9), with 0.7 to spare. */
main {
  --room: calc(100dvh - 21rem);
  --score-height: clamp(215px, 0.68 * var(--room), 450px);
  --puppet-height: clamp(115px, 0.32 * var(--room), 260px);
  padding: 0.9rem max(0.75rem, 50vw - 36rem);
}

/* NARROW. The desk has two rows, with the figures below the big button. It's always as tall as a
   review, so that New tunes doesn't jump up when it ends one. */
@media (width <= 820px) {
  main .desk { grid-template-columns: 1fr 1fr; align-content: start; min-height: 13rem; margin-top: 0.8rem; padding-bottom: 0.8rem; }
  main .middle { grid-area: 1 / 1 / 2 / 3; }
  main .take-back { grid-area: 2 / 1 / 3 / 3; top: calc(100% + 0.6rem); height: 2.75rem; padding-inline: 1.2rem; }
}

/* COMPACT DESK. Narrow and Sideways both have a smaller big button, and smaller figures. */
@media (width <= 820px), (height < 500px) {
  main .big { height: 4.5rem; font-size: 1.5rem; }
  main .figure strong { font-size: 1.6rem; }
  main .tokens { flex-wrap: nowrap; gap: 1px; max-width: 42vw; }
  main .tokens svg { width: 1.6rem; height: 1.6rem; min-width: 0; flex: 0 1 auto; }
}

/* PHONE. The quarrels' numbers fill a row, and the puppets' words go above them. The room is what's
   left by the top padding (0.9), the header (6.6), those words (5.2), the map (2) and the desk down to
   the foot of Take back a wait (12.5 at 390 px wide), with 0.8 to spare. The options may be below the
   first screen. */
@media (width <= 600px) {
  main {
    --room: calc(100dvh - 28rem);
    --score-height: clamp(215px, 0.72 * var(--room), 310px);
    --puppet-height: clamp(90px, 0.28 * var(--room), 170px);
  }

  main nav { width: 100%; }
  main .scene { flex: 1; width: auto; min-width: 0; }
  main .stage { grid-template: "left right" 5.2rem "pair pair" / 1fr 1fr; column-gap: 0.7rem; align-items: end; }
  main .speech { padding: 0.35em 0.6em 0.45em; font-size: min(0.92rem, 3.8vw); }
  main .desk { min-height: 16.5rem; }
}

/* LOW PHONE. There's no room for the puppets' words above them, so those go beside them again. */
@media (width <= 600px) and (height < 730px) {
  main .stage { grid-template: "left pair right" var(--puppet-height) / minmax(0, 1fr) auto minmax(0, 1fr); column-gap: 0; align-items: center; }
  main .pair { margin-inline: -1rem; }
  main .speech { font-size: min(0.92rem, 3.3vw); }
}

/* SHORT. The puppets and the legend go below the options. Narrow's taller desk needs that sooner. */
@media (height < 620px), (width <= 820px) and (height < 640px) {
  main :is(.stage, .legend) { order: 1; margin-top: 1.2rem; }
  main > header { margin-bottom: 0.5rem; }
}

/* VERY SHORT. The header goes below the options too, and sooner on a phone, where it's taller. The
   score has what's left by the top padding (0.4), the map (2) and the desk down to the foot of its
   figures (10.5 on the narrowest phone, where their words wrap), with 0.4 to spare. */
@media (height < 500px), (width <= 600px) and (height < 560px) {
  main { --score-height: clamp(105px, 100dvh - 13.3rem, 310px); padding-top: 0.4rem; }
  main > header { order: 1; margin-top: 1.2rem; }
}

/* SIDEWAYS. Very short, but wider than a phone that's upright. The desk has one row, and a review's
   buttons reach under the figures on either side. The score has what's left by the top padding (0.4),
   the map (2) and that row (6.9). */
@media (height < 500px) and (width > 600px) {
  main { --score-height: clamp(120px, 100dvh - 9.3rem, 310px); }

  main .desk { grid-template-columns: 8rem minmax(0, 1fr) 8rem; align-content: normal; align-items: start; column-gap: 0.5rem; min-height: 6.5rem; margin-top: 0.4rem; padding-bottom: 0; }
  main .middle { grid-area: 1 / 2; }
  main .take-back { grid-area: 1 / 3 / 2 / 4; top: 3.1rem; height: 2.25rem; padding-inline: 0.7rem; }
  main .figure { font-size: 0.8rem; }
  main .tokens { max-width: 8rem; }

  main .paused:has(p) { display: grid; grid-template-columns: max-content auto; justify-items: center; gap: 0.2rem 0.6rem; }
  main .paused:has(p) .big { grid-row: span 2; padding-inline: 1.2rem; }
  main .paused p { font-size: 0.82rem; }

  main .review { grid-template-columns: minmax(0, 1fr); gap: 0; }
  main .review h2 { font-size: 1.25rem; }
  main .review p { min-height: 1.5rem; font-size: 0.82rem; line-height: 1.2; }
  main .choices { width: max-content; }
}

/* The rest aren't layouts. Each adjusts one part, at a size of its own. */

/* The legend goes last, to keep the big button near the score. */
@media (width <= 660px) {
  main .legend { order: 1; margin-top: 1.2rem; }
}

/* New tunes has to stay under a finger or the mouse for another go. So Usual tunes, which is 7.5rem
   wide, has its place kept for it, or where there's room, is balanced by as much space on the left. */
@media (width < 920px) {
  main .tunes:not(:has(.usual)) { padding-right: 7.5rem; }
}

@media (width >= 920px) {
  main > footer:has(.usual) { padding-left: 7.5rem; }
}

/* Take back a wait hangs a little below Wide's desk, and these windows have no height to spare for it. */
@media (width > 820px) and ((width < 1200px) or (height < 720px) or (pointer: coarse)) {
  main > footer { margin-top: 0.8rem; }
}
