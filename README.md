# Let Me Finish

A bassoon and a clarinet are quarreling. Their tunes were a pleasant duet, until the clarinet stopped
waiting its turn. Hold it back at the right moments and the clashes turn into harmony, the duet plays
back, and the bassoon gets to finish its sentence.

The page composes its own tunes and synthesizes its own sound. It's written in Stet, whose pages are
experimental, and has only been tried in Chromium.

    stet run --watch    # serves the page
    stet test           # runs the tests
    stet prove          # proves the claims
    stet release        # writes the site to site/dist

## How to play

- **Hold Space, or the big button,** and the clarinet lingers on its note. A tap is one beat. Escape
  pauses. The row along the bottom of the score shows what a wait would do to the beats ahead.
- A beat of **harmony** earns 10 points. A **sigh**, which is a clash that resolves downward by a step,
  earns 25. Any other clash is sour and earns nothing, as is a beat where the bassoon is left alone.
- Halve the sour beats for one star, and leave none for two. Match the original duet's points as well
  for three. Any waits that do it will count, whether or not they're the original's.
- There are seven quarrels. **New tunes** composes one afresh, and the page's address then gives a friend
  the same tunes. **Show cues** marks the original's waits. The pace **Beat by beat** has no clock, and →
  goes on to the next beat.

Stars, the pace and the sound switch are kept in the browser.

## The rules, and what's proved

These are proved, for any tune and any presses.

| Rule | Where, in site/src |
|-|-|
| The clarinet's part has all its notes, in their original order, and ends no later than the bassoon's. | part.stet, performance.stet |
| A wait adds exactly one whole beat to the note that's sounding. What has been played stays as it was, and the rest comes one beat later. The waits can't be overspent. | performance.stet |
| Harmony is judged from the two notes that sound together. No second, fourth, tritone or seventh passes for it. | harmony.stet, sounding.stet |
| A clash is a sigh just when the next beat is harmony, and the clarinet steps down to it, or stays while the bassoon does. A sigh is worth more than plain harmony. | harmony.stet, scoring.stet |
| Every quarrel has a clash, and comes from a duet in which each clash resolves and the two finish together. | quarrel.stet |
| The player's own moves can restore that duet exactly, with the waits that are given. | `restore` in performance.stet |
| The restored duet gets the best ending, and never waiting gets the worst. | scoring.stet |

These are only tested.

- That the composer finds a quarrel. Each duet that it writes is checked, and it would panic after 1,000
  failures in a row.
- That unisons, thirds, fifths, sixths and octaves all count as harmony, and that the points add up.
- That the tunes keep to their ranges and end at home, that each duet has a sigh, and that the first three
  quarrels can be settled just by waiting before each sour beat.
- Everything between the rules and the player: the keys and the pointer, the clock, the drawing, the
  playback, the saved stars, and which notes are sent to the synthesizer.

No test listens to the synthesizer's output, or can say whether a tune is beautiful.

## The code

- **Rules:** harmony, part, quarrel, performance, scoring, sounding and progress.
- **Composing:** keys, ground (the bassoon), melody (the clarinet), composer and scenes.
- **State:** game and settings.
- **Sound:** speaker and reeds.
- **Views:** app, program, stage, puppets, score with notation, controls, review, options and help.

The page uses Stet's look, icons and dialog. It leaves out widgets/shortcuts, which hears a key's press but
not its release; widgets/tabs, whose arrow keys would change the quarrel in the middle of a
performance; and widgets/tooltips, since a `title` is enough for its few icon buttons.
