# Let Me Finish

Let Me Finish is a musical puzzle that you play in a browser. A bassoon and a clarinet are quarreling. Their
tunes were a pleasant duet, until the clarinet stopped waiting its turn. Hold it back at the right moments
and the clashes turn into harmony, the duet plays back, and the bassoon gets to finish its sentence.

The page composes its own tunes and synthesizes its own sound. It's written in Stet.

## Run it, and win the first quarrel

Run this in the project's folder, and open the address that it prints.

    stet run --watch

The clarinet's notes are the upper line of the score, and the bassoon's are the lower. A red bolt between
them is a clash. You have two *waits* to spend, and each makes the clarinet stay on its note for one more
beat. Beats are counted from 1.

1. Set **Pace** to **Beat by beat**, so that the music waits for you, and click **Start**.
2. Press → three times to reach beat 4, and press Space to wait there.
3. Press → six times to reach beat 10, and press Space again.
4. Press → eight times to reach the end.

The page says "Perfect harmony", gives you 200 points and three stars, and plays the duet back.

## The rules

### Waits, points and stars

- **Hold Space, or the big button,** and the clarinet lingers on its note while the bassoon carries on. A
  tap is one beat. A wait is spent only by a press, or by a hold that you're still keeping.
- A wait is on the beat whose note it carries into the next, so two taps on beat 4 are waits on beats 4
  and 5. The waits in the score and the waits left always add up to the quarrel's.
- A beat of **harmony** earns 10 points. Unisons, thirds, fifths, sixths and octaves are harmony. They go
  by ear, in semitones, so F over G♯ is a sixth, though it's written as a seventh.
- A **sigh** earns 25 points. It's a clash that resolves downward by a step. The step has to be the
  clarinet's, or else the bassoon's under a clarinet note that stays.
- Any other clash is **sour** and earns nothing, and so is a beat where the bassoon is left alone.
- Halve the sour beats for one star, which is meant to be easy. Leave none for two, which is **peace**.
  Match the original duet's points as well for three. Any waits that do it will count, whether or not
  they're the original's.
- The **preview** is the row "If you wait now" along the bottom of the score. It shows what a wait would do
  to the sounding beat and to those ahead. A wait can make or spoil a sigh that's already sounding.

### Taking back a wait

- During play, **Backspace** or **Take back a wait** takes back the latest wait. It leaves no trace, and can
  be spent again. The music carries straight on, and so does a hold, which waits as the beat ends.
- **A wait can be taken back until its beat is over.** From then on it has been heard, and only a retake
  mends it. After two taps on beat 4, you can take back both during beat 4, only the second during beat 5,
  and neither after that. So a wait that a hold spends as a beat ends can't be taken back. Nor can one that
  a retake kept, even in its lead-in.
- The button is dimmed when there's no wait to take back. Outside play there's no button, and Backspace
  does nothing.

### Slips and retakes

- **The slip** is the first beat on which waiting, or not waiting, left no way to any peace. With two stars,
  it's the first that left no way to three. Three stars have none. The review at the end tells it, and the
  score marks it and comes to rest with it in view, even after another beat was picked.
- A pause tells of a slip too, if it lost peace and its beat is over. In a lead-in, the beats that are over
  are those before the one that's sounding, or is first to sound. Nothing tells of a slip while you play.
- A button such as **Take it from beat 11** begins a **retake**, in which you take over on that beat. It
  keeps your waits on earlier beats and gives back the rest. It's judged, saved and played back whole. Try
  again and Start over go from the top.
- At a clocked pace, a retake has the count-in, and then a **lead-in** of up to four beats as you played
  them. Through those, a press spends nothing and there's no preview. The points count up to those that your
  beat begins with. Beat by beat opens on your beat.
- In a review you can **pick** any beat on which the clarinet played, and retake from there. A pick lasts
  until the review is left.

### Quarrels, options and what's saved

- There are seven quarrels, and choosing one stops the music. **New tunes** composes the one that's showing
  afresh, and **Usual tunes** then brings its usual ones back. While the page is open, each quarrel keeps
  its tunes until you ask for others.
- The address names the tunes that are showing, so it gives a friend the same ones. A reload keeps only
  those tunes. Changing the quarrel or its tunes adds nothing to the browser's history.
- **Show cues** marks the original's waits. Once you set it, it stays so while the page is open. Until
  then, only the first quarrel opens with cues, and only until it has a star.
- Slow, Normal and Fast are the clocked paces. **Beat by beat** has no clock, and → or Next beat goes on.
- Your stars, the pace and the sound switch are kept in the browser. A saved best that isn't 0, 1, 2 or 3
  counts as none, and the other quarrels keep theirs.

### The score and the sound

- The score has numbered bars, in three for a waltz and four for a march. **The map** below it shows every
  beat's *verdict*, which is harmony, a sigh, a clash or the bassoon left alone. It also shows the slip once
  it's told, and the part that's in view.
- When the score is at rest, a click on the map brings that place into view. A paused score isn't at rest,
  and stays at its playhead.
- A bell rings as a sigh resolves. It stops when the instruments do, whatever stops them, and doesn't come
  back on resuming. Only the hall's echo lingers.

### Keys, touch and screen readers

- Escape pauses the music, or stops a playback. So does leaving the window.
- Backspace and its button take back one wait for each press, however long they're kept down.
- To pick a beat, click it on the resting score, or Tab to the line at the score's foot and use ←, →, Home
  and End. The arrows pick nothing elsewhere, so one → too many at the end of Beat by beat does no harm.
- Opening the Pace menu, or the browser's own with a right click, ends a key's hold, and the music carries
  on. So do ↑ and ↓ on Pace, which open it on a Mac.
- While one finger holds the big button, another can tap Next beat, Pause, Start over or Take back a wait.
  Each tap acts once, and Pause and Start over end the hold. Lifting a finger presses nothing that has
  appeared under it.
- A double tap on a button that the big Hold to wait replaces, such as Resume, spends a wait, which can be
  taken back like any other.
- An icon button shows its label while the keyboard is on it.
- In Beat by beat, a screen reader hears the **forecast**. That's the next beat's verdict, with and without
  a wait, and the sounding beat's too if a wait would change it. At that pace, each wait that's spent or
  taken back is announced with the number left, such as "2 waits left".

### Screens

- Before Start and during play, the whole height of the score, the big button and the count of waits fit on
  the screen, and no control overlaps another. At 1280 by 800 and 390 by 800, so do all the buttons for
  playing and reviewing. On an upright phone, the options and sometimes a review's points may be further down.
- On a short screen the puppets and the legend go below the options. On a shorter one, such as a phone held
  sideways, so do the title and the quarrels' numbers.
- The page scrolls back to the score when play starts or resumes, when another quarrel is chosen, and when
  the window's width changes, as it does when a phone is turned.
- New tunes stays still when it's tapped, and the big button stays still as Take back a wait is lit.
- With forced colors, a star that's won is solid and one that isn't is hollow. The score keeps its own
  colors on its dark sheet, in the light theme too.

## What's proved, and what's only tested

    stet prove             # proves the claims
    stet test              # runs the tests
    stet test --scripts    # also listens to and looks at the built page, with Python 3 and Chromium

The rules on the left are proved, for any tune and any presses. No proof covers the page itself: how it
reads keys and touches, and what it draws, plays and saves. The right column names that part of each rule.

| Proved | Where, in site/src | Only tested |
|-|-|-|
| The clarinet's part has all its notes, in their original order, and ends no later than the bassoon's. | part, performance | That the page goes through each beat of it. |
| A wait adds exactly one whole beat to the note that's sounding, and the rest comes one beat later. No beat that's over changes. A hold waits as each beat ends, unless a tap has already made that wait. A wait is refused just when none is left, the clarinet is silent, or a retake hasn't reached its beat. | performance | That keys, clicks and touches become those taps and holds, when a hold ends, and that a second press during one spends nothing. |
| Taking back a wait removes the latest and no other, just when the rules allow it, and changes no note that has begun. The verdicts, points, stars and slip are then those that the other waits earn alone. The waits always add up. | performance | That Backspace and the button do it, that the sound and a hold carry on, and that the page shows it. |
| The preview has just the verdicts that a wait would bring, and there's one whenever the player can wait. | performance | That each is drawn under its own beat, and what the forecast says. |
| Harmony and sighs are judged as the rules say, from the notes that sound together. A step is one or two semitones. | harmony | |
| On each beat, the notes that are chosen to sound are the ones that are judged. The clarinet ties a note over just when it waits, and the bassoon whenever its pitch repeats. | sounding | That they reach the synthesizer, and come out at those pitches. |
| Points and stars are given as the rules say. | scoring | Showing them. |
| Recording one quarrel's stars keeps its best, and changes no other's. A best is the saved number if that's from 0 to 3, and otherwise none. | progress | That they're recorded for the quarrel that was played, saved even with two tabs, read back and shown. |
| Every quarrel has a clash if you never wait. It comes from a duet in which each clash is a sigh and the two finish together. | quarrel | That the composer finds such a duet. |
| The player's own moves can restore that duet exactly, with the waits that are given. That earns three stars, and never waiting earns none. | restoring | That the cues stand over the notes to wait on. |
| The slip is never wrong. Keep your earlier waits and do as it says, and peace, or the third star, can still be reached. After what you did on that beat, it couldn't be. | slip, prospects and proofs/ | Its wording, and its marks on the score and the map. |
| A finished performance has a slip unless it has three stars, and with two it's about the third. An unfinished one has a slip just when the beats that are over have lost peace. | slip | That it's told in a review and a pause, and never during play. |
| A retake keeps the waits, notes and verdicts before its beat, and gives back the other waits. No later press changes those verdicts. It earns what the same waits do from the top. | performance | That the button retakes the beat that it names, the lead-in, and which beats can be picked. |
| A stutter skips no beat, since one frame moves the music on by at most a third of one, at any pace and in the playback. At ten frames a second or more, it keeps time. | pulse, and the tempos in metronome | That the page counts each frame at the right tempo, and moves on when a beat is up. |

Nothing else is proved. These are the main tests of the rest.

- game.tests and choosing.tests play the page beside plain models. They check that the same note is lit,
  heard and held, and that the tunes, the address and Show cues change only when they should.
- After each event, the page tests check the `tested claim`s in game.stet. The performance has to be of the
  quarrel that's showing, be reviewed only once it's over, and have a pick only in its review.
- program.tests pins five addresses' tunes. The composer's tests check that tunes keep to their ranges and
  end at home.
- screens.tests draws windows from 320 by 320 to 1420 by 850, and site/test/contrast.py reads the built
  page's pixels. Touches and forced colors are Chromium's emulated ones, and no real screen reader was tried.
- The other scripts in site/test listen to the built page. listen.py checks its pitches, ties, ticks, bells
  and silences, and that it doesn't clip. silence.py stops it in each way while a bell rings, retake.py
  hears a lead-in, and taking_back.py takes waits back. Their clock is simulated, so they wouldn't hear a real
  device's delay or dropouts. No test judges the timbre, or whether a tune is beautiful.

Each duet that the composer writes is checked as the page runs. It has to have a sigh and enough clashes,
and in the first three quarrels, waiting just before each sour beat has to settle it. The composer tries
again if not, and would panic after 1,000 failures in a row.

## Limits

- Stet's pages are experimental, and this one has only been tried in Chromium.
- The page makes no allowance for slow speakers, such as wireless headphones. A wait holds the note that's
  lit, and the one that's heard may lag behind it. Beat by beat is the pace for those.
- In a narrow desktop window, the score's scroll bar can touch the opening sentence.
- A window of 620 by 1100 scrolls a little sideways.
- A key that's let go while Command is down hasn't been tried on a Mac.

## The code

The code is in site/src, and counts beats from 0. `stet release` writes the site to site/dist.

- **The rules** are in harmony, part, quarrel, performance, scoring, restoring, slip with prospects,
  sounding, pulse and progress. The lemmas about slips are in proofs/.
- **The tunes** are composed by keys, ground (the bassoon), melody (the clarinet), composer and scenes.
- **The state** is led by game, which has the performance, its phase and the moves. The rest is in tunes,
  cues, bests, settings, pick, holding, playback and metronome. holding says every way that a hold ends.
- **The sound** of a beat goes from sound to speaker and reeds.
- **The page** is app, with program, stage, puppets, review, options and help. The desk is controls with
  forecast, while keyboard and pressing hear the player. The score's window is score with scrolling, and it
  holds engraving with notation and marks, minimap and picker.
- **The layouts** are all in site/layout.css, which says when each applies.
- **The tests** share playing.tests, reading.tests, listening.tests and samples.tests. The scripts share
  site/test/harness.

The page uses Stet's look, icons, dialog and list_keys. It leaves out widgets/shortcuts, which hears a key's
press but not its release; widgets/tabs, whose arrow keys would change the quarrel in the middle of a
performance; extra/zoomable, which opens on the whole picture and has no map, where the score only scrolls
sideways; extra/undo, which brings back a whole earlier value, and so would move the playhead back; and
widgets/tooltips, which takes Escape for itself while a tip shows, so the music wouldn't pause.
