# Let Me Finish

A bassoon and a clarinet are quarreling. Their tunes were a pleasant duet, until the clarinet stopped
waiting its turn. Hold it back at the right moments and the clashes turn into harmony, the duet plays
back, and the bassoon gets to finish its sentence.

The page composes its own tunes and synthesizes its own sound. It's written in Stet, whose pages are
experimental, and has only been tried in Chromium.

    stet run --watch       # serves the page
    stet test              # runs the tests
    stet test --scripts    # also listens to and looks at the built page, with Python 3 and Chromium
    stet prove             # proves the claims
    stet release           # writes the site to site/dist

## How to play

- **Hold Space, or the big button,** and the clarinet lingers on its note. A tap is one beat. Escape
  pauses. The row along the bottom of the score shows what a wait would do to the sounding beat and to
  those ahead. A wait can make or spoil a sigh that's already sounding.
- A wait is spent only by a press, or by a hold that you're still keeping. Opening the Pace menu, or the
  browser's own with a right click, ends a key's hold, and the music carries on. So do ↑ and ↓ on Pace,
  which open it on a Mac.
- While one finger holds the big button, another can tap Next beat, Pause, Start over or Take back a wait.
  Pause and Start over end the hold. Lifting a finger presses nothing that has appeared under it.
- A double tap on a button that Hold to wait replaces, such as Resume, spends a wait, which can be taken
  back like any other.
- A beat of **harmony** earns 10 points. A **sigh**, which is a clash that resolves downward by a step,
  earns 25. Any other clash is sour and earns nothing, as is a beat where the bassoon is left alone.
- The step is the clarinet's. The bassoon's step earns a sigh only under a clarinet note that stays.
- Intervals go by ear, in semitones, whatever the notes are called. So F over G♯ is harmony, as a sixth,
  though it's written as a seventh.
- A bell rings as a sigh resolves. It stops when the instruments do, whatever stops them, and doesn't come
  back on resuming. Only the hall's echo lingers.
- Halve the sour beats for one star, and leave none for two. Match the original duet's points as well
  for three. Any waits that do it will count, whether or not they're the original's. The first star is
  meant to be easy.
- There are seven quarrels, and choosing one stops the music. **New tunes** composes the one that's showing
  afresh, and **Usual tunes** then brings its usual ones back. While the page is open, each quarrel keeps
  its tunes until you ask for others. The address names those that are showing, so it gives a friend the
  same ones.
- **Show cues** marks the original's waits. Once you set it, it stays so while the page is open. Until
  then, only the first quarrel opens with cues, and only until it has a star.
- The pace **Beat by beat** has no clock, and → goes on to the next beat. There a screen reader hears the
  next beat's verdict, with and without a wait, and the sounding beat's too if a wait would change it.
  Each wait that's spent or taken back at that pace is announced with the number left, such as "2 waits left".

### Taking back a wait

Beats are counted from 1. A wait is on the beat whose note it carries into the next, so two taps on beat 4
are waits on beats 4 and 5.

- During play, **Backspace** or **Take back a wait** takes back the latest wait, one for each press, however
  long it's kept down. The music carries straight on, and so does a hold, which waits as the beat ends.
- **A wait can be taken back until its beat is over.** After two taps on beat 4, you can take back both
  during beat 4, only the second during beat 5, and neither after that. A wait that a hold spends as a beat
  ends is heard at once, and stays. So do those that a retake kept, even in its lead-in.
- A wait that has begun to be heard stays, and only a retake mends it.
- With none that can be taken back, the button is dimmed. Outside play there's no button, and Backspace
  does nothing.
- A wait that's taken back leaves no trace, and can be spent again. The waits in the score and the waits
  left always add up to the quarrel's.

### Slips and retakes

- **The slip** is the first beat on which waiting, or not waiting, left no way to any peace. With two stars,
  it's the first that left no way to three. Three stars have none. The review tells it, and the score marks
  it and comes to rest with it in view, even after another beat was picked.
- A pause tells of a slip too, if it lost peace and its beat is over. In a lead-in, those are the beats
  before the one that's sounding, or is first to sound. Nothing tells of a slip while you play.
- **Take it from beat 11** begins a retake, which keeps your waits on earlier beats and gives back the rest.
  It's judged, saved and played back whole. Try again and Start over go from the top.
- At a clocked pace, a retake has the count-in, and then up to four beats as you played them. Through that
  lead-in a press spends nothing and there's no preview. The points count up to those that your beat begins
  with. Beat by beat opens on your beat.
- In a review you can **pick** any beat on which the clarinet played. Click it on the resting score, or Tab
  to the line at the score's foot and use ←, →, Home and End. The arrows pick nothing elsewhere, so one →
  too many at the end of Beat by beat does no harm. A pick lasts until the review is left.
- The score has numbered bars, in three for a waltz and four for a march. **The map** below it shows every
  verdict, the slip once it's told, and the part that's in view. At rest, a click on it brings that place
  into view. A paused score isn't at rest, and stays at its playhead.

Stars, the pace and the sound switch are kept in the browser. A saved best that isn't 0, 1, 2 or 3 counts as
none, and the other quarrels keep theirs. Of the tunes, a reload keeps only those that the address names.
Changing the quarrel or its tunes adds nothing to the browser's history.

### Screens

- Before Start and during play, the whole height of the score, the big button and the count of waits fit on
  the screen, and no control overlaps another. On a short screen the puppets and the legend go below the
  options, and on a shorter one, such as a phone held sideways, so do the title and the quarrels' numbers.
- The page scrolls back to the score when play starts or resumes, when another quarrel is chosen, and when
  the window's width changes, as it does when a phone is turned.
- On an upright phone, the options may be below the first screen.
- With forced colors, a star that's won is solid and one that isn't is hollow. The score keeps its own
  colors on its dark sheet, in the light theme too.

## Limits

The page makes no allowance for slow speakers, such as wireless headphones. A wait holds the note that's
lit, and the one that's heard may lag behind it. Beat by beat is the pace for those.

## The rules, and what's proved

The rules on the left are proved, for any tune and any presses. No proof covers the page itself: how it
reads keys and touches, and what it draws, plays and saves. The right column names that part of each rule.

The *preview* is the row "If you wait now", and the *forecast* is what a screen reader hears of it. A beat's
*verdict* is harmony, a sigh, a clash or the bassoon left alone.

| Proved | Where, in site/src | Only tested |
|-|-|-|
| The clarinet's part has all its notes, in their original order, and ends no later than the bassoon's. | part, performance | That the page goes through each beat of it. |
| A wait adds exactly one whole beat to the note that's sounding. A hold waits as each beat ends, unless a tap has already made that wait. What has been played stays as it was, as do the verdicts on beats that are over, and the rest comes one beat later. A wait is refused just when none is left, the clarinet is silent, or a retake hasn't reached its beat. | performance | That keys, clicks and touches become those taps and holds, that a hold ends when it's let go or a menu takes its key, and that a second press during a hold spends nothing. |
| Taking back a wait removes the latest and no other. Its note is one beat shorter, the rest comes one beat sooner, and the wait can be spent again at once. The beat, the notes that have begun and the verdicts on beats that are over stay as they were. It can be taken back until its extra beat begins, and no later, but never if a retake kept it. | performance | That Backspace and the button do it once for each press, and only during play. That the sound and a hold carry on, and when the button is dimmed. |
| A wait that's taken back leaves no trace: the verdicts, points, stars and slip are those that the other waits earn alone. The waits in the clarinet's part and the waits left add up to the quarrel's. | performance | That the score, the map, the preview, the forecast and the count of waits show it. |
| The preview has just the verdicts that a wait would bring, and there's one whenever the player can wait. | performance | That the row shows each one that a wait would change, under its own beat, and what the forecast says. |
| Harmony is judged from the two notes that sound together. Counted in semitones, unisons, thirds, fifths, sixths and octaves are harmony, and nothing else is. | harmony | |
| On each beat, the notes that are chosen to sound are the ones that are judged. The clarinet ties a note over just when it waits, and the bassoon whenever its pitch repeats. | sounding | That they reach the synthesizer, and come out at those pitches. |
| A clash is a sigh just when the next beat is harmony, and the clarinet steps down to it by one or two semitones, or stays while the bassoon does. | harmony | |
| Points and stars are given as "How to play" says. | scoring | Showing them. |
| Recording one quarrel's stars keeps its best, and changes no other's. | progress | That they're recorded for the quarrel that was played, and saved, even with two tabs. |
| A quarrel's best is from none to three stars. It's the saved number if that's in this range, and otherwise none. | progress | Reading those numbers from the browser's storage, and that the page shows and speaks that many stars. |
| Every quarrel has a clash if you never wait. It comes from a duet in which each clash is a sigh and the two finish together. | quarrel | That the composer finds such a duet. |
| The player's own moves can restore that duet exactly, with the waits that are given. That earns three stars, and never waiting earns none. | restoring | That the cues stand over the notes to wait on. |
| The slip is never wrong. Keep your earlier waits and do as it says, and peace, or the third star, can still be reached. After what you did on that beat, it couldn't be. | slip, prospects and proofs/ | Its wording, and its marks on the score and the map. |
| A finished performance has a slip unless it has three stars, and with two it's about the third. An unfinished one has a slip just when the beats that are over have lost peace. | slip | That it's told in a review and a pause, and never during play. |
| A retake keeps the waits, notes and verdicts before its beat, and gives back the other waits. No later press changes those verdicts. It earns the same points and stars as the same waits do from the top. | performance | That the button retakes the beat that it names, the lead-in's length and sound, and which beats can be picked. |
| A stutter skips no beat: one frame moves the music on by at most a third of a beat, at any pace and in the playback. At ten frames a second or more, it keeps time. | pulse, and the tempos in game | That the page counts each frame at the right tempo, and moves on when a beat is up. |

These are only tested too.

- That the same note is lit, heard and held. Outside a playback, the playhead's beat is the performance's
  own. game.tests plays the page beside a plain model, through taps, holds, waits taken back, pauses,
  steps and restarts.
- That the performance is of the quarrel that's showing, and is reviewed only once it's over, and that a
  pick lasts no longer than its review. These are the `tested claim`s in game.stet, which the page tests
  check after each event.
- That a second finger's tap acts once, and that a lifted finger presses nothing. The touches are Chromium's
  emulated ones.
- That a screen reader is told how many waits are left. The tests read the page's live regions, and no real
  screen reader was tried.
- The bars, and the map's verdicts and its frame.
- That the score, and the buttons for playing and reviewing, fit at 1280 by 800 and 390 by 800. On the
  phone, the options and sometimes a review's points are further down the page.
- What "Screens" says. screens.tests draws windows from 320 by 320 to 1420 by 850. site/test/contrast.py
  reads the built page's pixels with forced colors, which Chromium emulates.
- That New tunes stays still on a phone, and that the big button stays still as Take back a wait is lit.
- That each quarrel keeps its tunes, that the address names them, and that Show cues stays as it's set.
  choosing.tests plays the page beside a model of a whole visit. program.tests pins five addresses' tunes.
- That the tunes keep to their ranges and end at home.
- The sound. site/test/listen.py plays the first quarrel on the built page, renders its output in Chromium,
  and checks each instrument's pitches and ties, the ticks, a sigh's bell and the silences, and that it
  doesn't clip. It also steps through at an uneven pace, and checks each beat's pitches.
  site/test/silence.py stops the music in each way while a bell rings, and checks that only the echo is
  left. site/test/retake.py listens to a lead-in, and site/test/taking_back.py checks that waits that were
  taken back make no difference to the sound. Their clock is simulated, so they wouldn't hear a real
  device's delay or dropouts. No test judges the timbre, or can say whether a tune is beautiful.

These are checked at run time, for each duet that the composer writes: that it has a sigh and enough
clashes, and in the first three quarrels, that it can be settled just by waiting before each sour beat. The
composer tries again if not, and would panic after 1,000 failures in a row.

## The code

- **Rules:** harmony, part, quarrel, performance, scoring, restoring, slip with prospects, sounding, pulse and
  progress. The lemmas about slips are in proofs/.
- **Composing:** keys, ground (the bassoon), melody (the clarinet), composer and scenes.
- **State:** game and settings.
- **Sound:** speaker and reeds.
- **Views:** app, program, stage, puppets, score with notation and minimap, controls, review, options and
  help.

The page uses Stet's look, icons, dialog and list_keys. It leaves out widgets/shortcuts, which hears a key's
press but not its release; widgets/tabs, whose arrow keys would change the quarrel in the middle of a
performance; extra/zoomable, which opens on the whole picture and has no map, where the score only scrolls
sideways; extra/undo, which brings back a whole earlier value, and so would move the playhead back; and
widgets/tooltips, which takes Escape for itself while a tip shows, so the music wouldn't pause. An icon
button shows its own label while the keyboard is on it.
