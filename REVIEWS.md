# Reviews

## 2027-01-08, at 81d7800

Two small bugs, both on a phone. No wrong verdict, score or slip turned up, and no panic or lost star.
Everything was seen on the built page in Chromium, with emulated touch. Nobody listened to the sound, and
no real phone or screen reader was used.

### What was tried

- 600 performances and retakes, Beat by beat, over the seven quarrels with usual and new tunes, with random
  taps, holds, pauses and waits taken back. A separate model read the notes off the score, and agreed on
  each verdict, preview, forecast, cue, point, star and slip, and that the slip comes to rest in view.
- At a clocked pace: late presses, a long hold, and a lead-in with a pause and changes of pace.
- The keys with the focus on each control and on none, double taps, two fingers, and a hold past the end.
- Odd addresses, up to the largest seeds; two tabs; storage that's full, blocked or cut short; no Web Audio.
- 2,800 runs of the composer, which never needed more than 18 of its 1,000 tries.
- Widths from 320 to 1280, dark mode, and a phone on its side.

### Bugs

1. **On a phone held sideways, the page opens with the clarinet's line off the screen.**
   - Input: open quarrel 1 or 7 on a touch screen of 844 by 390, 800 by 360 or 667 by 375, and tap Start.
   - Right: both lines show, since SPEC.md has the player watch "both lines approach". The score and the
     big button do fit together at each of these sizes.
   - Seen: the page scrolls itself down by 275 to 326 px as it opens, and stays there in play. None of the
     clarinet's notes is wholly on the screen, nor are its cues, while the options and the legend are.
     Scrolling up by hand mends it.
2. **Next beat and Pause ignore a second finger while the first holds the big button.**
   - Input: quarrel 1, Beat by beat, on a touch screen of 390 by 800. On beat 4, keep one finger on the big
     button, and tap Next beat twice with another.
   - Right: beat 6, with the G still held and no waits left. README.md says that holding the big button
     makes the clarinet linger, and that's what the same hold gives with the → key. Take back a wait does
     hear a second finger.
   - Seen: nothing happens. It's still beat 4, with one wait left. So at this pace a hold can't be used by
     touch alone, though single taps work. At Normal, Pause is ignored in the same way, and the music plays
     on while the hold spends waits. Start over is ignored too.

### For the owner to decide

- **Backspace often can't take back the last wait,** which is README.md's open question. In quarrel 1 at
  Normal, tap 0.8 s into beat 2 and press Backspace 0.35 s later: the wait stays, and the button is dimmed.
  The ticket asks for a plain undo "at any pace", but a single stray tap has only the rest of its beat,
  which is under 0.44 s in quarrel 7 at Fast. Only a retake mends a hold that lasts a beat too long.
- **A bouncing thumb spends a wait on Resume.** The second tap lands on Hold to wait, which has taken its
  place. In Beat by beat, the same goes for Start, and at 1280 by 800 for Try again and Take it from beat 11.
  It can be taken back, but only within that beat.
- **Not everything fits at 390 by 800.** The options, with How to play, are below the first screen. In a
  review that offers a retake, so are the points. At 375 by 667, so is Take back a wait.

## 2027-01-08, at 3d4a0f6

A second look, where the review above didn't go. Two more small bugs, and again no wrong verdict, points or
slip, and no panic or lost star. It was all on the built page in headless Chromium, with high contrast, touch
and a slow processor emulated. The sound was measured, but nobody listened, and no screen reader was used.

### What was tried

- 118 random visits of 450 moves each, mostly at the clocked paces, with simulated frames of 17 to 400 ms.
  They mixed taps, holds, waits taken back, pauses, leaving the window, changes of pace, picks, retakes,
  playbacks and other tunes. After each move, a separate model agreed on the lit beat, the notes, verdicts,
  map, preview, waits, points and stars. It didn't work out the slip, which the review above did.
- The sound of all seven quarrels at Fast, won and with no waits, and each win's playback. Every pitch was the
  score's, nothing clipped, and it ended in silence.
- Quarrel 7 at Fast by the real clock, with the processor up to six times slower. It kept time within 0.2 s.
- Ending a hold in odd ways: off the page, with two mouse buttons, after Tab, and with the Pace menu open.
- One tap too many on Next beat, a pick during a playback, How to play during play, leaving the page and
  coming Back, turning a phone in a review, short laptop windows, and both high-contrast themes.

### Bugs

1. **If Space is let go while the Pace menu is open, the hold sticks and spends every wait.**
   - Input: quarrel 7 at Normal. Put Space down on beat 1, click Pace, let go of Space, and choose Slow.
   - Right: nine waits left, as there are without the menu. README.md has the clarinet linger while Space
     is held, and it no longer is.
   - Seen: the big button stays down after the menu closes. With no key down, the clarinet waits on every
     beat until none of its ten waits is left. Those can't be taken back, so it takes a retake. Pressing
     Space again ends the hold.
2. **In high-contrast mode, every result shows three stars.**
   - Input: turn on forced colors (`forced-colors: active`, as Windows' contrast themes do), light or dark.
     On a first visit, play quarrel 1 to its end with no waits.
   - Right: no stars, since README.md says that never waiting earns none, and none for the unplayed quarrels.
   - Seen: three solid stars beside "Still quarreling", and three under each of quarrels 2 to 7. A star
     that's won looks just like one that isn't. Only the number of the quarrel that's showing has its true
     stars. In the light theme, the cues are also cream on white, and can hardly be seen.

The first bug of the review above isn't only on phones. In a desktop window of 640 by 400, which is 1280 by
800 zoomed to 200%, the page also scrolls itself down, and the top 95 px of the score are off the screen.

### For the owner to decide

- **A screen reader is often told nothing when a wait is spent or taken back.** In quarrel 3, Beat by beat,
  tap three times on beat 3 and press Backspace twice. The waits left go 3, 2, 1, 2, 3, but the forecast,
  which is all that's announced, stays "Beat 4: harmony, or harmony if you wait." That's true each time, yet
  a bounced tap goes unheard. The ticket has "what a screen reader hears" follow at once.
