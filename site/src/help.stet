import icons { Icon }
import widgets/dialog
import ./game
import ./scoring { harmony_points, sigh_bonus }

pub view Help() {
  var is_open = false

  fn open() {
    game.pause()
    @is_open = true
  }

  <button class="ghost small" on.click={open()}><Icon name={icons.book_open}/>"How to play"</button>
  if @is_open {
    <dialog.Dialog aria-label="The rules" on.close={@is_open = false}>
      <div class="stack">
        // If the button took the focus, a phone would open the rules at their end.
        <h2 tabindex="-1" autofocus style.outline="none">"How to make peace"</h2>
        <p>
          "Each quarrel was a pleasant duet, until the clarinet stopped waiting its turn. You have just enough waits to put it back."
        </p>
        <p>
          <b>"Hold Space, or the big button,"</b>
          " and the clarinet lingers on its note while the bassoon carries on. A tap is one beat. All of its later notes shift, and the row along the bottom of the score shows how they’d fit."
        </p>
        <p>
          <b>"Backspace, or “Take back a wait”,"</b>
          " gives back your last wait at no cost, so long as the extra beat that it added hasn’t begun."
        </p>
        <p>
          <b>"Harmony"</b>
          " is a third, a fifth, a sixth or an octave between the two notes, and earns {harmony_points} points a beat. Anything else is a clash."
        </p>
        <p>
          <b>"A sigh"</b>
          " is a clash that melts into harmony on the next beat, because the clarinet steps down, or stays while the bassoon does. It counts as harmony, with a bonus of {sigh_bonus}."
        </p>
        <p>
          <b>"Stars."</b>
          " Clashes, and beats where the bassoon is left alone, are sour. Halve those for one star. Spend every wait and leave no clashes for two. Match the original duet’s points as well for three."
        </p>
        <p>
          <b>"The slip"</b>
          " is the first beat on which waiting, or not waiting, left no way to peace. With two stars, it’s the first that left no way to three. It can come long before a clash. The review shows it, and so does a pause once peace is lost."
        </p>
        <p>
          <b>"A retake"</b>
          " takes it from the slip. It keeps your earlier waits, gives back the rest, and counts like any other try. Except in Beat by beat, up to four beats play before yours. To pick another beat in a review, click it on the resting score, or Tab to the line below the notes and use ← and →."
        </p>
        <button class="primary" on.click={@is_open = false}>"Got it"</button>
      </div>
    </dialog.Dialog>
  }
}
