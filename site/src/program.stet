// The concert program, from which the player picks a quarrel.
import icons { Icon }
import ./bests
import ./game
import ./review { Stars }
import ./scenes { scenes }
import ./tunes

pub view Program() {
  <nav aria-label="Quarrels">
    for index, scene in scenes key index {
      <button
        class="plain scene"
        title={scene.title}
        aria-current={index == tunes.scene_index}
        on.click={game.choose(index)}
      >
        <span>{index + 1}</span>
        <Stars count={bests.stars(index)}/>
      </button>
    }
  </nav>
}

pub view SceneTitle() {
  <p id="scene">
    "No. {tunes.scene_index + 1}, " <b>{tunes.scene.title}</b> ", in {tunes.scene.recipe.key.title}"
  </p>
}

pub view Tunes() {
  <div class="tunes">
    <button class="ghost small" on.click={game.deal_new_tunes()}>
      <Icon name={icons.dices}/>"New tunes"
    </button>
    if not tunes.are_usual {
      <button class="ghost small usual" on.click={game.restore_usual_tunes()}>
        <Icon name={icons.undo_2}/>"Usual tunes"
      </button>
    }
  </div>
}
