import ../game
import ../rules/dealer { Level }

pub view LevelPicker() {
  <div class="segmented levels" role="group" aria-label="Level">
    for level in Level.all {
      <button
        aria-label={level.title}
        aria-pressed={level == game.ticket.level}
        on.click={game.choose_level(level)}
      >
        {level.title.cut(' ').0}
      </button>
    }
  </div>
}
