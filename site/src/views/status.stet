import ../advice
import ../aiming
import ../game
import ../remarks

pub view Status() {
  said = advice.advise(game.dial, aiming.aim, remarks.latest, game.has_seen_answer)

  <p class="advice" role="status" data-tone={said.tone.name}>{said.text}</p>
}

// This tells a screen reader which gap the arrow keys have reached.
pub view Whereabouts() {
  clock = game.dial.puzzle.face

  <p class="sr-only whereabouts" aria-live="polite">
    if clock.gaps.first_where(gap => gap.tick == aiming.cursor) is some(gap) {
      {advice.describe(clock, gap)}
    }
  </p>
}
