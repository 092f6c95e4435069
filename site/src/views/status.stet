import ../advice
import ../game

pub view Status() {
  said = advice.advise(game.dial, game.aim, game.slip)

  <p class="advice" role="status" data-tone={said.tone.name}>{said.text}</p>
}
