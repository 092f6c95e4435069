import ../advice
import ../game

pub view Status() {
  said = advice.advise(game.dial, game.aim, game.remark, game.has_seen_answer)

  <p class="advice" role="status" data-tone={said.tone.name}>{said.text}</p>
}
