// The clock, as one drawing.
import ../drawing/pieces
import ../game
import ./clock_case { Case }
import ./shard_views { Shards }

live shown_pieces = pieces.pieces(game.dial.puzzle, game.dial.cracks)

// While there's more to draw, the shards barely part, so that the gaps stay where they were.
live spread = if game.is_solved { 1.0 } else if game.dial.cracks_left() == 0 { 0.5 } else { 0.2 }

pub view ClockView() {
  <svg
    class="clock"
    class.solved={game.is_solved}
    viewBox="-620 -620 1240 1240"
    role="img"
    aria-label="Clock face"
  >
    <radialGradient id="glaze" cx="0.42" cy="0.38" r="0.66">
      <stop offset="0" stop-color="#fff" stop-opacity="0.5"/>
      <stop offset="0.6" stop-color="#fff" stop-opacity="0"/>
      <stop offset="1" stop-color="#7a5a24" stop-opacity="0.2"/>
    </radialGradient>
    <Case/>
    <Shards pieces={@shown_pieces} spread={@spread} target={game.target}/>
  </svg>
}
