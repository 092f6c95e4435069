// What this dial asks for.
import ../game

pub view Goal() {
  puzzle = game.dial.puzzle
  (count, target, whole) = (puzzle.shard_count, game.dial.target(), puzzle.face.total())

  <section class="goal" aria-label="Goal">
    <h2>"Make " <b>"{count} equal shards"</b> " with {puzzle.crack_limit} cracks"</h2>
    <p>
      "Aim for " <b>"{target} each"</b> ". That's {count * target} in all, but the numerals make "
      "{whole}, so find {count * target - whole} more by splitting them."
    </p>
  </section>
}
