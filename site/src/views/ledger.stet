// The shards' sums, as a list beside the dial.
import icons { Icon }
import ../aiming
import ../game
import ../rules/roman
import ../rules/shards { Shard }

pub view Ledger() {
  gained = aiming.shown_shards.sum(shard => shard.total()) - game.dial.puzzle.face.total()

  <section class="ledger" aria-label="Shards">
    <header>
      <span class="tally">
        "{aiming.shown_shards.size} of {game.dial.puzzle.shard_count} shards"
        if gained > 0 { <b>" · {gained} gained by splitting"</b> }
      </span>
      <span class="cracks-left">"{game.dial.cracks_left().with_noun("crack", "cracks")} left"</span>
    </header>
    <ol>
      for i, shard in aiming.shown_shards key i { <ShardRow shard={shard} tint={i % 8}/> }
    </ol>
  </section>
}

view ShardRow(shard: Shard, tint: Int) {
  excess = shard.total() - game.target

  <li>
    <span class="amount" data-tint={tint}>{shard.total()}</span>
    <span class="numerals">{shard.runs.map(run => roman.written(run.symbols())).join(" + ")}</span>
    if not aiming.shown_cracks.is_empty() {
      <span class="verdict" class.exact={excess == 0}>
        if excess == 0 {
          <Icon name={icons.check}/>
          "exact"
        } else {
          "{excess.abs()} {if excess > 0 { "over" } else { "short" }}"
        }
      </span>
    }
  </li>
}
