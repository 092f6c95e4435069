// A crack that's being drawn, or whose end is being moved.
import ./cracks { Crack }
import ./face { Tick }

// `kept` is the other cracks. `tip` is none while the loose end hasn't reached the rim.
pub data Aim { kept: List<Crack>, anchor: Tick, tip: Tick?, is_moving: Bool = false }

pub fn Aim.crack(self) -> Crack? { cracks.between(@anchor, try @tip) }

// The cracks that there'd be if the player let go now.
pub fn Aim.outcome(self) -> List<Crack> {
  if @crack() is some(crack) { @kept + [crack] } else { @kept }
}

// Picks up the end of the newest crack that ends at `tick`. Its other end stays where it is.
pub fn lift(drawn: [Crack], tick: Tick) -> Aim? {
  claim (result is none) == not drawn.any(crack => crack.ends_at(tick))

  // Just one crack is picked up, and putting it down where it was changes nothing.
  claim if result is some(aim) {
    aim.tip == tick
      and any i, crack in drawn { aim.kept == drawn.without(i) and aim.crack() == crack }
  }

  index = try drawn.find_last_where(crack => crack.ends_at(tick))
  crack = drawn[index]
  anchor = if crack.from == tick { crack.to } else { crack.from }
  Aim { kept: drawn[..index] + drawn[index + 1..], anchor, tip: tick, is_moving: true }
}
