// A crack that's being drawn.
import ./cracks { Crack }
import ./face { Tick }

// `kept` is the other cracks. `tip` is none while the loose end hasn't reached the rim.
pub data Aim { kept: List<Crack>, anchor: Tick, tip: Tick? }

pub fn Aim.crack(self) -> Crack? { cracks.between(@anchor, try @tip) }

// The cracks that there'd be if the player let go now.
pub fn Aim.outcome(self) -> List<Crack> {
  if @crack() is some(crack) { @kept + [crack] } else { @kept }
}
