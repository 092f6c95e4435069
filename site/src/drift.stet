// Where the shards are just now. A guide at a gap on the face has to move with them.
import ./aiming
import ./drawing/geometry { Point }
import ./drawing/pieces
import ./game
import ./rules/face { Tick }

pub live shown_pieces = pieces.pieces(game.dial.puzzle, aiming.shown_cracks)
pub live spread = spread_when(aiming.aim is not none, game.is_solved, game.dial.cracks_left())

// The shards close up while a crack is aimed, and barely part while there are more to draw, so that
// the gaps stay in line with their notches.
table spread_when(is_aiming: Bool, is_solved: Bool, cracks_left: Int) -> F64 {
  true | _    | _ => 0.0
  _    | true | _ => 1.0
  _    | _    | 0 => 0.45
  _    | _    | _ => 0.2
}

// How far the gap at `tick` has moved.
pub fn at(tick: Tick) -> Point {
  gap = game.dial.puzzle.face.gaps.first_where(gap => gap.tick == tick)
    else panic("guides are only at gaps")
  pieces.drift_of(gap, @shown_pieces).times(@spread)
}
