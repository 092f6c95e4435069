// What a point in the drawing is pointing at.
import ../rules/face { Face, Tick, ticks_in_turn }
import ./geometry { Point }

// Nearer to the center than this, a small move would sweep past many gaps.
const rim_begins = 240.0

// The nearest gap, unless the point is in the middle of the face. So a crack that's aimed at a
// letter slips to one side of it.
pub fn gap_at(clock: Face, point: Point) -> Tick? {
  if point.length() < rim_begins { return none }
  clock.gaps.map(gap => gap.tick).min_by(tick => ticks_away(point, tick))
}

fn ticks_away(point: Point, tick: Tick) -> Int {
  apart = (point.tick().to_int_clamped(0, ticks_in_turn) - tick).abs()
  min(apart, ticks_in_turn - apart)
}
