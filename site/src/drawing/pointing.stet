// What a point in the drawing is pointing at.
import ../rules/cracks { Crack }
import ../rules/face { Face, Tick, ticks_in_turn }
import ../rules/puzzle { Puzzle }
import ./geometry { Point, face_radius, notch_radius, pin_radius }

// Nearer to the center than this, a small move would sweep past many gaps.
const rim_begins = 240.0

// How many ticks a press may be from a crack's end, and still pick it up.
const pin_reach = 50
const wide_reach = 150

// The nearest gap, unless the point is in the middle of the face. So a crack that's aimed at a
// letter slips to one side of it.
pub fn gap_at(clock: Face, point: Point) -> Tick? {
  claim if result is some(tick) { clock.has_gap_at(tick) }

  if point.length() < rim_begins { return none }
  clock.gaps.map(gap => gap.tick).min_by(tick => ticks_away(point, tick))
}

// The end of a crack that a press here picks up. While a press on the face could start another
// crack, it has to be on the end's pin, which stands in the case.
pub fn end_at(puzzle: Puzzle, drawn: [Crack], point: Point) -> Tick? {
  gap = try gap_at(puzzle.face, point)
  end = try cracks.ends(drawn).min_by(tick => ticks_away(point, tick))
  is_picked_up = if drawn.size < puzzle.crack_limit {
    is_on_pin(point, end, gap)
  } else {
    ticks_away(point, end) <= wide_reach
  }

  if is_picked_up { end } else { none }
}

// A pin can reach as far as the next gap, so it gives way to a notch that's nearer than its head.
fn is_on_pin(point: Point, end: Tick, nearest_gap: Tick) -> Bool {
  if point.length() < face_radius or ticks_away(point, end) > pin_reach { return false }
  (head, notch) = (geometry.at(F64(end), pin_radius), geometry.at(F64(nearest_gap), notch_radius))
  nearest_gap == end or point.distance_to(head) < point.distance_to(notch)
}

fn ticks_away(point: Point, tick: Tick) -> Int {
  apart = (point.tick().to_int_clamped(0, ticks_in_turn) - tick).abs()
  min(apart, ticks_in_turn - apart)
}
