// Drawing cracks with a mouse, a pen or a finger: in one drag, or with a tap at each end.
import ./aiming
import ./drawing/geometry { Point }
import ./drawing/pointing
import ./game

// A press that strays less than this is a tap.
const tap_slack = 28.0

// The pointer that's down. A first tap leaves the crack waiting, and any other press finishes it.
data Grip { id: Int, start: Point, is_first_tap: Bool }

var grip: Grip? = none

// Where the pointer is, while it's over the drawing.
pub var position: Point? = none

pub fn press(id: Int, point: Point) {
  if is_other_pointer(id) { return }
  @grip = Grip { id, start: point, is_first_tap: aiming.aim is none }
  follow(point)
  if aiming.aim is not none { return }
  match pointing.end_at(game.dial.puzzle, game.dial.cracks, point) {
    some(end) => aiming.lift_end(end)
    none => aiming.begin_crack()
  }
}

pub fn move(id: Int, point: Point) {
  if is_other_pointer(id) { return }
  if edit @grip is some(grip) and grip.is_first_tap {
    // A finger that wobbles in a tap doesn't move the crack.
    if grip.start.distance_to(point) <= tap_slack { return }
    grip.is_first_tap = false
  }

  follow(point)
}

fn follow(point: Point) {
  @position = point
  aiming.point_at(pointing.gap_at(game.dial.puzzle.face, point))
}

pub fn release(id: Int) {
  if is_other_pointer(id) { return }
  released = @grip.take() else return
  if not released.is_first_tap { aiming.finish_crack() }
}

// The browser has taken the pointer away, as it does for an incoming call.
pub fn interrupt(id: Int) {
  if is_other_pointer(id) { return }
  @grip = none
  aiming.cancel()
}

pub fn leave() {
  if @grip is not none { return }
  @position = none
  if aiming.aim is none { aiming.point_at(none) }
}

fn is_other_pointer(id: Int) -> Bool { @grip is some(grip) and grip.id != id }
