// Drawing cracks with a mouse, a pen or a finger: in one drag, or with a tap at each end.
import ./drawing/geometry { Point }
import ./drawing/pointing
import ./game

// A press that strays less than this is a tap.
const tap_slack = 28.0

// The pointer that's down. A first tap leaves the crack waiting, and any other press finishes it.
data Grip { id: Int, start: Point, is_first_tap: Bool }

var grip: Grip? = none

// Where the pointer is, while it's over the drawing.
pub var position: Point? = none

pub fn press(id: Int, point: Point) {
  if is_other_pointer(id) { return }
  @grip = Grip { id, start: point, is_first_tap: game.aim is none }
  follow(point)
  if game.aim is not none { return }
  match pointing.end_at(game.dial.puzzle, game.dial.cracks, point) {
    some(end) => game.lift_end(end)
    none => game.begin_crack()
  }
}

pub fn move(id: Int, point: Point) {
  if is_other_pointer(id) { return }
  if edit @grip is some(grip) and grip.is_first_tap {
    // A finger that wobbles in a tap doesn't move the crack.
    if grip.start.distance_to(point) <= tap_slack { return }
    grip.is_first_tap = false
  }

  follow(point)
}

fn follow(point: Point) {
  @position = point
  game.point_at(pointing.gap_at(game.dial.puzzle.face, point))
}

pub fn release(id: Int) {
  if is_other_pointer(id) { return }
  released = @grip.take() else return
  if not released.is_first_tap { game.finish_crack() }
}

// The browser has taken the pointer away, as it does for an incoming call.
pub fn interrupt(id: Int) {
  if is_other_pointer(id) { return }
  @grip = none
  game.drop_aim()
}

pub fn leave() {
  if @grip is not none { return }
  @position = none
  if game.aim is none { game.point_at(none) }
}

fn is_other_pointer(id: Int) -> Bool { @grip is some(grip) and grip.id != id }
