// The crack that's being drawn or moved. It reaches the game only once it's let go.
import ./game
import ./remarks
import ./rules/aim as aims { Aim }
import ./rules/cracks { Crack }
import ./rules/face { Tick }

pub var aim: Aim? = none

// The gap that the player is pointing at.
pub var cursor: Tick? = none

// While a crack is aimed, the page shows what it would do, if it's allowed.
pub live is_allowed = @aim is some(aim) and game.dial.puzzle.fault(aim.outcome()) is none

pub live shown_cracks: List<Crack> = match @aim {
  some(aim) => if @is_allowed { aim.outcome() } else { aim.kept }
  none => game.dial.cracks
}

pub live shown_shards = game.dial.puzzle.shards(@shown_cracks)

// What's shown keeps to the rules too, even while a crack is aimed.
tested claim game.dial.puzzle.fault(@shown_cracks) is none

// The player only ever points at this dial's gaps.
tested claim if @cursor is some(tick) { game.dial.puzzle.face.has_gap_at(tick) }

tested claim @shown_cracks.all(
  crack => game.dial.puzzle.face.has_gap_at(crack.from)
    and game.dial.puzzle.face.has_gap_at(crack.to)
)

// An aim is never left over from before an undo or a new dial.
tested claim if @aim is some(aim) {
  aim.kept.all(crack => game.dial.cracks.has(crack))
    and aim.kept.size == game.dial.cracks.size - Int(aim.is_moving)
}

pub fn point_at(gap: Tick?) {
  if gap == @cursor { return }
  @cursor = gap
  if edit @aim is some(aim) { aim.tip = gap }
}

// Starts a crack at the cursor.
pub fn begin_crack() {
  if game.is_solved { return }
  cancel()
  if game.dial.cracks_left() == 0 {
    remarks.make(:refused(:too_many))
  } else if @cursor is some(anchor) {
    @aim = Aim { kept: game.dial.cracks, anchor, tip: anchor }
  } else {
    remarks.make(:began_in_middle)
  }
}

pub fn lift_end(end: Tick) {
  if game.is_solved { return }
  cancel()
  @cursor = end
  @aim = aims.lift(game.dial.cracks, end)
}

// An end that's let go in the middle of the face mends its crack.
pub fn finish_crack() {
  finished = @aim.take() else return
  if finished.tip is none and not finished.is_moving {
    remarks.make(:ended_in_middle)
  } else {
    game.redraw(finished.outcome())
  }
}

// Mends the crack that's in hand, or else the one that ends at the cursor.
pub fn mend_one() {
  if @aim is some(aim) {
    game.redraw(aim.kept)
  } else if @cursor is some(end) and aims.lift(game.dial.cracks, end) is some(lifted) {
    game.redraw(lifted.kept)
  }
}

// Drops any crack that's in hand, and the last remark. Each of the player's steps begins with this.
pub fn cancel() {
  @aim = none
  remarks.clear()
}

// Another dial has other gaps.
pub fn drop_stray_cursor() {
  if @cursor is some(tick) and not game.dial.puzzle.face.has_gap_at(tick) { @cursor = none }
}
