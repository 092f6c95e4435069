// The dial that's being played, and the crack that's being drawn in it.
import extra/undo
import ./address
import ./advice { Remark }
import ./logbook
import ./opening { Game }
import ./progress
import ./rules/aim as aims { Aim }
import ./rules/cracks { Crack }
import ./rules/dealer { Level, Ticket }
import ./rules/dial { Dial }
import ./rules/entry { Act }
import ./rules/face { Tick }
import ./rules/hints
import ./sound
import ./today

// What Undo brings back. A new dial is a step too, so that a wrong key never loses the old one.
// `sitting` goes up at each such step, which tells it from a change to the cracks.
pub type Round { ticket: Ticket, dial: Dial, sitting: Int = 0 }

var first_game = opening.at_load()
var round = Round { ticket: @first_game.ticket, dial: @first_game.dial }
pub var history = undo.History<Round>.new()
pub var aim: Aim? = none

// How many hints each dial has had. Undo doesn't take them back.
var hint_counts = Map.of([@first_game], it => (it.ticket, it.hints_taken))

pub var remark: Remark? = if address.is_link_broken() { :broken_link } else { none }

// The gap that the player is pointing at.
pub var cursor: Tick? = none

pub live ticket = @round.ticket
pub live dial = @round.dial
pub live hints_taken = hints_on(@ticket)
pub live has_seen_answer = progress.is_answered(@ticket)
pub live is_todays = @ticket.serial == today.serial
pub live is_solved = @dial.is_solved()
pub live can_hint = not @is_solved and @hints_taken < hints.count(@dial)

// While a crack is aimed, the page shows what it would do, if it's allowed.
pub live is_aim_allowed = @aim is some(aim) and @dial.puzzle.fault(aim.outcome()) is none

pub live shown_cracks: List<Crack> = match @aim {
  some(aim) => if @is_aim_allowed { aim.outcome() } else { aim.kept }
  none => @dial.cracks
}

pub live shown_shards = @dial.puzzle.shards(@shown_cracks)

// Any equal total wins, even if it isn't the one that was suggested.
pub live target = if @is_solved { @dial.shards()[0].total() } else { @dial.target() }

// What's shown keeps to the rules too, even while a crack is aimed.
tested claim @dial.puzzle.fault(@shown_cracks) is none

// The player only ever points at this dial's gaps.
tested claim if @cursor is some(tick) { @dial.puzzle.face.has_gap_at(tick) }

tested claim @shown_cracks.all(
  crack => @dial.puzzle.face.has_gap_at(crack.from) and @dial.puzzle.face.has_gap_at(crack.to)
)

// An aim is never left over from before an undo or a new dial.
tested claim if @aim is some(aim) {
  aim.kept.all(crack => @dial.cracks.has(crack))
    and aim.kept.size == @dial.cracks.size - Int(aim.is_moving)
}

pub fn point_at(gap: Tick?) {
  if gap == @cursor { return }
  @cursor = gap
  if edit @aim is some(aim) { aim.tip = gap }
}

// Starts a crack at the cursor.
pub fn begin_crack() {
  if @is_solved { return }
  drop_aim()
  if @dial.cracks_left() == 0 {
    @remark = :refused(:too_many)
  } else if @cursor is some(anchor) {
    @aim = Aim { kept: @dial.cracks, anchor, tip: anchor }
  } else {
    @remark = :began_in_middle
  }
}

pub fn lift_end(end: Tick) {
  if @is_solved { return }
  drop_aim()
  @cursor = end
  @aim = aims.lift(@dial.cracks, end)
}

// An end that's let go in the middle of the face mends its crack.
pub fn finish_crack() {
  finished = @aim.take() else return
  if finished.tip is none and not finished.is_moving {
    @remark = :ended_in_middle
  } else {
    redraw(finished.outcome())
  }
}

pub fn drop_aim() {
  @aim = none
  @remark = none
}

pub fn mend() { redraw([]) }

// Mends the crack that's in hand, or else the one that ends at the cursor.
pub fn mend_one() {
  if @aim is some(aim) {
    redraw(aim.kept)
  } else if @cursor is some(end) and aims.lift(@dial.cracks, end) is some(lifted) {
    redraw(lifted.kept)
  }
}

pub fn take_hint() {
  if not @can_hint { return }
  drop_aim()
  traced_before = hints.traced(@dial, @hints_taken)
  @hint_counts[@ticket] = @hints_taken + 1
  log(:hint)
  is_news = hints.traced(@dial, @hints_taken) != traced_before
  @remark = if @hints_taken == 1 {
    :split_hint
  } else if is_news {
    :crack_hint
  } else {
    :crack_confirmed
  }
}

pub fn show_answer() {
  drop_aim()
  progress.keep_answered(@ticket)
  log(:answer)
  @history.record(@round)
  @round.dial.show_solution()
  sound.snap()
}

pub fn undo_step() { retrace(:undo) }

pub fn redo_step() { retrace(:redo) }

type Direction = undo | redo

// A step that changes the cracks is a move, but one that goes to another sitting isn't.
fn retrace(direction: Direction) {
  drop_aim()
  sitting = @round.sitting
  has_stepped = match direction {
    :undo => @history.undo(edit @round)
    :redo => @history.redo(edit @round)
  }

  if has_stepped and @round.sitting == sitting { log_cracks() }
  drop_stray_cursor()
}

// Another dial has other gaps.
fn drop_stray_cursor() {
  if @cursor is some(tick) and not @dial.puzzle.face.has_gap_at(tick) { @cursor = none }
}

pub fn choose_level(level: Level) {
  progress.keep_level(level)
  if level != @ticket.level { switch_to(opening.dealt(level, @ticket)) }
}

pub fn new_dial() { switch_to(opening.dealt(@ticket.level, @ticket)) }

pub fn open(chosen: Ticket) { switch_to(opening.chosen(chosen)) }

pub fn open_todays() {
  today.refresh()
  open(Ticket { level: @ticket.level, serial: today.serial })
}

// The player has asked for this game, so it's a step for Undo, and starts with no cursor. Any hints
// that this page has shown for its dial stay.
fn switch_to(next: Game) {
  @history.record(@round)
  put_in_play(Game { ..next, hints_taken: max(next.hints_taken, hints_on(next.ticket)) })
  @cursor = none

  // Otherwise a reload would go back to the dial that a link named.
  address.drop_link()
}

// The tab came to this game while the page was in Back's cache. That's no step of the player's, so
// it's as after a reload: there's nothing to undo, and it has just the hints that the tab kept.
pub fn resume(latest: Game) {
  @history.clear()
  put_in_play(latest)
}

fn put_in_play(next: Game) {
  drop_aim()
  @round = Round { ticket: next.ticket, dial: next.dial, sitting: @round.sitting + 1 }
  @hint_counts[next.ticket] = next.hints_taken
  drop_stray_cursor()
}

fn hints_on(ticket: Ticket) -> Int { @hint_counts.get(ticket) else 0 }

fn redraw(drawn: [Crack]) {
  drop_aim()
  if cracks.are_same(drawn, @dial.cracks) { return }
  before = copy @round
  if @round.dial.redraw(drawn) is some(fault) {
    @remark = :refused(fault)
    return
  }

  @history.record(before)
  log_cracks()
  if drawn.any(crack => not before.dial.cracks.has(crack)) { sound.snap() }
  if @is_solved { sound.strike(@dial.puzzle.shard_count, @ticket.level) }
}

fn log_cracks() {
  log(if @is_solved { :win } else { :redraw })
}

fn log(act: Act) { logbook.record(@ticket, act, @dial.cracks, @hints_taken) }
