// The dial that's in play, the player's moves on it, and Undo.
import extra/undo
import ./address
import ./advice
import ./aiming
import ./logbook
import ./opening { Game }
import ./progress
import ./remarks
import ./rules/cracks { Crack }
import ./rules/dealer { Level, Ticket }
import ./rules/dial { Dial }
import ./rules/entry { Act }
import ./rules/hints
import ./sound
import ./today

// What Undo brings back. A new dial is a step too, so that a wrong key never loses the old one.
// `sitting` goes up at each such step, which tells it from a change to the cracks.
pub type Round { ticket: Ticket, dial: Dial, sitting: Int = 0 }

var first_game = opening.at_load()
var round = Round { ticket: @first_game.ticket, dial: @first_game.dial }
pub var history = undo.History<Round>.new()

// How many hints each dial has had. Undo doesn't take them back.
var hint_counts = Map.of([@first_game], it => (it.ticket, it.hints_taken))

pub live ticket = @round.ticket
pub live dial = @round.dial
pub live hints_taken = hints_on(@ticket)
pub live has_seen_answer = logbook.answered.has(@ticket)
pub live is_todays = @ticket.serial == today.serial
pub live is_solved = @dial.is_solved()
pub live can_hint = not @is_solved and @hints_taken < hints.count(@dial)

// Any equal total wins, even if it isn't the one that was suggested.
pub live target = if @is_solved { @dial.shards()[0].total() } else { @dial.target() }

// Replaces the dial's cracks, or else says why it won't.
pub fn redraw(drawn: [Crack]) {
  aiming.cancel()
  if cracks.are_same(drawn, @dial.cracks) { return }
  before = copy @round
  if @round.dial.redraw(drawn) is some(fault) {
    remarks.make(:refused(fault))
    return
  }

  @history.record(before)
  log_cracks()
  if drawn.any(crack => not before.dial.cracks.has(crack)) { sound.snap() }
  if @is_solved { sound.strike(@dial.puzzle.shard_count, @ticket.level) }
}

pub fn mend_all() { redraw([]) }

pub fn take_hint() {
  if not @can_hint { return }
  aiming.cancel()
  @hint_counts[@ticket] = @hints_taken + 1
  log(:hint)
  remarks.make(advice.after_hint(@dial, @hints_taken))
}

pub fn show_answer() {
  aiming.cancel()
  log(:answer)
  @history.record(@round)
  @round.dial.show_solution()
  sound.snap()
}

fn log_cracks() {
  log(if @is_solved { :win } else { :redraw })
}

fn log(act: Act) { logbook.record(@ticket, act, @dial.cracks, @hints_taken) }

pub fn undo_step() { retrace(:undo) }

pub fn redo_step() { retrace(:redo) }

type Direction = undo | redo

// A step that changes the cracks is a move, but one that goes to another sitting isn't.
fn retrace(direction: Direction) {
  aiming.cancel()
  sitting = @round.sitting
  has_stepped = match direction {
    :undo => @history.undo(edit @round)
    :redo => @history.redo(edit @round)
  }

  if has_stepped and @round.sitting == sitting { log_cracks() }
  aiming.drop_stray_cursor()
}

pub fn choose_level(level: Level) {
  progress.keep_level(level)
  if level != @ticket.level { switch_to(opening.dealt(level, @ticket)) }
}

pub fn new_dial() { switch_to(opening.dealt(@ticket.level, @ticket)) }

pub fn open(chosen: Ticket) { switch_to(opening.chosen(chosen)) }

pub fn open_todays() {
  today.refresh()
  open(Ticket { level: @ticket.level, serial: today.serial })
}

// The player has asked for this game, so it's a step for Undo, and starts with no cursor. Any hints
// that this page has shown for its dial stay.
fn switch_to(next: Game) {
  @history.record(@round)
  put_in_play(Game { ..next, hints_taken: max(next.hints_taken, hints_on(next.ticket)) })
  aiming.point_at(none)

  // Otherwise a reload would go back to the dial that a link named.
  address.drop_link()
}

// The tab came to this game while the page was in Back's cache. That's no step of the player's, so
// it's as after a reload: there's nothing to undo, and it has just the hints that the tab kept.
pub fn resume(latest: Game) {
  @history.clear()
  put_in_play(latest)
}

fn put_in_play(next: Game) {
  aiming.cancel()
  @round = Round { ticket: next.ticket, dial: next.dial, sitting: @round.sitting + 1 }
  @hint_counts[next.ticket] = next.hints_taken
  aiming.drop_stray_cursor()
}

fn hints_on(ticket: Ticket) -> Int { @hint_counts.get(ticket) else 0 }
