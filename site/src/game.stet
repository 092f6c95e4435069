// The dial that's being played, and the crack that's being drawn in it.
import browser
import router
import storage
import extra/undo
import ./advice { Remark }
import ./logbook
import ./progress
import ./rules/aim as aims { Aim }
import ./rules/book
import ./rules/cracks { Crack }
import ./rules/dealer { Level, Ticket }
import ./rules/dial { Dial }
import ./rules/entry { Act, Entry }
import ./rules/face { Tick }
import ./rules/hints
import ./rules/kept { Kept }
import ./rules/restoring
import ./sound
import ./today

// What Undo brings back. A new dial is a step too, so that a wrong key never loses the old one.
// `sitting` goes up at each such step, which tells it from a change to the cracks.
pub type Round { ticket: Ticket, dial: Dial, sitting: Int = 0 }

// Each tab keeps its own game. If the browser can't save it, play goes on without a word.
live tab_game = storage.slot<Kept?>("game", none, area: :session, shows_notice: false)

// A game as it comes into play.
type Opening { round: Round, hints_taken: Int = 0 }

// The dial as its entry has it, or else uncracked.
fn Opening.new(ticket: Ticket, entry: Entry?) -> Opening {
  dealt = dealer.deal(ticket)
  known = entry else return Opening { round: Round { ticket, dial: dealt } }
  Opening {
    round: Round { ticket, dial: restoring.cracked(known, dealt) },
    hints_taken: restoring.hints_shown(known, dealt),
  }
}

var opening = resumed() else first_game(linked_ticket() else random_ticket())
var round = @opening.round
pub var history = undo.History<Round>.new()
pub var aim: Aim? = none

// How many hints each dial has had. Undo doesn't take them back.
var hint_counts = Map.of([@opening], it => (it.round.ticket, it.hints_taken))

pub var remark: Remark? = if is_link_broken() { :broken_link } else { none }

// The gap that the player is pointing at.
pub var cursor: Tick? = none

pub live ticket = @round.ticket
pub live dial = @round.dial
pub live hints_taken = @hint_counts.get(@ticket) else 0
pub live has_seen_answer = progress.is_answered(@ticket)
pub live is_todays = @ticket.serial == today.serial
pub live is_solved = @dial.is_solved()
pub live can_hint = not @is_solved and @hints_taken < hints.count(@dial)

// While a crack is aimed, the page shows what it would do, if it's allowed.
pub live is_aim_allowed = @aim is some(aim) and @dial.puzzle.fault(aim.outcome()) is none

pub live shown_cracks: List<Crack> = match @aim {
  some(aim) => if @is_aim_allowed { aim.outcome() } else { aim.kept }
  none => @dial.cracks
}

pub live shown_shards = @dial.puzzle.shards(@shown_cracks)

// Any equal total wins, even if it isn't the one that was suggested.
pub live target = if @is_solved { @dial.shards()[0].total() } else { @dial.target() }

// What's shown keeps to the rules too, even while a crack is aimed.
tested claim @dial.puzzle.fault(@shown_cracks) is none

// The player only ever points at this dial's gaps.
tested claim if @cursor is some(tick) { @dial.puzzle.face.has_gap_at(tick) }

tested claim @shown_cracks.all(
  crack => @dial.puzzle.face.has_gap_at(crack.from) and @dial.puzzle.face.has_gap_at(crack.to)
)

// An aim is never left over from before an undo or a new dial.
tested claim if @aim is some(aim) {
  aim.kept.all(crack => @dial.cracks.has(crack))
    and aim.kept.size == @dial.cracks.size - Int(aim.is_moving)
}

live to_keep = Kept { ticket: @ticket, cracks: @dial.cracks, hints_taken: @hints_taken }

task keep_game {
  restart on @to_keep

  @tab_game.set(@to_keep)
  progress.keep_unsaved_answers()
}

// Otherwise a reload would deal yet another dial.
task drop_broken_link {
  if is_link_broken() { router.replace("?") }
}

// Back can bring this page out of the browser's cache, after the tab has played on in another.
task watch_for_return {
  window.on_pageshow(event => if event.persisted { catch_up() })
}

fn catch_up() {
  progress.read_again()
  @tab_game.read_again()
  if @tab_game.has_failed or @tab_game.value == @to_keep { return }
  if resumed() is some(latest) {
    drop_aim()
    @round = latest.round
    @hint_counts[@ticket] = latest.hints_taken
    @history.clear()
    drop_stray_cursor()
  } else {
    @tab_game.set(@to_keep)
  }
}

pub fn point_at(gap: Tick?) {
  if gap == @cursor { return }
  @cursor = gap
  if edit @aim is some(aim) { aim.tip = gap }
}

// Starts a crack at the cursor.
pub fn begin_crack() {
  if @is_solved { return }
  drop_aim()
  if @dial.cracks_left() == 0 {
    @remark = :refused(:too_many)
  } else if @cursor is some(anchor) {
    @aim = Aim { kept: @dial.cracks, anchor, tip: anchor }
  } else {
    @remark = :began_in_middle
  }
}

pub fn lift_end(end: Tick) {
  if @is_solved { return }
  drop_aim()
  @cursor = end
  @aim = aims.lift(@dial.cracks, end)
}

// An end that's let go in the middle of the face mends its crack.
pub fn finish_crack() {
  finished = @aim.take() else return
  if finished.tip is none and not finished.is_moving {
    @remark = :ended_in_middle
  } else {
    redraw(finished.outcome())
  }
}

pub fn drop_aim() {
  @aim = none
  @remark = none
}

pub fn mend() { redraw([]) }

// Mends the crack that's in hand, or else the one that ends at the cursor.
pub fn mend_one() {
  if @aim is some(aim) {
    redraw(aim.kept)
  } else if @cursor is some(end) and aims.lift(@dial.cracks, end) is some(lifted) {
    redraw(lifted.kept)
  }
}

pub fn take_hint() {
  if not @can_hint { return }
  drop_aim()
  traced_before = hints.traced(@dial, @hints_taken)
  @hint_counts[@ticket] = @hints_taken + 1
  log(:hint)
  is_news = hints.traced(@dial, @hints_taken) != traced_before
  @remark = if @hints_taken == 1 {
    :split_hint
  } else if is_news {
    :crack_hint
  } else {
    :crack_confirmed
  }
}

pub fn show_answer() {
  drop_aim()
  progress.keep_answered(@ticket)
  log(:answer)
  @history.record(@round)
  @round.dial.show_solution()
  sound.snap()
}

pub fn undo_step() {
  drop_aim()
  sitting = @round.sitting
  if @history.undo(edit @round) and @round.sitting == sitting { log_cracks() }
  drop_stray_cursor()
}

pub fn redo_step() {
  drop_aim()
  sitting = @round.sitting
  if @history.redo(edit @round) and @round.sitting == sitting { log_cracks() }
  drop_stray_cursor()
}

// Another dial has other gaps.
fn drop_stray_cursor() {
  if @cursor is some(tick) and not @dial.puzzle.face.has_gap_at(tick) { @cursor = none }
}

pub fn choose_level(level: Level) {
  progress.keep_level(level)
  if level != @ticket.level { deal(level) }
}

pub fn new_dial() { deal(@ticket.level) }

fn deal(level: Level) {
  serial = dealer.other_serial(@ticket.serial, Random.below(dealer.last_serial - 1))
  dealt = Ticket { level, serial }
  switch_to(Opening(dealt, if_unfinished(logbook.look_up(dealt))))
}

// Opens a dial as its entry in the logbook has it.
pub fn open(chosen: Ticket) { switch_to(Opening(chosen, logbook.look_up(chosen))) }

pub fn open_todays() {
  today.refresh()
  open(Ticket { level: @ticket.level, serial: today.serial })
}

fn switch_to(next: Opening) {
  drop_aim()
  @history.record(@round)
  @round = Round { ..next.round, sitting: @round.sitting + 1 }
  @hint_counts[@ticket] = max(@hints_taken, next.hints_taken)
  @cursor = none

  // Otherwise a reload would go back to the dial that a link named.
  if router.query("dial") is not none { router.replace("?") }
}

fn redraw(drawn: [Crack]) {
  drop_aim()
  if cracks.are_same(drawn, @dial.cracks) { return }
  before = copy @round
  if @round.dial.redraw(drawn) is some(fault) {
    @remark = :refused(fault)
    return
  }

  @history.record(before)
  log_cracks()
  if drawn.any(crack => not before.dial.cracks.has(crack)) { sound.snap() }
  if @is_solved { sound.strike(@dial.puzzle.shard_count, @ticket.level) }
}

fn log_cracks() {
  log(if @is_solved { :win } else { :redraw })
}

fn log(act: Act) { logbook.record(@ticket, act, @dial.cracks, @hints_taken) }

// The tab's own game, unless the address links to something else.
fn resumed() -> Opening? {
  own_game(try if router.query("dial") is none { @tab_game.value?.ticket } else { linked_ticket() })
}

fn first_game(first: Ticket) -> Opening {
  own_game(first) else Opening(first, if_unfinished(book.listed(logbook.book, first)))
}

// A dial that's linked or dealt takes up its entry only if that's unfinished.
fn if_unfinished(entry: Entry?) -> Entry? {
  if (try entry).mark.is_finished() { none } else { entry }
}

fn own_game(wanted: Ticket) -> Opening? {
  kept = try @tab_game.value
  if kept.ticket != wanted { return none }
  restored = try kept.restore(dealer.deal(kept.ticket))
  Opening { round: Round { ticket: kept.ticket, dial: restored }, hints_taken: kept.hints_taken }
}

fn random_ticket() -> Ticket {
  Ticket { level: progress.level, serial: 1 + Random.below(dealer.last_serial) }
}

// A shared link names its dial, as in "?dial=mantel-1204".
fn linked_ticket() -> Ticket? { dealer.read_ticket(try router.query("dial")) }

fn is_link_broken() -> Bool { router.query("dial") is not none and linked_ticket() is none }
