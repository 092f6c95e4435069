// The game that each tab keeps for itself, so that a reload or Back can return to it.
import browser
import storage
import ./game
import ./opening { Game }
import ./progress
import ./rules/dealer { Ticket }
import ./rules/kept { Kept }
import ./unsaved

// If the browser can't save this, play goes on without a word.
live saved = storage.slot<Kept?>("game", none, area: :session, shows_notice: false)

live in_play = Kept { ticket: game.ticket, cracks: game.dial.cracks, hints_taken: game.hints_taken }

pub fn ticket() -> Ticket? { @saved.value?.ticket }

// This is none if the kept game is of another dial, or no player could have come to it.
pub fn restore(wanted: Ticket) -> Game? {
  kept = try @saved.value
  if kept.ticket != wanted { return none }
  dial = try kept.restore(dealer.deal(wanted))
  Game { ticket: wanted, dial, hints_taken: kept.hints_taken }
}

task keep_game {
  restart on @in_play

  @saved.set(@in_play)
  unsaved.retry_tab_storage()
}

// Back can bring this page out of the browser's cache, after the tab has played on in another.
task watch_for_return {
  window.on_pageshow(event => if event.persisted { catch_up() })
}

fn catch_up() {
  progress.read_again()
  unsaved.read_again()
  @saved.read_again()

  // If this page's last save failed, what's kept may be older than its own game.
  if @saved.has_failed or @saved.value == @in_play { return }
  if opening.resumed() is some(latest) { game.resume(latest) } else { @saved.set(@in_play) }
}
