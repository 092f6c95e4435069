// The dial that's being played.
import router
import ./rules/dealer { Level, Ticket }

pub var ticket = linked_ticket() else random_ticket(:pocket)
pub var dial = dealer.deal(@ticket)

pub live is_solved = @dial.is_solved()
pub live shown_shards = @dial.shards()

// Any equal total wins, even if it isn't the one that was suggested.
pub live target = if @is_solved { @dial.shards()[0].total() } else { @dial.target() }

pub fn show_answer() { @dial.show_solution() }

// A shared link names its dial, as in "?dial=mantel-1204".
fn linked_ticket() -> Ticket? { dealer.read_ticket(try router.query("dial")) }

fn random_ticket(level: Level) -> Ticket {
  Ticket { level, serial: 1 + Random.below(dealer.last_serial) }
}
