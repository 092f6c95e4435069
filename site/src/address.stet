// The page's address. A link names its dial there, as in "?dial=mantel-1204".
import browser
import router
import ./rules/dealer { Ticket }

pub fn has_link() -> Bool { router.query("dial") is not none }

pub fn linked_ticket() -> Ticket? { dealer.read_ticket(try router.query("dial")) }

pub fn is_link_broken() -> Bool { has_link() and linked_ticket() is none }

pub fn link_to(ticket: Ticket) -> Text {
  "{window.location.origin}{window.location.pathname}?dial={ticket.code()}"
}

pub fn drop_link() {
  if has_link() { router.replace("?") }
}

// Otherwise a reload would deal yet another dial.
task drop_broken_link {
  if is_link_broken() { drop_link() }
}
