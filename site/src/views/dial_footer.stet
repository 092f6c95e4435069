// The dial's name and mark, and a link to it.
import icons { Icon }
import widgets/toasts
import ../address
import ../game
import ../logbook
import ../rules/book
import ./mark_badge { MarkBadge }

action copy_link() {
  skip if running

  link = address.link_to(game.ticket)
  if await Clipboard.write(link) {
    toasts.show("The link to this dial is copied.", kind: :success)
  } else {
    toasts.show("This browser wouldn't copy the link. It's {link}", kind: :warning, duration: 0s)
  }
}

pub view DialFooter() {
  <footer>
    <p>
      <span class="dial-name">{game.ticket.title()}</span>
      if logbook.listed(game.ticket) is some(entry) { <MarkBadge mark={entry.mark}/> }
      if game.is_todays { <b class="todays">"This is today's dial"</b> }
    </p>
    <span class="solved-count">
      "{book.solved_count(logbook.book, game.ticket.level)} solved at this level"
    </span>
    <button class="ghost small" on.click={copy_link()}><Icon name={icons.link}/>"Copy link"</button>
  </footer>
}
