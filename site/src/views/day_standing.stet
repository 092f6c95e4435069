// Where the player stands today, while one of today's dials is in play.
import ../game
import ../logbook
import ../rules/book
import ../rules/dealer { Level }
import ../today

pub view DayStanding() {
  if not game.is_todays { return }
  match book.standing(logbook.book, game.ticket.level, today.day) {
    :open => {}
    :won => <p class="standing won">"Today is won."</p>
    :spent(others) => <p class="standing">"This dial can't win today, {hope(others)}."</p>
  }
}

fn hope(levels: [Level]) -> Text {
  names = levels.map(level => level.title.lower_ascii())
  last = names.last() else return "and none of today's others can"
  earlier = names[..names.size - 1].join(", ")
  "but today's {if earlier.is_empty() { "" } else { "{earlier} or " }}{last} can"
}
