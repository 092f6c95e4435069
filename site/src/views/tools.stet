// The buttons under the dial.
import icons { Icon }
import ../game

pub view Tools(on.logbook) {
  <div class="tools">
    <button disabled={not game.history.can_undo()} on.click={game.undo_step()}>
      <Icon name={icons.undo_2}/>"Undo"
    </button>
    <button disabled={not game.history.can_redo()} on.click={game.redo_step()}>
      <Icon name={icons.redo_2}/>"Redo"
    </button>
    <button disabled={game.dial.cracks.is_empty()} on.click={game.mend_all()}>
      <Icon name={icons.eraser}/>"Mend all"
    </button>
    <button disabled={not game.can_hint} on.click={game.take_hint()}>
      <Icon name={icons.lightbulb}/>"Hint"
    </button>
    <button disabled={game.is_solved} on.click={game.show_answer()}>
      <Icon name={icons.eye}/>"Answer"
    </button>
    <button class.primary={game.is_solved} on.click={game.new_dial()}>
      <Icon name={icons.refresh_cw}/>"New dial"
    </button>
    <button class="half" on.click={game.open_todays()}>
      <Icon name={icons.calendar_days}/>"Today's dial"
    </button>
    <button class="half" on.click={on.logbook()}><Icon name={icons.book_open}/>"Logbook"</button>
  </div>
}
