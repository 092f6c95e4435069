import site
import widgets/shortcuts
import widgets/toasts
import ./aiming
import ./game
import ./keyboard { Shortcut }
import ./today
import ./views/clock { ClockView }
import ./views/day_standing { DayStanding }
import ./views/dial_footer { DialFooter }
import ./views/examples { Examples }
import ./views/goal { Goal }
import ./views/help { Help }
import ./views/ledger { Ledger }
import ./views/level_picker { LevelPicker }
import ./views/logbook_dialog { LogbookDialog }
import ./views/masthead { Masthead }
import ./views/status { Status, Whereabouts }
import ./views/tools { Tools }

const config = site.Config { base: "./" }

var listener = shortcuts.Listener()
var shows_help = false
var shows_logbook = false

// A key that's held a moment too long mustn't spend every hint, or deal dial after dial.
fn press(event: KeyEvent) {
  shortcut = @listener.press(event, keyboard.commands) else return
  if not event.repeat or shortcut is :undo | :redo { run(shortcut) }
}

fn run(shortcut: Shortcut) {
  match shortcut {
    :cancel => aiming.cancel()
    :undo => game.undo_step()
    :redo => game.redo_step()
    :hint => game.take_hint()
    :new_dial => game.new_dial()
    :help => @shows_help = true
  }
}

fn show_logbook() {
  today.refresh()
  @shows_logbook = true
}

view Page() {
  <main class="dark workshop level-{game.ticket.level.name}" on.keydown={press(event)}>
    <div class="brief">
      <Masthead on.help={@shows_help = true}/>
      <LevelPicker/>
      <Goal/>
    </div>
    <div class="bench"><ClockView/><Whereabouts/></div>
    <div class="desk">
      <Status/>
      <Tools on.logbook={show_logbook()}/>
      <DayStanding/>
      <Ledger/>
      <DialFooter/>
      if game.dial.cracks.is_empty() and aiming.aim is none {
        <aside class="trick">
          <p>"A crack may pass between the letters of a numeral."</p>
          <Examples/>
        </aside>
      }
    </div>
    if @shows_help { <Help on.close={@shows_help = false}/> }
    if @shows_logbook { <LogbookDialog on.close={@shows_logbook = false}/> }
    <toasts.ToastList/>
  </main>
}
