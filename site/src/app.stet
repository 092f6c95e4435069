import site
import widgets/toasts
import ./game
import ./views/clock { ClockView }
import ./views/dial_footer { DialFooter }
import ./views/goal { Goal }
import ./views/ledger { Ledger }
import ./views/level_picker { LevelPicker }
import ./views/status { Status }
import ./views/tools { Tools }

const config = site.Config { base: "./" }

view Page() {
  <main class="dark workshop level-{game.ticket.level.name}">
    <div class="brief">
      <header class="masthead"><h1>"Crack the Clock Face"</h1></header>
      <LevelPicker/>
      <Goal/>
    </div>
    <div class="bench"><ClockView/></div>
    <div class="desk">
      <Status/>
      <Tools/>
      <Ledger/>
      <DialFooter/>
    </div>
    <toasts.ToastList/>
  </main>
}
