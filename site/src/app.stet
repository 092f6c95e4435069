import ./game
import ./views/clock { ClockView }
import ./views/goal { Goal }
import ./views/ledger { Ledger }
import ./views/status { Status }
import ./views/tools { Tools }

view Page() {
  <main class="dark workshop level-{game.ticket.level.name}">
    <div class="brief">
      <header class="masthead"><h1>"Crack the Clock Face"</h1></header>
      <Goal/>
    </div>
    <div class="bench"><ClockView/></div>
    <div class="desk">
      <Status/>
      <Tools/>
      <Ledger/>
    </div>
  </main>
}
