import ./game
import ./views/clock { ClockView }

view Page() {
  <main class="dark workshop level-{game.ticket.level.name}">
    <header class="masthead"><h1>"Crack the Clock Face"</h1></header>
    <div class="bench"><ClockView/></div>
    <button on.click={game.show_answer()}>"Show the answer"</button>
  </main>
}
