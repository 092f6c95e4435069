import widgets/dialog
import widgets/shortcuts
import ../keyboard
import ./examples { Examples }

pub view Help(on.close) {
  <dialog.Dialog class="help" aria-label="How to play" on.close={on.close()}>
    <h2 tabindex="-1" autofocus>"How to play"</h2>
    <p>
      "An old puzzle asks how a clock face could break into pieces with equal sums. Make the number "
      "of shards that a dial asks for, all with the same total. Every dial has an answer."
    </p>
    <Examples/>
    <ul>
      <li>
        "Drag from rim to rim, or tap both ends. A crack passes between letters, never through one."
      </li>
      <li>
        "Letters that stay side by side are read together. The red figure is what they're worth."
      </li>
      <li>
        "Cracks may cross or share an end, but every shard needs a letter. Three that all cross "
        "meet at one point and make six shards, and no other crack may cross them."
      </li>
      <li>"Drag a crack's pin to move that end. Drop it in the middle to mend the crack."</li>
      <li>
        "The logbook keeps each dial that you start. Solve one of today's dials each day, without "
        "Answer, to keep up a streak."
      </li>
    </ul>
    <details>
      <summary>"With a keyboard"</summary>
      <p>
        "Tab to the dial. The arrow keys go from gap to gap, Enter starts or ends a crack, and Delete "
        "mends one. With no cracks left, Enter on a pin picks it up."
      </p>
      <shortcuts.Sheet commands={keyboard.commands}/>
    </details>
    <footer><button class="primary" on.click={on.close()}>"Get cracking"</button></footer>
  </dialog.Dialog>
}
