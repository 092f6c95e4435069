// Playing with the keyboard: the keys on the dial, and the shortcuts for the buttons.
import widgets/shortcuts { Command }
import ./aiming
import ./game
import ./rules/cracks

pub type Shortcut = cancel | undo | redo | hint | new_dial | help

pub const commands: List<Command<Shortcut>> = [
  Command { id: :cancel, label: "Drop the crack you're drawing", keys: "escape" },
  Command { id: :undo, label: "Undo", keys: "mod+z" },
  Command { id: :redo, label: "Redo", keys: "mod+shift+z" },
  Command { id: :hint, label: "Hint", keys: "h" },
  Command { id: :new_dial, label: "New dial", keys: "n" },
  Command { id: :help, label: "How to play", keys: "?" },
]

pub fn press_on_dial(event: KeyEvent) {
  if event.ctrl or event.alt or event.meta { return }
  match event.key {
    "ArrowRight" | "ArrowDown" => step(1)
    "ArrowLeft" | "ArrowUp" => step(-1)
    "Enter" | " " => if not event.repeat { strike() }
    "Delete" | "Backspace" => if not event.repeat { aiming.mend_one() }
    else => return
  }

  event.prevent_default()
}

fn step(direction: Int) {
  gaps = game.dial.puzzle.face.gaps
  index = gaps.find_where(gap => gap.tick == aiming.cursor).map(at => at + direction) else 0
  aiming.point_at(gaps[index.floor_mod(gaps.size)].tick)
}

fn strike() {
  if aiming.aim is not none {
    aiming.finish_crack()
    return
  }

  if aiming.cursor is none { step(0) }
  if game.dial.cracks_left() == 0
      and aiming.cursor is some(end)
      and cracks.ends(game.dial.cracks).has(end) {
    aiming.lift_end(end)
  } else {
    aiming.begin_crack()
  }
}
