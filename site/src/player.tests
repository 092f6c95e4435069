// The player in generated games.
//
// A test chooses its mix of steps with a variant of its own, whose cases are named as some of
// Step's are. Narrowing Step with a `where` would be neater, but it generates far fewer long games.
import test_tabs { BrowserTab, css }
import ./playing { open_pocket_watch }
import ./rules/dealer { Level }

// `crack` leaves nothing in hand, though `loose_crack` may.
type Step =
  | crack
  | loose_crack
  | strike
  | walk
  | delete
  | escape
  | undo
  | redo
  | hint_key
  | hint
  | new_dial_key
  | new_dial
  | mend_all
  | answer
  | choose_level

// How many gaps the arrow keys pass, or else which level is chosen.
pub type Stride = Int where 1 <= it <= 9

// It's muted, so that the game can run without Chromium.
pub fn begin_game() -> BrowserTab {
  tab = open_pocket_watch()
  tab.click("Mute")
  tab
}

pub fn take_step(tab: BrowserTab, name: Str, stride: Stride) {
  match Step.from_name(name) else panic("{name} isn't a step") {
    :crack => press_on_dial(tab, ["enter"] + List.filled(stride, "left") + ["enter", "escape"])
    :loose_crack => press_on_dial(tab, ["enter"] + List.filled(stride, "left") + ["enter"])
    :strike => press_on_dial(tab, List.filled(stride, "right") + ["enter"])
    :walk => press_on_dial(tab, List.filled(stride, "right"))
    :delete => press_on_dial(tab, ["delete"])
    :escape => press_on_dial(tab, ["escape"])
    :undo => tab.press("ctrl+z")
    :redo => tab.press("ctrl+shift+z")
    :hint_key => tab.press("h")
    :hint => click_if_enabled(tab, "Hint")
    :new_dial_key => tab.press("n")
    :new_dial => tab.click("New dial")
    :mend_all => click_if_enabled(tab, "Mend all")
    :answer => click_if_enabled(tab, "Answer")
    :choose_level => tab.click(Level.all[stride % Level.all.size].title)
  }
}

fn press_on_dial(tab: BrowserTab, keys: [Text]) {
  for key in keys { tab.press_in(css(".clock"), key) }
}

fn click_if_enabled(tab: BrowserTab, button: Str) {
  if tab.is_enabled(button) { tab.click(button) }
}
