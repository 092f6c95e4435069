// What the logbook knows of one dial.
import json { Json }
import ./cracks { Crack }
import ./days { Day }

// `hints` is the furthest hint reached. `solved_earlier` is from before there was a logbook.
pub type Mark = unfinished(hints: Size) | won(hints: Size, day: Day) | solved_earlier | answer_seen

pub fn Mark.is_finished(self) -> Bool { self is not :unfinished(_) }

pub fn Mark.is_solved(self) -> Bool { self is :won(_, _) | :solved_earlier }

pub fn Mark.is_unaided(self) -> Bool { self is :won(0, _) }

pub fn Mark.title(self) -> Text {
  match self {
    :unfinished(_) => "Unfinished"
    :won(0, _) => "Unaided"
    :won(hints, _) => hints.with_noun("hint", "hints")
    :solved_earlier => "Solved"
    :answer_seen => "Answer seen"
  }
}

// The ends of some cracks. They're plain numbers, so that a bad one can't make the mark unreadable.
pub type Ends = List<(Int, Int)>

// `ends` has an unfinished dial's latest cracks, or those that first won it. `stamp` is highest in
// the entry that was played or removed last.
//
// A removed entry is still saved, though it's never shown. Its stamp tells other tabs that their
// copies are out of date, and its hints still count towards the dial's mark.
pub data Entry { mark: Mark, ends: Ends = [], stamp: Int = 0, is_removed: Bool = false }
  where not is_removed or mark is :unfinished(_)

// Defaults are left out, so that an entry for every dial still fits in the browser.
Entry is Json {
  is_saved = true
  omits_defaults = true
}

pub type Act = redraw | win | hint | answer

// Something that the player did to a dial, with the cracks and hints that their tab then had.
pub data Move { act: Act, cracks: List<Crack>, hints: Size, day: Day, stamp: Int }

pub fn Move.ends(self) -> Ends { @cracks.map(crack => (Int(crack.from), Int(crack.to))) }

pub fn after(known: Entry?, move: Move) -> Entry {
  claim result.stamp == move.stamp and not result.is_removed

  // A finished dial's mark never changes, and nor do the cracks that won it.
  claim if known is some(entry) and entry.mark.is_finished() {
    result.mark == entry.mark and result.ends == entry.ends
  }

  // Hints aren't added up, and taking one doesn't replace the cracks that another tab drew.
  claim if (known?.mark else :unfinished(0)) is :unfinished(earlier) {
    match move.act {
      :redraw => result.mark == :unfinished(max(earlier, move.hints)) and result.ends == move.ends()
      :win => result.mark == :won(max(earlier, move.hints), move.day) and result.ends == move.ends()
      :hint => result.mark == :unfinished(max(earlier, move.hints))
        and result.ends
          == if known is some(entry) and not entry.is_removed { entry.ends } else { move.ends() }
      :answer => result.mark == :answer_seen and result.ends.is_empty()
    }
  }

  stamp = move.stamp
  entry = known else Entry { mark: :unfinished(0), ends: move.ends() }
  :unfinished(earlier) = entry.mark else return Entry { ..entry, stamp }
  hints = max(earlier, move.hints)
  match move.act {
    :hint if not entry.is_removed => Entry { ..entry, mark: :unfinished(hints), stamp }
    :redraw | :hint => Entry { mark: :unfinished(hints), ends: move.ends(), stamp }
    :win => Entry { mark: :won(hints, move.day), ends: move.ends(), stamp }
    :answer => Entry { mark: :answer_seen, stamp }
  }
}

// A finished entry can't be removed. An unfinished one loses its cracks, but not its hints.
pub fn removed(entry: Entry, stamp: Int) -> Entry {
  claim result.mark == entry.mark
  claim if entry.mark.is_finished() {
    result == entry
  } else {
    result.is_removed and result.ends.is_empty() and result.stamp == stamp
  }

  if entry.mark.is_finished() { return entry }
  Entry { mark: entry.mark, stamp, is_removed: true }
}

// Puts what a tab knows together with what's saved, either of which may be behind the other.
pub fn joined(known: Entry, saved: Entry) -> Entry {
  claim result.stamp == max(known.stamp, saved.stamp)

  // A finished mark that's been saved stands, and one that hasn't isn't lost to an unfinished one.
  claim if saved.mark.is_finished() {
    result.mark == saved.mark and result.ends == saved.ends
  } else if known.mark.is_finished() {
    result.mark == known.mark and result.ends == known.ends
  }

  claim if (known.mark, saved.mark) is (:unfinished(one), :unfinished(other)) {
    result.mark == :unfinished(max(one, other))
      and result.ends == if known.stamp > saved.stamp { known.ends } else { saved.ends }
      and result.is_removed
        == if known.stamp > saved.stamp { known.is_removed } else { saved.is_removed }
  }

  stamp = max(known.stamp, saved.stamp)
  :unfinished(saved_hints) = saved.mark else return Entry { ..saved, stamp }
  :unfinished(known_hints) = known.mark else return Entry { ..known, stamp }
  later = if known.stamp > saved.stamp { known } else { saved }
  Entry { ..later, mark: :unfinished(max(known_hints, saved_hints)) }
}

// A removal stands against every earlier copy of the entry, whichever of the two was saved last.
// But it never costs a mark that another tab has just earned.
pub proof fn removal_stands(entry: Entry, other: Entry, stamp: Int) {
  require not entry.mark.is_finished() and other.stamp < stamp

  spec gone = removed(entry, stamp)
  claim every both in [joined(gone, other), joined(other, gone)] {
    if other.mark.is_finished() {
      both.mark == other.mark and not both.is_removed
    } else {
      both.is_removed
    }
  }
}

// And the next move stands against every copy of the removal.
pub proof fn move_enters_again(gone: Entry, move: Move) {
  require gone.stamp < move.stamp

  spec back = after(gone, move)
  claim not joined(back, gone).is_removed and not joined(gone, back).is_removed
}

pub type Step = move(Move) | removal(stamp: Int)

spec fn is_unhelped(step: Step) -> Bool {
  if step is :move(move) { move.hints == 0 and move.act != :answer } else { true }
}

// A dial's entry after some moves and removals, in any tabs.
spec fn played(steps: [Step]) -> Entry? {
  last = steps.last() else return none
  known = played(steps[..steps.size - 1])
  match last {
    :move(move) => after(known, move)
    :removal(stamp) => removed(try known, stamp)
  }
}

// However a dial is played or removed, it's only ever "Unaided" for a win that no hint or answer
// came before.
pub proof fn unaided_means_no_help(steps: [Step]) {
  spec mark = played(steps)?.mark else :unfinished(0)
  claim if mark == :unfinished(0) {
    every step in steps { is_unhelped(step) }
  }

  claim if mark.is_unaided() {
    any i, last in steps {
      last is :move(win) and win.act == :win and every step in steps[..i + 1] { is_unhelped(step) }
    }
  }

  if steps.size > 0 { unaided_means_no_help(steps[..steps.size - 1]) }
}
