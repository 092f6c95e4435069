// The sentence that tells the player where they stand.
import ./rules/aim { Aim }
import ./rules/cracks
import ./rules/dial { Dial }
import ./rules/face { Face, Gap }
import ./rules/hints
import ./rules/puzzle { Fault }
import ./rules/roman

// Something to say about the player's last step, such as why it did nothing.
pub type Remark =
  | refused(Fault)
  | began_in_middle
  | ended_in_middle
  | broken_link
  | split_hint
  | crack_hint
  | crack_confirmed

pub type Tone = plain | warning | success
pub data Advice { tone: Tone = :plain, text: Text }

pub fn advise(dial: Dial, aim: Aim?, remark: Remark?, has_seen_answer: Bool) -> Advice {
  if aim is some(aimed) { return while_aiming(dial, aimed) }
  if remark is some(due) { return word(due) }
  if not dial.is_solved() { return Advice { text: next_step(dial) } }
  shards = dial.shards()
  praise = if has_seen_answer { "That's one way." } else { "A clean break!" }
  Advice { tone: :success, text: "{praise} All {shards.size} shards make {shards[0].total()}." }
}

// What to say of a hint, where `taken` counts that one too.
pub fn after_hint(dial: Dial, taken: Int) -> Remark {
  if taken == 1 { return :split_hint }
  is_news = hints.traced(dial, taken) != hints.traced(dial, taken - 1)
  if is_news { :crack_hint } else { :crack_confirmed }
}

fn word(remark: Remark) -> Advice {
  tone: Tone = if remark is :split_hint | :crack_hint | :crack_confirmed {
    :plain
  } else {
    :warning
  }

  Advice { tone, text: explain(remark) }
}

fn while_aiming(dial: Dial, aim: Aim) -> Advice {
  if dial.puzzle.fault(aim.outcome()) is some(fault) { return word(:refused(fault)) }

  if aim.is_moving {
    return Advice { text: "Move this end along the rim, or to the middle to mend the crack." }
  }

  Advice { text: "Now choose where on the rim the crack ends." }
}

table explain(remark: Remark) -> Str {
  :refused(:too_many)       => "You have no cracks left. Drag a pin to move one."
  :refused(:through_letter) => "A crack can't cut through a letter."
  :refused(:repeated)       => "There's a crack there already."
  :refused(:crowded)        => "No other crack may cross three that meet."
  :refused(:blank_shard)    => "That would knock out a blank chip. Every shard needs a letter."
  :began_in_middle          => "A crack starts at the rim. Begin among the numerals."
  :ended_in_middle          => "A crack has to reach the rim again. Take it all the way across."
  :broken_link              => "That link named no dial, so this is a new one."
  :split_hint               => "Run a crack through each gap that has a blue star."
  :crack_hint               => "The dotted line is one of the cracks. Trace it."
  :crack_confirmed          => "The next hint is a crack that you've already drawn. Keep going."
}

fn next_step(dial: Dial) -> Text {
  if dial.cracks.is_empty() {
    return "Drag across the face from rim to rim, or tap two places on the rim."
  }

  (made, wanted) = (dial.shards().size, dial.puzzle.shard_count)
  if dial.cracks_left() > 0 and made < wanted {
    if made + 1 == wanted { return "Draw another crack, without crossing one." }
    return "Draw another crack. It may cross the others."
  }

  if made == wanted {
    return "The shards aren't equal yet. Drag a pin to move a crack."
  }

  reason = if cracks.do_three_meet(dial.cracks) {
    "Three cracks that meet make six."
  } else {
    "Each crossing makes one more."
  }

  "That's {made} shards, and you need {wanted}. {reason}"
}

// Names a gap for someone who can't see the dial.
pub fn describe(clock: Face, gap: Gap) -> Text {
  (before, after) = (gap.before.hour, gap.after.hour)
  numeral = clock.numeral(after)
  if not gap.is_in_numeral() {
    return "Between {roman.written(clock.numeral(before))} and {roman.written(numeral)}"
  }

  passed = clock.letters.count(letter => letter.hour == after and letter.to < gap.tick)
  at = if face.is_turned(after) { numeral.size - passed } else { passed }
  (left, right) = (roman.written(numeral[..at]), roman.written(numeral[at..]))
  "Splitting {left}{right} into {left} and {right}"
}
