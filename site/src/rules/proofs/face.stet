part of face

// Totals follow the letters in reading order, and hints follow the gaps clockwise. This ties the
// two.

// Two letters of a numeral that are read one after the other.
pub spec data Joint { left: Letter, right: Letter }

pub spec fn joints(letters: [Letter]) -> [Joint] {
  if letters.size < 2 { return [] }
  (left, right) = (letters[letters.size - 2], letters[letters.size - 1])
  earlier = joints(letters[..letters.size - 1])
  if left.hour == right.hour { earlier + [Joint { left, right }] } else { earlier }
}

pub spec fn Gap.joint(self) -> Joint {
  if 4 <= @before.hour <= 8 {
    Joint { left: @after, right: @before }
  } else {
    Joint { left: @before, right: @after }
  }
}

spec fn Joint.is_of(self, letters: [Letter]) -> Bool {
  letters.has(@left)
    and letters.has(@right)
    and @left.hour == @right.hour
    and @left.is_read_before(@right)
    and every letter in letters {
      not (@left.is_read_before(letter) and letter.is_read_before(@right))
    }
}

proof fn joints_are_listed(letters: [Letter], joint: Joint) {
  require are_in_reading_order(letters)
  claim joints(letters).has(joint) == joint.is_of(letters)

  if letters.size > 1 { joints_are_listed(letters[..letters.size - 1], joint) }
}

proof fn joints_are_distinct(letters: [Letter]) {
  require are_in_reading_order(letters)
  claim joints(letters).all_distinct(joint => joint)

  if letters.size < 2 { return }
  earlier = letters[..letters.size - 1]
  joints_are_distinct(earlier)
  joints_are_listed(earlier, Joint {
    left: letters[letters.size - 2],
    right: letters[letters.size - 1],
  })
}

proof fn gap_has_joint(clock: Face, index: Int) {
  require 0 <= index < clock.gaps.size and clock.gaps[index].is_in_numeral()
  claim clock.gaps[index].joint().is_of(clock.letters)

  prove every gap in clock.gaps { clock.letters.has(gap.after) }
}

proof fn joint_has_gap(clock: Face, joint: Joint) {
  require joint.is_of(clock.letters)
  claim any gap in clock.gaps { gap.is_in_numeral() and gap.joint() == joint }

  prove every letter in clock.letters {
    any gap in clock.gaps { gap.after == letter }
  }

  prove every gap in clock.gaps { clock.letters.has(gap.after) }

  (first, second) = if 4 <= joint.left.hour <= 8 {
    (joint.right, joint.left)
  } else {
    (joint.left, joint.right)
  }

  i = clock.gaps.find_where(gap => gap.after == first) else return
  j = clock.gaps.find_where(gap => gap.after == second) else return
  prove i < j
  prove clock.gaps[i + 1].after.hour == first.hour
  prove j == i + 1
  prove clock.gaps[j].joint() == joint
}

// The gaps inside numerals go clockwise and the joints in reading order, but they're the same.
pub proof fn gaps_are_joints(clock: Face) {
  claim is_permutation(
    clock.gaps.filter(gap => gap.is_in_numeral()).map(gap => gap.joint()),
    joints(clock.letters),
  )

  inner = clock.gaps.filter(gap => gap.is_in_numeral()).map(gap => gap.joint())
  joints_are_distinct(clock.letters)
  prove every i, gap in clock.gaps {
    if gap.is_in_numeral() { joints(clock.letters).has(gap.joint()) }
  } by {
    gap_has_joint(clock, i)
    joints_are_listed(clock.letters, gap.joint())
  }

  prove every joint in joints(clock.letters) { inner.has(joint) } by { joint_has_gap(clock, joint) }

  prove inner.all_distinct(joint => joint)
  same_joints(inner, joints(clock.letters))
}

proof fn same_joints(one: [Joint], other: [Joint]) {
  require one.all_distinct(joint => joint) and other.all_distinct(joint => joint)
  require (every joint in one { other.has(joint) }) and every joint in other { one.has(joint) }
  claim is_permutation(one, other)
}

// One more letter adds to just its own numeral.
pub proof fn whole_worth_grows(letters: [Letter]) {
  require letters.size > 0 and are_in_reading_order(letters)

  spec last = letters[letters.size - 1]
  spec earlier = letters[..letters.size - 1]
  claim whole_worth(letters)
    == whole_worth(earlier)
      + last.symbol.worth
      - if earlier.last() is some(before) and before.hour == last.hour {
        roman.discount(before.symbol, last.symbol)
      } else {
        0
      }

  prove every hour in 0..12 {
    hour == last.hour or symbols_at(hour, letters) == symbols_at(hour, earlier)
  }

  prove symbols_at(last.hour, letters) == symbols_at(last.hour, earlier) + [last.symbol]
  if earlier.last() is some(before) and before.hour == last.hour {
    prove earlier == earlier[..earlier.size - 1] + [before]
    prove symbols_at(last.hour, earlier).last() == before.symbol
  } else {
    prove symbols_at(last.hour, earlier).size == 0
  }

  sum_differs_at(
    range_list(0, 12),
    last.hour,
    hour => roman.reading(symbols_at(hour, letters)),
    hour => roman.reading(symbols_at(hour, earlier)),
  )
}
