// Each move is an act and the tab's hints. Its one crack ends at the move's number.
fn outcome(acts: [(Act, Size)]) -> Text {
  var known: Entry? = none
  for i, (act, hints) in acts {
    known =
      after(known, Move { act, cracks: [Crack { from: 0, to: i + 1 }], hints, day: 0, stamp: i })
  }

  entry = known else return "no entry"
  "{entry.mark.title()} [{entry.ends.map(((_, to)) => "{to}").join(" ")}]"
}

test outcome {
  [(:redraw, 0), (:redraw, 0)]                     => "Unfinished [2]"
  [(:redraw, 0), (:hint, 1)]                       => "Unfinished [1]"
  [(:win, 0), (:hint, 1), (:answer, 1), (:win, 1)] => "Unaided [1]"
  [(:hint, 1), (:win, 0)]                          => "1 hint [2]"
  [(:hint, 1), (:hint, 2), (:hint, 1), (:win, 0)]  => "2 hints [4]"
  [(:win, 3)]                                      => "3 hints [1]"
  [(:redraw, 0), (:answer, 0), (:win, 0)]          => "Answer seen []"
}

test "a removed entry keeps its hints, and comes back with the cracks of the tab that plays it" {
  gone = removed(Entry { mark: :unfinished(1), ends: [(0, 300)], stamp: 1 }, 2)
  act = each(Act.redraw, Act.hint)
  move = Move { act, cracks: [Crack { from: 0, to: 600 }], hints: 0, day: 0, stamp: 3 }
  expect after(gone, move) == Entry { mark: :unfinished(1), ends: [(0, 600)], stamp: 3 }
}

test "a removal outlasts an earlier entry, but not a later or a finished one" {
  gone = Entry { mark: :unfinished(0), stamp: 5, is_removed: true }
  (other, stays_out) = each(
    (Entry { mark: :unfinished(2), stamp: 4 }, true),
    (Entry { mark: :unfinished(0), stamp: 6 }, false),
    (Entry { mark: :won(0, 0), stamp: 4 }, false),
    (Entry { mark: :answer_seen, stamp: 4 }, false),
  )
  for both in [joined(gone, other), joined(other, gone)] {
    expect both.is_removed == stays_out and both.mark == other.mark
  }
}

test "an entry that isn't removed is saved without that flag, to take less room" {
  expect json.encode(Entry { mark: :unfinished(0), ends: [(0, 300)], stamp: 5 })
    == `{"mark":{"unfinished":0},"ends":[[0,300]],"stamp":5}`
}

test "two tabs that each save what they know stop once they agree" (one: Entry, other: Entry) {
  saved = joined(one, other)
  expect joined(other, saved) == saved and joined(one, saved) == saved
}
