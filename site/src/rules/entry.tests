// Each move is an act and the tab's hints. Its one crack ends at the move's number.
fn outcome(acts: [(Act, Size)]) -> Text {
  var known: Entry? = none
  for i, (act, hints) in acts {
    known =
      after(known, Move { act, cracks: [Crack { from: 0, to: i + 1 }], hints, day: 0, stamp: i })
  }

  entry = known else return "no entry"
  "{entry.mark.title()} [{entry.ends.map(((_, to)) => "{to}").join(" ")}]"
}

test outcome {
  [(:redraw, 0), (:redraw, 0)]                     => "Unfinished [2]"
  [(:redraw, 0), (:hint, 1)]                       => "Unfinished [1]"
  [(:win, 0), (:hint, 1), (:answer, 1), (:win, 1)] => "Unaided [1]"
  [(:hint, 1), (:win, 0)]                          => "1 hint [2]"
  [(:hint, 1), (:hint, 2), (:hint, 1), (:win, 0)]  => "2 hints [4]"
  [(:win, 3)]                                      => "3 hints [1]"
  [(:redraw, 0), (:answer, 0), (:win, 0)]          => "Answer seen []"
}

test "two tabs that each save what they know stop once they agree" (one: Entry, other: Entry) {
  saved = joined(one, other)
  expect joined(other, saved) == saved and joined(one, saved) == saved
}
