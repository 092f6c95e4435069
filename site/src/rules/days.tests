import time

fn serial_at(moment: Str, utc_offset: Int) -> Int {
  serial_on(day_at(time.parse(moment) else panic("{moment} is no time"), utc_offset))
}

// Honolulu is ten hours behind UTC, and India is five and a half ahead.
test serial_at {
  "2027-01-01T00:00:00Z", 0     => 1
  "2026-12-31T23:59:59.999Z", 0 => 9999
  "2027-03-01T09:00:00Z", 0     => 60
  "2027-03-01T09:00:00Z", -600  => 59
  "2027-03-01T18:29:59Z", 330   => 60
  "2027-03-01T18:30:00Z", 330   => 61
  "2028-02-29T09:00:00Z", 0     => 425
  "2054-05-17T09:00:00Z", 0     => 9999
  "2054-05-18T09:00:00Z", 0     => 1
}

fn streak_on_tenth(won: [Day]) -> Int { streak(Set.of(won), 10) }

test streak_on_tenth {
  []           => 0
  [10]         => 1
  [9, 7, 8]    => 3
  [7, 9, 10]   => 2
  [6, 7, 8]    => 0
  [10, 11, 12] => 1
}
