// The player's days, the number of each day's dials, and the streak.
import ./dealer { Serial, last_serial }

// Days are counted from 1 January 2027, which is day 0.
pub type Day = Int

const minutes_in_day = 24 * 60
const days_from_1970 = 20819

// `utc_offset` is how many minutes the player's clocks are ahead of UTC.
pub fn day_at(now: Moment, utc_offset: Int) -> Day {
  (now.ms().floor_div(60_000) + utc_offset).floor_div(minutes_in_day) - days_from_1970
}

pub fn serial_on(day: Day) -> Serial { day.floor_mod(last_serial) + 1 }

pub proof fn days_are_numbered_in_turn(day: Day) {
  require day < Int.max_value()
  claim serial_on(0) == 1
  claim serial_on(day + 1) == if serial_on(day) == 9999 { 1 } else { serial_on(day) + 1 }
}

// The days won in a row, ending today or yesterday.
pub fn streak(won: Set<Day>, today: Day) -> Int {
  spec end = if won.has(today) { today } else { today - 1 }
  claim result >= 0 and not won.has(end - result)
  claim every day in end - result + 1..=end { won.has(day) }

  last = if won.has(today) { today } else { today - 1 }
  var length = 0
  while won.has(last - length) { length += 1 }

  length
}
