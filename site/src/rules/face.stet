// Where the letters stand on a clock face.
//
// A place on the rim is a whole number of ticks, counted clockwise. Each letter fills a wedge
// between two ticks, so whether a crack touches it is a question about integers.
import ./roman { Number, Symbol }

part proofs/face

pub const ticks_in_turn = 3600
pub const ticks_in_hour = 300
const letter_spacing = 18
const widest_numeral = 250

// Ticks are counted from half an hour before twelve, so that no numeral lies across the place where
// they start over.
pub type Tick = Int where 0 <= it < ticks_in_turn

// An hour is from 0 to 11, so that twelve o'clock is 0.
pub data Letter { symbol: Symbol, hour: Int, from: Tick, to: Tick } where from < to

// A place between two letters, where a crack can reach the rim. `before` and `after` are its
// neighbors, going clockwise.
pub data Gap { tick: Tick, before: Letter, after: Letter }

pub type Face {
  // Hour by hour, with each numeral's letters in the order in which they're read.
  pub readonly letters: List<Letter>,
  // Clockwise. Gap i is just before the ith letter of the ring.
  pub readonly gaps: List<Gap>,
}
  claim are_in_reading_order(@letters)
  // Going round the gaps passes each letter once.
  claim is_permutation(@gaps.map(gap => gap.after), @letters)
  claim take_turns(@gaps)

// `numbers` begins with the one at twelve o'clock.
pub fn Face.new(numbers: [Number]) -> Face {
  require numbers.size == 12 and numbers.all(fits)

  // The letters spell the twelve numbers, in order.
  claim every hour, number in numbers { symbols_at(hour, result.letters) == roman.spelling(number) }
  claim whole_worth(result.letters) == numbers.sum(number => Int(number))

  var letters = List<Letter>()
  for hour, number in numbers {
    invariant are_in_reading_order(letters) and every letter in letters { letter.hour < hour }
    invariant every done in 0..hour { symbols_at(done, letters) == roman.spelling(numbers[done]) }
    invariant letters.size >= hour

    letters.append(lay_out(roman.spell(number), hour))
  }

  Face { gaps: gaps_between(letters.sorted_by(letter => letter.from)), letters }
}

pub fn Face.numeral(self, hour: Int) -> List<Symbol> {
  claim result == symbols_at(hour, @letters)

  @letters.filter(letter => letter.hour == hour).map(letter => letter.symbol)
}

// What the numerals add up to while they're whole.
pub fn Face.total(self) -> Int {
  claim result == whole_worth(@letters)

  var total = 0
  for hour in 0..12 { total += roman.value(@numeral(hour)) }

  total
}

pub fn Face.has_gap_at(self, tick: Tick) -> Bool {
  claim result == any gap in @gaps { gap.tick == tick }

  @gaps.any(gap => gap.tick == tick)
}

// Whether a number's numeral leaves room between it and the next hour's.
pub fn fits(number: Number) -> Bool { numeral_width(roman.spell(number)) <= widest_numeral }

// On most clocks the lower numerals hang upside down, which makes IX look like XI. Here they're
// turned upright, so they're read counterclockwise.
pub fn is_turned(hour: Int) -> Bool { 4 <= hour <= 8 }

pub fn Letter.covers(self, tick: Int) -> Bool { @from <= tick <= @to }

pub fn Gap.is_in_numeral(self) -> Bool { @before.hour == @after.hour }

// How much the face's total grows when a crack passes here.
pub fn Gap.gain(self) -> Int {
  claim result == @discount()

  if not @is_in_numeral() { return 0 }
  if is_turned(@before.hour) { return roman.gain(@after.symbol, @before.symbol) }
  roman.gain(@before.symbol, @after.symbol)
}

// No two letters touch, and a crack that ends at a gap touches none.
pub proof fn letters_keep_apart(clock: Face, tick: Int) {
  claim every i, letter in clock.letters {
    every j, other in clock.letters { i == j or not (letter.covers(tick) and other.covers(tick)) }
  }

  claim every gap in clock.gaps {
    every letter in clock.letters { not letter.covers(gap.tick) }
  }
}

// How near a letter may come to the place where a crack passes, in ticks.
const clearance = 9

pub spec fn symbols_at(hour: Int, letters: [Letter]) -> [Symbol] {
  letters.filter(letter => letter.hour == hour).map(letter => letter.symbol)
}

pub spec fn whole_worth(letters: [Letter]) -> Int {
  range_list(0, 12).sum(hour => roman.reading(symbols_at(hour, letters)))
}

// Each letter is well inside its own hour, and there's room for a crack between any two.
pub spec fn are_in_reading_order(letters: [Letter]) -> Bool {
  (every letter in letters { letter.is_in_its_hour() }) and every j in 0..letters.size {
    every i in 0..j { letters[i].is_read_before(letters[j]) }
  }
}

pub spec fn Letter.is_in_its_hour(self) -> Bool {
  0 <= @hour < 12
    and @hour * ticks_in_hour + clearance <= @from
    and @to + clearance <= (@hour + 1) * ticks_in_hour
}

pub spec fn Letter.is_read_before(self, later: Letter) -> Bool {
  if @hour != later.hour { return @hour < later.hour }
  if 4 <= @hour <= 8 { later.is_clear_of(self) } else { @is_clear_of(later) }
}

pub spec fn Letter.is_clear_of(self, clockwise: Letter) -> Bool {
  @to + 2 * clearance <= clockwise.from
}

// Going clockwise, there's a gap, a letter, a gap and so on, and each gap knows its neighbors.
pub spec fn take_turns(gaps: [Gap]) -> Bool {
  gaps.size > 0
    and gaps[0].before == gaps[gaps.size - 1].after
    and not gaps[0].is_in_numeral()
    and (every i in 1..gaps.size { gaps[i].before == gaps[i - 1].after })
    and every i, gap in gaps {
      every j, other in gaps {
        if j < i {
          other.after.to + clearance <= gap.tick
        } else {
          gap.tick + clearance <= other.after.from
        }
      }
    }
}

// The discount of the gap's two letters, taken in the order in which they're read.
pub spec fn Gap.discount(self) -> Int {
  if @before.hour != @after.hour { return 0 }
  if 4 <= @before.hour <= 8 { return roman.discount(@after.symbol, @before.symbol) }
  roman.discount(@before.symbol, @after.symbol)
}

table width(symbol: Symbol) -> Int {
  :one          => 30
  :five or :ten => 62
  :fifty        => 54
}

fn numeral_width(symbols: [Symbol]) -> Int {
  symbols.sum(width) + letter_spacing * (symbols.size - 1)
}

fn lay_out(symbols: [Symbol], hour: Int) -> List<Letter> {
  proved require 0 <= hour < 12 and numeral_width(symbols) <= widest_numeral
  claim result.map(letter => letter.symbol) == symbols
  claim are_in_reading_order(result) and every letter in result { letter.hour == hour }

  middle = hour * ticks_in_hour + ticks_in_hour / 2
  var letters = List<Letter>(), left = -numeral_width(symbols) / 2
  for at, symbol in symbols {
    invariant left == -numeral_width(symbols) / 2 + symbols[..at].sum(width) + letter_spacing * at
    invariant letters.map(letter => letter.symbol) == symbols[..at]
    invariant every letter in letters {
      letter.hour == hour
        and if is_turned(hour) {
          middle - left + letter_spacing <= letter.from
        } else {
          letter.to + letter_spacing <= middle + left
        }
    }

    right = left + width(symbol)
    (from, to) = if is_turned(hour) { (-right, -left) } else { (left, right) }
    letters.push(Letter { symbol, hour, from: middle + from, to: middle + to })
    left = right + letter_spacing
  }

  letters
}

fn gaps_between(ring: [Letter]) -> List<Gap> {
  proved require ring.size > 0 and ring[0].hour != ring[ring.size - 1].hour
  proved require every letter in ring { letter.is_in_its_hour() }
  proved require every j in 0..ring.size {
    every i in 0..j { ring[i].is_clear_of(ring[j]) }
  }

  claim result.map(gap => gap.after) == ring
  claim take_turns(result)

  List.filled_by(ring.size, i => {
    (before, after) = (ring[(i + ring.size - 1) % ring.size], ring[i])
    tick = if before.hour == after.hour {
      (before.to + after.from) / 2
    } else {
      after.hour * ticks_in_hour
    }

    Gap { tick, before, after }
  })
}
