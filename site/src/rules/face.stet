// Where the letters stand on a clock face.
//
// A place on the rim is a whole number of ticks, counted clockwise. Each letter fills a wedge
// between two ticks, so whether a crack touches it is a question about integers.
import ./roman { Number, Symbol }

pub const ticks_in_turn = 3600
pub const ticks_in_hour = 300
const letter_spacing = 18
const widest_numeral = 250

// Ticks are counted from half an hour before twelve, so that no numeral lies across the place where
// they start over.
pub type Tick = Int where 0 <= it < ticks_in_turn

// An hour is from 0 to 11, so that twelve o'clock is 0.
pub data Letter { symbol: Symbol, hour: Int, from: Tick, to: Tick } where from < to

// A place between two letters, where a crack can reach the rim. `before` and `after` are its
// neighbors, going clockwise.
pub data Gap { tick: Tick, before: Letter, after: Letter }

pub type Face {
  // Hour by hour, with each numeral's letters in the order in which they're read.
  pub readonly letters: List<Letter>,
  // Clockwise. Gap i is just before the ith letter of the ring.
  pub readonly gaps: List<Gap>,
}

// `numbers` begins with the one at twelve o'clock.
pub fn Face.new(numbers: [Number]) -> Face {
  require numbers.size == 12 and numbers.all(fits)

  var letters = List<Letter>()
  for hour, number in numbers { letters.append(lay_out(roman.spell(number), hour)) }

  Face { gaps: gaps_between(letters.sorted_by(letter => letter.from)), letters }
}

pub fn Face.numeral(self, hour: Int) -> List<Symbol> {
  @letters.filter(letter => letter.hour == hour).map(letter => letter.symbol)
}

// What the numerals add up to while they're whole.
pub fn Face.total(self) -> Int {
  var total = 0
  for hour in 0..12 { total += roman.value(@numeral(hour)) }

  total
}

// Whether a number's numeral leaves room between it and the next hour's.
pub fn fits(number: Number) -> Bool { numeral_width(roman.spell(number)) <= widest_numeral }

// On most clocks the lower numerals hang upside down, which makes IX look like XI. Here they're
// turned upright, so they're read counterclockwise.
pub fn is_turned(hour: Int) -> Bool { 4 <= hour <= 8 }

pub fn Letter.covers(self, tick: Int) -> Bool { @from <= tick <= @to }

pub fn Gap.is_in_numeral(self) -> Bool { @before.hour == @after.hour }

// How much the face's total grows when a crack passes here.
pub fn Gap.gain(self) -> Int {
  if not @is_in_numeral() { return 0 }
  if is_turned(@before.hour) { return roman.gain(@after.symbol, @before.symbol) }
  roman.gain(@before.symbol, @after.symbol)
}

table width(symbol: Symbol) -> Int {
  :one          => 30
  :five or :ten => 62
  :fifty        => 54
}

fn numeral_width(symbols: [Symbol]) -> Int {
  symbols.sum(width) + letter_spacing * (symbols.size - 1)
}

fn lay_out(symbols: [Symbol], hour: Int) -> List<Letter> {
  middle = hour * ticks_in_hour + ticks_in_hour / 2
  var letters = List<Letter>(), left = -numeral_width(symbols) / 2
  for symbol in symbols {
    right = left + width(symbol)
    (from, to) = if is_turned(hour) { (-right, -left) } else { (left, right) }
    letters.push(Letter { symbol, hour, from: middle + from, to: middle + to })
    left = right + letter_spacing
  }

  letters
}

fn gaps_between(ring: [Letter]) -> List<Gap> {
  List.filled_by(ring.size, i => {
    (before, after) = (ring[(i + ring.size - 1) % ring.size], ring[i])
    tick = if before.hour == after.hour {
      (before.to + after.from) / 2
    } else {
      after.hour * ticks_in_hour
    }

    Gap { tick, before, after }
  })
}
