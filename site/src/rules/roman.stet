// Roman numerals: how a number is spelled, and what a row of letters is worth.

pub table Symbol | glyph: Str | worth: Int {
  one            | "I"        | 1
  five           | "V"        | 5
  ten            | "X"        | 10
  fifty          | "L"        | 50
}

// From 90 on, a numeral would need a C.
pub type Number = Int where 1 <= it <= 89

pub fn spell(number: Number) -> List<Symbol> {
  claim result == spelling(number)
  claim reading(result) == number

  spell_digit(number / 10, :ten, :fifty, :fifty) + spell_digit(number % 10, :one, :five, :ten)
}

fn spell_digit(digit: Int, unit: Symbol, half: Symbol, whole: Symbol) -> List<Symbol> {
  match digit {
    4 => [unit, half]
    9 => [unit, whole]
    5..=8 => [half] + List.filled(digit - 5, unit)
    else => List.filled(digit, unit)
  }
}

// Letters add up, except that one which stands just before a larger one is taken away.
pub fn value(symbols: [Symbol]) -> Int {
  claim result == reading(symbols)

  var total = 0
  for i, symbol in symbols {
    is_taken_away = i + 1 < symbols.size and symbol.worth < symbols[i + 1].worth
    total += if is_taken_away { -symbol.worth } else { symbol.worth }
  }

  total
}

// What's gained by parting two neighboring letters. The I of IX goes from -1 to +1, which gains 2.
pub fn gain(left: Symbol, right: Symbol) -> Int {
  claim result == reading([left]) + reading([right]) - reading([left, right])

  if left.worth < right.worth { 2 * left.worth } else { 0 }
}

pub fn written(symbols: [Symbol]) -> Text { symbols.map(symbol => symbol.glyph).join("") }

// What a row of letters is worth: each adds its own worth, less a discount for each pair like IX.
pub spec fn reading(symbols: [Symbol]) -> Int {
  if symbols.size == 0 { return 0 }
  last = symbols[symbols.size - 1]
  if symbols.size == 1 { return last.worth }
  reading(symbols[..symbols.size - 1]) + last.worth - discount(symbols[symbols.size - 2], last)
}

// IX is worth 2 less than an I and an X, and XL is worth 20 less than an X and an L.
pub spec fn discount(left: Symbol, right: Symbol) -> Int {
  match (left, right) {
    (:one, :five) | (:one, :ten) | (:one, :fifty) => 2
    (:five, :ten) | (:five, :fifty) => 10
    (:ten, :fifty) => 20
    else => 0
  }
}

// Whatever cracks leave of a numeral is a proper numeral too, and is worth the number it spells.
pub proof fn parts_are_numerals(number: Number, from: Int, to: Int) {
  require 0 <= from < to <= spell(number).size

  spec part = spell(number)[from..to]
  claim 1 <= reading(part) <= 89
  claim part == spelling(reading(part))
}

pub spec fn spelling(number: Int) -> [Symbol] { usual_tens(number / 10) + usual_ones(number % 10) }

spec fn usual_tens(digit: Int) -> [Symbol] {
  match digit {
    1 => [:ten]
    2 => [:ten, :ten]
    3 => [:ten, :ten, :ten]
    4 => [:ten, :fifty]
    5 => [:fifty]
    6 => [:fifty, :ten]
    7 => [:fifty, :ten, :ten]
    8 => [:fifty, :ten, :ten, :ten]
    else => []
  }
}

spec fn usual_ones(digit: Int) -> [Symbol] {
  match digit {
    1 => [:one]
    2 => [:one, :one]
    3 => [:one, :one, :one]
    4 => [:one, :five]
    5 => [:five]
    6 => [:five, :one]
    7 => [:five, :one, :one]
    8 => [:five, :one, :one, :one]
    9 => [:one, :ten]
    else => []
  }
}
