// Roman numerals: how a number is spelled, and what a row of letters is worth.

pub table Symbol | glyph: Str | worth: Int {
  one            | "I"        | 1
  five           | "V"        | 5
  ten            | "X"        | 10
  fifty          | "L"        | 50
}

// From 90 on, a numeral would need a C.
pub type Number = Int where 1 <= it <= 89

pub fn spell(number: Number) -> List<Symbol> {
  spell_digit(number / 10, :ten, :fifty, :fifty) + spell_digit(number % 10, :one, :five, :ten)
}

fn spell_digit(digit: Int, unit: Symbol, half: Symbol, whole: Symbol) -> List<Symbol> {
  match digit {
    4 => [unit, half]
    9 => [unit, whole]
    5..=8 => [half] + List.filled(digit - 5, unit)
    else => List.filled(digit, unit)
  }
}

// Letters add up, except that one which stands just before a larger one is taken away.
pub fn value(symbols: [Symbol]) -> Int {
  var total = 0
  for i, symbol in symbols {
    is_taken_away = i + 1 < symbols.size and symbol.worth < symbols[i + 1].worth
    total += if is_taken_away { -symbol.worth } else { symbol.worth }
  }

  total
}

// What's gained by parting two neighboring letters. The I of IX goes from -1 to +1, which gains 2.
pub fn gain(left: Symbol, right: Symbol) -> Int {
  if left.worth < right.worth { 2 * left.worth } else { 0 }
}

pub fn written(symbols: [Symbol]) -> Text { symbols.map(symbol => symbol.glyph).join("") }
