test "numbers are spelled the usual way" {
  numbers: List<Number> = [1, 3, 4, 8, 9, 14, 19, 40, 49, 56, 89]
  expect numbers.map(number => written(spell(number))).join(" ")
    == "I III IV VIII IX XIV XIX XL XLIX LVI LXXXIX"
}

test "every numeral reads back as its number" {
  number = each(1..=89)
  expect value(spell(number)) == number
}

test "order matters" {
  expect value([:one, :ten]) == 9
  expect value([:ten, :one]) == 11
}

test "splitting a numeral anywhere adds just the gain of the two letters that are parted" {
  symbols = spell(each(1..=89))
  for at in 1..symbols.size {
    expect value(symbols[..at]) + value(symbols[at..])
      == value(symbols) + gain(symbols[at - 1], symbols[at])
  }
}
