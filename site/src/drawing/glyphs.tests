import ../rules/samples { random_face }

test "every letter is drawn inside its own wedge" (seed: Int) {
  for letter in random_face(seed).letters {
    for corner in polygons(letter).flat_map(polygon => polygon) {
      expect F64(letter.from) - 0.001 <= corner.tick() <= F64(letter.to) + 0.001
      expect letters_inner - 0.001 <= corner.length() <= letters_outer + 0.001
    }
  }
}

test "IX reads from left to right at the top and at the bottom" {
  hour = each(0, 6)
  clock = face.Face(List.filled(12, roman.Number(9)))
  [one, ten] = clock.letters.filter(letter => letter.hour == hour) else panic("IX has two letters")
  expect polygons(one)[0][0].x < polygons(ten)[0][0].x
}
