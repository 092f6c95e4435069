// Faces for the other tests.
import random
import ./face { Face }
import ./roman { Number }

pub fn ordinary_face() -> Face { Face([12, 1, 2, 3, 4, 5, 6, 7, 8, 9, 10, 11]) }

pub fn random_face(seed: Int) -> Face {
  var rng = random.new(seed)
  numbers = List.filled_by(89, i => Number(i + 1)).filter(face.fits)
  Face(rng.sample(numbers, 12))
}
