// Where the tags of thin shards go.
import ./geometry { Point }
import ./labels
import ./pieces { Piece }

pub const height = 48.0

// A tag lies between the letters and the notches, until its shard drifts.
const rim_radius = 479.0

// A tag belongs to the piece at `index`. Its middle is `at`, once that piece has drifted, and it's
// turned by `degrees`.
pub data Tag { index: Int, text: Text, at: Point, degrees: F64 }

pub fn Tag.width(self) -> F64 { labels.text_width(@text) * 1.15 + 30.0 }

pub fn place(all: [Piece], spread: F64) -> List<Tag> {
  var tags = List<Tag>()
  for index, piece in all {
    some(:tag(tick, text)) = piece.label else continue
    at = geometry.at(tick, rim_radius).plus(piece.drift.times(spread))
    tags.push(Tag { index, text, at, degrees: upright(tick) })
  }

  tags
}

// A tag lies along the rim, but never upside down.
fn upright(tick: F64) -> F64 {
  geometry.degrees(tick) + if geometry.at(tick, 1.0).y > 0.0 { 180.0 } else { 0.0 }
}
