// The letters' shapes. They're drawn here, and not with a font, so that on every device each one
// stays inside the wedge that the rules keep cracks out of.
import ../rules/face { Letter }
import ../rules/roman { Symbol }
import ./geometry { Point, letters_inner, letters_outer }

// A stroke has a level top and a level bottom. `left` and `right` are in ticks from the letter's
// left edge, and `depth` is in hundredths of its height, from the top.
type Edge { depth: F64, left: F64, right: F64 }
type Stroke { top: Edge, bottom: Edge }

pub fn path(letter: Letter) -> Text { polygons(letter).map(geometry.closed_path).join("") }

pub fn polygons(letter: Letter) -> List<List<Point>> {
  strokes(letter.symbol).map(stroke => {
    (top, bottom) = (stroke.top, stroke.bottom)
    [
      place(letter, top.left, top.depth),
      place(letter, top.right, top.depth),
      place(letter, bottom.right, bottom.depth),
      place(letter, bottom.left, bottom.depth),
    ]
  })
}

// Letters narrow toward the center, as they do on a painted dial.
fn place(letter: Letter, across: F64, depth: F64) -> Point {
  drop = (letters_outer - letters_inner) * depth / 100.0
  if face.is_turned(letter.hour) {
    geometry.at(F64(letter.to) - across, letters_inner + drop)
  } else {
    geometry.at(F64(letter.from) + across, letters_outer - drop)
  }
}

fn strokes(symbol: Symbol) -> List<Stroke> {
  match symbol {
    :one => [top_serif(0.0, 30.0), stem(6.0, 24.0, 6.0, 24.0), foot_serif(0.0, 30.0)]
    :five => [
      top_serif(0.0, 30.0),
      top_serif(41.0, 62.0),
      stem(4.0, 23.0, 27.0, 40.0),
      stem(49.0, 54.5, 34.0, 40.0),
    ]
    :ten => [
      top_serif(0.0, 30.0),
      top_serif(40.0, 62.0),
      stem(4.0, 23.0, 39.0, 58.0),
      stem(49.0, 55.0, 7.0, 13.0),
      foot_serif(0.0, 22.0),
      foot_serif(32.0, 62.0),
    ]
    :fifty => [
      top_serif(0.0, 30.0),
      stem(6.0, 24.0, 6.0, 24.0),
      foot_serif(0.0, 54.0),
      Stroke { top: edge(68.0, 51.0, 54.0), bottom: edge(100.0, 40.0, 54.0) },
    ]
  }
}

fn edge(depth: F64, left: F64, right: F64) -> Edge { Edge { depth, left, right } }

fn stem(top_left: F64, top_right: F64, foot_left: F64, foot_right: F64) -> Stroke {
  Stroke { top: edge(0.0, top_left, top_right), bottom: edge(100.0, foot_left, foot_right) }
}

fn top_serif(left: F64, right: F64) -> Stroke {
  Stroke { top: edge(0.0, left, right), bottom: edge(5.0, left, right) }
}

fn foot_serif(left: F64, right: F64) -> Stroke {
  Stroke { top: edge(95.0, left, right), bottom: edge(100.0, left, right) }
}
