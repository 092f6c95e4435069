// The shards, with their letters and their arithmetic.
import ../drawing/geometry { Point }
import ../drawing/glyphs
import ../drawing/labels
import ../drawing/pieces { Piece }
import ../drawing/tags { Tag }
import ../drawing/text_sizes { line_height, tag_height, total_height }
import ../rules/shards { Run }

const values_radius = 326.0

// `spread` is from 0, when the shards fit together, to 1. All the undersides are drawn first, so
// that none lies on top of a neighbor.
pub view Shards(pieces: List<Piece>, spread: F64) {
  for i, piece in pieces key i {
    <Drifting piece={piece} spread={spread}>
      <path class="shadow" d={piece.path}/>
      <path class="underside" d={piece.path}/>
    </Drifting>
  }
  for i, piece in pieces key i {
    <Drifting piece={piece} spread={spread}>
      <g class="shard" class.whole={pieces.size == 1} data-tint={i % 8}>
        <Enamel index={i} path={piece.path}/>
        for run in piece.shard.runs key run.letters[0].from { <RunView run={run}/> }
      </g>
    </Drifting>
  }
}

pub view Labels(pieces: List<Piece>, spread: F64, target: Int) {
  placed = tags.place(pieces, spread)

  for i, piece in pieces key i {
    label = piece.label else continue
    total = piece.shard.total()
    <Drifting piece={piece} spread={spread}>
      <g class="label" class.on-target={total == target}>
        if label is :written(at, scale, lines) {
          <Writing at={at} scale={scale} lines={lines} total={total}/>
        } else if placed.first_where(tag => tag.index == i) is some(tag) {
          <TagView tag={tag} drift={piece.drift.times(spread)}/>
        }
      </g>
    </Drifting>
  }
}

view Drifting(piece: Piece, spread: F64, children: view()) {
  drift = piece.drift.times(spread)

  <g class="drifting" style.translate="{drift.x.round()}px {drift.y.round()}px">children()</g>
}

view Enamel(index: Int, path: Str) {
  <clipPath id="shard-{index}"><path d={path}/></clipPath>
  <path class="enamel" d={path}/>
  <g class="engraving" clip-path="url(#shard-{index})">
    <circle class="glaze" r="500"/>
    <circle r="488"/>
    <circle r="468"/>
    <circle class="minutes" r="478" pathLength="60"/>
    <circle class="hours" r="478" pathLength="12"/>
    <circle class="faint" r={geometry.middle_radius}/>
  </g>
  <path class="edge" d={path}/>
}

view RunView(run: Run) {
  (first, last) = (run.letters[0], run.letters[run.letters.size - 1])
  at = geometry.at(F64(first.from + first.to + last.from + last.to) / 4.0, values_radius)

  <g class="run">
    for letter in run.letters key letter.from {
      <path class="letter" data-letter={letter.symbol.glyph} d={glyphs.path(letter)}/>
    }
    <text class="value" x={at.x.round()} y={at.y.round()}>{run.value()}</text>
  </g>
}

view Writing(at: Point, scale: F64, lines: List<Text>, total: Int) {
  top = -labels.height(lines) / 2.0

  <g transform="translate({at.x.round()} {at.y.round()}) scale({scale.to_fixed(2)})">
    for i, line in lines key i {
      <text class="sum" y={top + (F64(i) + 0.5) * line_height}>{line}</text>
    }
    <text class="total" y={-top - total_height / 2.0}>{total}</text>
  </g>
}

// This is drawn on its shard, which has already moved by `drift`.
view TagView(tag: Tag, drift: Point) {
  (at, width, half) = (tag.at.minus(drift), tag.width(), tag_height / 2.0)

  if tag.knot is some(knot) {
    tied = knot.minus(drift)
    line = geometry.line_path([tied, tag.eyelet().minus(drift)])
    <g class="string">
      <path class="casing" d={line}/>
      <circle cx={tied.x.round()} cy={tied.y.round()} r="11"/>
      <path d={line}/>
    </g>
  }
  <g class="tag" transform="translate({at.x.round()} {at.y.round()}) rotate({tag.degrees.round()})">
    <rect x={-width / 2.0} y={-half} width={width} height={tag_height} rx={half}/>
    <text>{tag.text}</text>
  </g>
}
