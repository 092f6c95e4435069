// The shards, with their letters and their arithmetic.
import ../drawing/geometry { Point }
import ../drawing/glyphs
import ../drawing/hanging
import ../drawing/labels
import ../drawing/pieces { Piece }
import ../drawing/tags { Tag }
import ../drawing/text_sizes { line_height, tag_height, total_height }
import ../rules/shards { Run }

const values_radius = 326.0

// `spread` is from 0, when the shards fit together, to 1. All the undersides are drawn first, so
// that none lies on top of a neighbor.
pub view Shards(pieces: List<Piece>, spread: F64) {
  for i, piece in pieces key i {
    <Drifting piece={piece} spread={spread}>
      <path class="shadow" d={piece.path}/>
      <path class="underside" d={piece.path}/>
    </Drifting>
  }
  for i, piece in pieces key i {
    <Drifting piece={piece} spread={spread}>
      <g class="shard" class.whole={pieces.size == 1} data-tint={i % 8}>
        <Enamel index={i} path={piece.path}/>
        for run in piece.shard.runs key run.letters[0].from { <RunView run={run}/> }
      </g>
    </Drifting>
  }
}

pub view Labels(pieces: List<Piece>, spread: F64, target: Int) {
  for i, piece in hanging.hang_if_crowded(pieces, spread) key i {
    label = piece.label else continue
    total = piece.shard.total()
    <Drifting piece={piece} spread={spread}>
      <g class="label" class.on-target={total == target}>
        match label {
          :written(at, scale, lines) => <Writing at={at} scale={scale} lines={lines} total={total}/>
          :tag(tag) => <TagView tag={tag}/>
        }
      </g>
    </Drifting>
  }
}

view Drifting(piece: Piece, spread: F64, children: view()) {
  drift = piece.drift.times(spread)

  <g class="drifting" style.translate="{drift.x.round()}px {drift.y.round()}px">children()</g>
}

view Enamel(index: Int, path: Str) {
  <clipPath id="shard-{index}"><path d={path}/></clipPath>
  <path class="enamel" d={path}/>
  <g class="engraving" clip-path="url(#shard-{index})">
    <circle class="glaze" r="500"/>
    <circle r="488"/>
    <circle r="468"/>
    <circle class="minutes" r="478" pathLength="60"/>
    <circle class="hours" r="478" pathLength="12"/>
    <circle class="faint" r={geometry.middle_radius}/>
  </g>
  <path class="edge" d={path}/>
}

view RunView(run: Run) {
  (first, last) = (run.letters[0], run.letters[run.letters.size - 1])
  at = geometry.at(F64(first.from + first.to + last.from + last.to) / 4.0, values_radius)

  <g class="run">
    for letter in run.letters key letter.from {
      <path class="letter" data-letter={letter.symbol.glyph} d={glyphs.path(letter)}/>
    }
    <text class="value" x={at.x.round()} y={at.y.round()}>{run.value()}</text>
  </g>
}

view Writing(at: Point, scale: F64, lines: List<Text>, total: Int) {
  top = -labels.height(lines) / 2.0

  <g transform="translate({at.x.round()} {at.y.round()}) scale({scale.to_fixed(2)})">
    for i, line in lines key i {
      <text class="sum" y={top + (F64(i) + 0.5) * line_height}>{line}</text>
    }
    <text class="total" y={-top - total_height / 2.0}>{total}</text>
  </g>
}

view TagView(tag: Tag) {
  (at, width, half) = (tag.at, tag.width(), tag_height / 2.0)

  if tag.string is some(string) {
    line = geometry.line_path([string.knot, string.eyelet])
    <g class="string">
      <path class="casing" d={line}/>
      <circle cx={string.knot.x.round()} cy={string.knot.y.round()} r="11"/>
      <path d={line}/>
    </g>
  }
  <g class="tag" transform="translate({at.x.round()} {at.y.round()}) rotate({tag.degrees.round()})">
    <rect x={-width / 2.0} y={-half} width={width} height={tag_height} rx={half}/>
    <text>{tag.text}</text>
  </g>
}
