// The guides that help to aim a crack: notches, hints, pins and the chisel.
import ../aiming
import ../drawing/crack_lines
import ../drawing/geometry { face_radius, middle_radius, notch_radius, pin_radius }
import ../drift
import ../game
import ../pointer
import ../rules/aim { Aim }
import ../rules/cracks
import ../rules/face { Tick }
import ../rules/hints

// A notch in the case shows each place where a crack can start.
pub view Notches() {
  for gap in game.dial.puzzle.face.gaps key gap.tick {
    <path class="notch" d="M0 {10.0 - notch_radius}l-8 -20h16z" transform={turned_to(gap.tick)}/>
  }
}

pub view HintGuides() {
  for crack in hints.traced(game.dial, game.hints_taken) key (crack.from, crack.to) {
    line = crack_lines.whole_line(crack, [crack])
    moved = crack_lines.with_ends_moved(line, drift.at(crack.from), drift.at(crack.to))
    <path class="traced" d={geometry.line_path(moved)}/>
  }
  for gap in hints.splits(game.dial, game.hints_taken) key gap.tick {
    <AtGap class="split" tick={gap.tick}>
      <path class="star" d="M0 -538l9 24 24 9 -24 9 -9 24 -9 -24 -24 -9 24 -9z"/>
    </AtGap>
  }
}

pub view AimGuides() {
  for end in cracks.ends(aiming.shown_cracks) key end {
    <g class="pin" transform={turned_to(end)}>
      <path d="M0 -506V-540"/>
      <circle cy={-pin_radius} r="20"/>
    </g>
  }
  if aiming.aim is some(aim) {
    <AimedCrack aim={aim}/>
    <Chisel tick={aim.anchor}/>
  }
  if aiming.cursor is some(tick) {
    <g class.spent={aiming.aim is none and game.dial.cracks_left() == 0}><Chisel tick={tick}/></g>
  }
}

view AimedCrack(aim: Aim) {
  if aim.crack() is some(crack) {
    line = crack_lines.whole_line(crack, aiming.shown_cracks)
    <path class="aimed" class.refused={not aiming.is_allowed} d={geometry.line_path(line)}/>
  } else if aim.tip is none and pointer.position is some(loose_end) {
    line = [geometry.at(F64(aim.anchor), middle_radius), loose_end]
    <path class="aimed loose" d={geometry.line_path(line)}/>
  }
}

view Chisel(tick: Tick) {
  <AtGap class="chisel" tick={tick}>
    <path class="score" d="M0 {-face_radius}V{-middle_radius}"/>
    <path class="blade" d="M0 -498l-17 -44v-30h34v30z"/>
  </AtGap>
}

// Turns a guide that's drawn at the top of the face to a gap, and keeps it there as the shards
// drift.
view AtGap(tick: Tick, children: view(), ...g) {
  moved = drift.at(tick)

  <g transform={turned_to(tick)} style.translate="{moved.x.round()}px {moved.y.round()}px" ...>
    children()
  </g>
}

fn turned_to(tick: Tick) -> Text { "rotate({geometry.degrees(F64(tick))})" }
