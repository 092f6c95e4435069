// The clock, as one drawing.
import ../drawing/geometry
import ../drawing/glyphs
import ../game
import ./clock_case { Case }

pub view ClockView() {
  <svg class="clock" viewBox="-620 -620 1240 1240" role="img" aria-label="Clock face">
    <Case/>
    <circle class="enamel" r={geometry.face_radius}/>
    for letter in game.dial.puzzle.face.letters key letter.from {
      <path class="letter" data-letter={letter.symbol.glyph} d={glyphs.path(letter)}/>
    }
  </svg>
}
