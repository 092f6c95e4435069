// The clock, as one drawing.
import ../aiming
import ../drawing/geometry { Point, drawing_size }
import ../drift
import ../game
import ../keyboard
import ../pointer
import ./clock_case { Case }
import ./guides { AimGuides, HintGuides, Notches }
import ./hands { Hands }
import ./shard_views { Labels, Shards }

fn point_of(event: PointerEvent) -> Point {
  Point { x: event.x / event.width - 0.5, y: event.y / event.height - 0.5 }.times(drawing_size)
}

pub view ClockView() {
  corner = -drawing_size / 2.0

  <svg
    class="clock"
    class.aiming={aiming.aim is not none}
    class.solved={game.is_solved}
    viewBox="{corner} {corner} {drawing_size} {drawing_size}"
    role="application"
    tabindex="0"
    aria-label="Clock face. The arrow keys choose a gap, and Enter starts or ends a crack."
    on.keydown={keyboard.press_on_dial(event)}
    on.pointerdown={if event.button == 0 { pointer.press(event.id, point_of(event)) }}
    on.pointermove={pointer.move(event.id, point_of(event))}
    on.pointerup={pointer.release(event.id)}
    on.pointercancel={pointer.interrupt(event.id)}
    on.pointerleave={pointer.leave()}
  >
    <radialGradient id="glaze" cx="0.42" cy="0.38" r="0.66">
      <stop offset="0" stop-color="#fff" stop-opacity="0.5"/>
      <stop offset="0.6" stop-color="#fff" stop-opacity="0"/>
      <stop offset="1" stop-color="#7a5a24" stop-opacity="0.2"/>
    </radialGradient>
    <Case/>
    <Shards pieces={drift.shown_pieces} spread={drift.spread}/>
    <Hands is_broken={aiming.aim is not none or not game.dial.cracks.is_empty()}/>
    if not game.is_solved {
      <Notches/>
      <HintGuides/>
      <AimGuides/>
    }
    // These come last, so that no guide hides a total.
    <Labels pieces={drift.shown_pieces} spread={drift.spread} target={game.target}/>
  </svg>
}
