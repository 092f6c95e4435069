// Until it's broken, the clock tells the time.

const seconds_in_turn = 12 * 3600

fn local_seconds() -> Int {
  (Clock.now().ms() / 1000 + Window.utc_offset_minutes() * 60).floor_mod(seconds_in_turn)
}

pub view Hands(is_broken: Bool) {
  var seconds = local_seconds()

  task keep_time {
    run while not is_broken

    loop {
      @seconds = local_seconds()
      await sleep(Duration.from_ms(1000 - Clock.now().ms().floor_mod(1000)))
    }
  }

  <g class="hands" class.fallen={is_broken}>
    <g class="hour-hand" transform="rotate({(F64(@seconds) / 120.0).to_fixed(1)})">
      <path d="M-8 40L-5 -122H5L8 40zM-5 -166L0 -205L5 -166z"/>
      <circle cy="-144" r="21"/>
    </g>
    <g class="minute-hand" transform="rotate({(F64(@seconds % 3600) / 10.0).to_fixed(1)})">
      <path d="M-7 52L-4 -200H4L7 52zM-4 -236L0 -292L4 -236z"/>
      <circle cy="-218" r="17"/>
    </g>
    <path class="second-hand" d="M0 70V-280" transform="rotate({@seconds % 60 * 6})"/>
    <circle class="arbor" r="15"/>
  </g>
}
