// The parts of the clock that don't break: its case, and the works behind the face.

pub view Case() {
  <g class="case">
    <defs>
      <linearGradient id="metal" x1="0" y1="0" x2="1" y2="1">
        <stop offset="0" class="shine"/>
        <stop offset="0.45" class="body"/>
        <stop offset="1" class="shade"/>
      </linearGradient>
    </defs>
    <g class="crown">
      <rect x="-22" y="-584" width="44" height="40"/>
      <rect x="-52" y="-614" width="104" height="42" rx="18"/>
      <path d="M-30 -610v34M-15 -612v38M0 -612v38M15 -612v38M30 -610v34"/>
    </g>
    <circle class="bezel" r="566"/>
    <circle class="ornament" r="552" pathLength="360"/>
    <circle class="well" r="505"/>
    <Wheel x={0.0} y={0.0} teeth={30} is_reversed={false}/>
    <Wheel x={-222.0} y={-186.0} teeth={22} is_reversed={true}/>
    <Wheel x={264.0} y={-96.0} teeth={20} is_reversed={true}/>
    <Wheel x={52.0} y={296.0} teeth={24} is_reversed={true}/>
    <Wheel x={-290.0} y={150.0} teeth={26} is_reversed={true}/>
    <Wheel x={150.0} y={-310.0} teeth={22} is_reversed={false}/>
    <Wheel x={300.0} y={200.0} teeth={20} is_reversed={false}/>
  </g>
}

// Teeth are all one size, so a wheel with more of them is larger, and turns more slowly.
view Wheel(x: F64, y: F64, teeth: Int, is_reversed: Bool) {
  radius = F64(teeth) * 5.6

  <g transform="translate({x} {y})">
    <g class="wheel" class.reversed={is_reversed} style.animation-duration="{teeth}s">
      <circle class="teeth" r={radius} pathLength={teeth * 2}/>
      <circle class="band" r={radius - 18.0}/>
      for spoke in 0..5 {
        <path class="spoke" d="M0 0V{18.0 - radius}" transform="rotate({spoke * 72})"/>
      }
      <circle class="hub" r="13"/>
    </g>
  </g>
}
