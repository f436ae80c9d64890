// The clearing behind the gorillas. Its colors are in jungle.css.

pub view Jungle(is_night: Bool) {
  <svg
    class="jungle"
    class.night={is_night}
    viewBox="0 0 1000 400"
    preserveAspectRatio="xMidYMax slice"
    aria-hidden="true"
  >
    <circle class="halo" cx="640" cy="170" r="190"/>
    <circle class="sun" cx="640" cy="170" r="130"/>
    <path
      class="mountains"
      d="M0 250L110 170q20-12 40 2L260 240 370 140q22-16 44 0L560 260 760 200 860 130q20-12 40 4L1000 210V400H0Z"
    />
    for i in 0..14 {
      <circle class="canopy" cx={i * 78} cy={310 + i * 37 % 30} r={58 + i * 23 % 22}/>
    }
    <path class="ground" d="M0 345Q250 312 520 322T1000 335V400H0Z"/>
    <path class="vine" d="M700-10Q800 120 930 10M760-10Q900 170 1010 70M-10 40Q120 90 230-10"/>
    <Fern x={10} y={410} lean={25}/>
    <Fern x={995} y={415} lean={-25}/>
    <Fern x={1010} y={-40} lean={-140}/>
    for i in 0..16 {
      <circle
        class="firefly"
        cx={40 + i * 373 % 930}
        cy={30 + i * 151 % 280}
        r="3"
        style.animation-delay="{i * -370}ms"
      />
    }
  </svg>
}

view Fern(x: Int, y: Int, lean: Int) {
  for i in 0..5 {
    <g
      class="leaf"
      class.pale={i % 2 == 1}
      transform="translate({x} {y}) rotate({lean + (i - 2) * 27})"
    >
      <path d="M0 0C-36-50-30-120 0-160C30-120 36-50 0 0Z"/>
      <path class="vein" d="M0-10V-135M0-50l-15-20M0-50l15-20M0-85l-13-18M0-85l13-18"/>
    </g>
  }
}
