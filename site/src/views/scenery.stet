// The countryside. Each picture fills one tile, whose middle is at 0, 0.
// `variety` is any number, and makes tiles of one kind look a little different.

pub view Meadow(variety: Int) {
  <g transform="rotate({variety % 4 * 90})">
    for (x, y) in [(-24, -18), (20, 26), (26, -28)] key (x, y) {
      <path
        class="tuft"
        transform="translate({x} {y}) rotate({variety % 4 * -90})"
        d="M-5 -4 L-2 3 M0 -7 V3 M5 -4 L2 3"
      />
    }
    if variety % 3 != 1 {
      <g class="flowers" class.pink={variety % 2 == 0}>
        <circle cx="-22" cy="24" r="2.8"/>
        <circle cx="-13" cy="31" r="2.2"/>
        <circle cx="-29" cy="33" r="2"/>
        <circle cx="8" cy="-4" r="2.4"/>
      </g>
    }
  </g>
}

pub view Wood(variety: Int) {
  <g transform="scale({if variety % 2 == 0 { 1 } else { -1 }} 1)">
    for (x, y) in [(-20, -12), (22, -4), (-6, 25)] key (x, y) {
      <g transform="translate({x} {y})">
        <ellipse class="shade" cy="15" rx="16" ry="5"/>
        <rect class="trunk" x="-2.5" y="4" width="5" height="12" rx="2"/>
        if variety % 3 == 0 {
          <path class="fir" d="M0 -30 L12 -11 H7 L17 8 H-17 L-7 -11 H-12 Z"/>
          <path class="sunlit" d="M0 -30 V8 H-17 L-7 -11 H-12 Z"/>
        } else {
          <circle class="crown" class.autumn={(variety + y).floor_mod(7) == 0} cy="-9" r="18"/>
          <circle class="sunlit" cx="-5" cy="-14" r="10"/>
        }
      </g>
    }
  </g>
}

pub view Pasture(variety: Int) {
  <g transform="scale({if variety % 2 == 0 { 1 } else { -1 }} 1)">
    <path class="fence" d="M-38 -33 H10 M-38 -26 H10 M-33 -38 V-20 M-14 -38 V-20 M5 -38 V-20"/>
    <g transform="translate(18 -4)"><Sheep/></g>
    <g transform="translate(-16 22) scale(-1 1)"><Sheep/></g>
  </g>
}

view Sheep() {
  <ellipse class="shade" cy="13" rx="15" ry="4"/>
  <path class="legs" d="M-6 6 V13 M6 6 V13"/>
  <path
    class="wool"
    d="M-11 -5 a6 6 0 0 1 9 -4 a6 6 0 0 1 10 1 a6 6 0 0 1 3 11 a6 6 0 0 1 -10 5 a6 6 0 0 1 -10 -3 a6 6 0 0 1 -2 -10"
  />
  <ellipse class="muzzle" cx="14" cy="-2" rx="5.5" ry="4.5"/>
}

pub view Wheat(variety: Int) {
  <g transform="rotate({variety % 2 * 90})">
    <rect class="wheat" x="-40" y="-40" width="80" height="80" rx="9"/>
    <path class="furrows" d="M-30 -28 H32 M-30 -14 H32 M-30 0 H32 M-30 14 H32 M-30 28 H32"/>
  </g>
}

pub view Lake(variety: Int) {
  <rect class="water" x="-49" y="-49" width="98" height="98" rx="7"/>
  <path class="ripples" d="M-34 -24 q6 -6 12 0 t12 0 M6 30 q6 -6 12 0 t12 0"/>
  if variety % 3 == 0 {
    <g class="duck">
      <path class="wool" d="M-14 -2 q8 5 16 1 l7 2 q1 10 -11 10 q-11 0 -12 -13"/>
      <circle class="wool" cx="6" cy="-4" r="5"/>
      <path class="beak" d="M10 -6 l7 2.5 l-7 2.5"/>
    </g>
  } else if variety % 3 == 1 {
    <path class="lily" d="M18 -6 l8 -6 a10 10 0 1 0 2 8 Z"/>
    <path class="lily" d="M-20 16 l-3 -7 a7 7 0 1 0 6 1 Z"/>
  }
}

pub view River() {
  <path class="bank" d="M0 -49 C0 -30 5 -24 0 0 S0 30 0 49"/>
  <path class="stream" d="M0 -49 C0 -30 5 -24 0 0 S0 30 0 49"/>
  <path class="ripples" d="M-9 -38 q3 8 1 16 M11 -12 q-1 8 -3 16 M-10 20 q-2 8 0 16"/>
}
