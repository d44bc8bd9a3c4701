// The chip stall, and the valley behind it.
import ../rules/calendar { Weather }

pub view Landscape(weather: Weather) {
  <svg
    class="landscape sky-{weather.name}"
    viewBox="0 0 1999 240"
    preserveAspectRatio="xMinYMax slice"
    aria-hidden="true"
  >
    <circle class="sun" cx="40" cy="30" r="24"/>
    <Countryside/>
    // A wide window shows the same hills again, mirrored.
    <g transform="translate(1999 0) scale(-1 1)"><Countryside/></g>
  </svg>
}

// Each layer is a little wider than the one behind it, which hides the mirror's seam.
view Countryside() {
  for x in [110, 380, 590, 840] {
    <path
      class="cloud"
      d="M{x} {24 + x % 17} a12 12 0 0 1 14 -13 a19 19 0 0 1 36 -2 a14 14 0 0 1 18 15Z"
    />
  }
  <path d="M0 130 Q90 60 190 100 T400 96 T640 110 T850 84 T1000 110 V240 H0Z" fill="#8fbfae"/>
  <path d="M0 160 Q130 118 270 150 T540 146 T790 152 T1002 138 V240 H0Z" fill="#6fa878"/>
  for x in [120, 142, 330, 352, 505, 700, 724, 880] {
    <g transform="translate({x} 176) scale(0.6)" opacity="0.6" fill="none" stroke-linecap="round">
      <path d="M0 0 Q7 -24 3 -46" stroke="#76694a" stroke-width="3"/>
      <path
        d="M3 -46 q-12 -8 -22 4 M3 -46 q12 -8 22 4 M3 -46 q-6 -13 -16 -10 M3 -46 q6 -13 16 -10 M3 -46 q-10 2 -12 13 M3 -46 q10 2 12 13"
        stroke="#3f7d4d"
        stroke-width="3.5"
      />
    </g>
  }
  <path d="M0 182 Q500 172 1004 182 V240 H0Z" fill="#ecd3a3"/>
  <path d="M0 234 Q120 226 260 233 T520 233 T780 233 T1006 232 V241 H0Z" fill="#cfe29a"/>
}

pub view ChipStall(is_seedless: Bool) {
  <svg class="chip-stall" viewBox="0 0 200 196" aria-hidden="true">
    <ellipse cx="100" cy="188" rx="92" ry="7" fill="#0002"/>
    <path d="M24 70 H176 V140 H24Z" fill="#5d3f28"/>
    <path d="M22 60 V188 M178 60 V188 M62 30 V46 M138 30 V46" stroke="#8a5a30" stroke-width="6"/>
    <rect
      x="36"
      y="8"
      width="128"
      height="28"
      rx="5"
      fill="#1d4029"
      stroke="#ffd23f"
      stroke-width="2"
    />
    <text x="100" y="27.5" fill="#ffd23f" font-size="15">"Banana Chips"</text>
    <Counter/>
    for stripe in 0..8 {
      <path
        d="M{24 + stripe * 19} 44 h19 L{28 + stripe * 24} 72 a12 10 0 0 1 -24 0Z"
        fill={if stripe % 2 == 0 { "#cf4630" } else { "#fff4dc" }}
      />
    }
    <g transform="rotate(-2 100 165)">
      <rect
        x="42"
        y="153"
        width="116"
        height="24"
        rx="3"
        fill={if is_seedless { "#ffd23f" } else { "#fff4dc" }}
      />
      <text class="slogan" x="100" y="169.5" fill="#33261a" font-size="13">
        if is_seedless { "Now seedless!" } else { "Mind your teeth" }
      </text>
    </g>
  </svg>
}

view Counter() {
  for x in [52, 68, 84] {
    <path class="steam" d="M{x} 112 q-6 -7 0 -13 t0 -13" style.animation-delay="{-x * 50}ms"/>
  }
  <path d="M56 140 l4 -9 l4 5 l4 -7 l4 7 l4 -5 l4 9Z" fill="#ff8a2a"/>
  <path d="M36 118 H100 Q94 135 68 135 Q42 135 36 118Z" fill="#211d1b"/>
  <ellipse cx="68" cy="118" rx="31" ry="5" fill="#f0b429" stroke="#211d1b" stroke-width="2"/>
  for row in 0..4 {
    for chip in 0..5 - row {
      <ellipse
        cx={120 + row * 5 + chip * 10}
        cy={131 - row * 6}
        rx="6.5"
        ry="5"
        fill="#ffd23f"
        stroke="#c98a12"
      />
    }
  }
  <path d="M110 133 H170 L164 140 H116Z" fill="#cdd3d6"/>
  <path d="M20 144 H180 V187 H20Z" fill="#2b8c8a"/>
  <path d="M47 144 V187 M74 144 V187 M100 144 V187 M126 144 V187 M153 144 V187" stroke="#0002"/>
  <rect x="12" y="139" width="176" height="8" rx="3" fill="#b57c42"/>
}
