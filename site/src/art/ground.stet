// What a bed looks like at the foot of its plant, around (0, 0).

table soil_color(water: Int) -> Literal {
  0    => "#c9a06a"
  1    => "#94623a"
  else => "#5f3d26"
}

pub view Soil(water: Int) {
  <ellipse cy="6" rx="76" ry="17" fill="#3d5a2333"/>
  <ellipse cy="1" rx="70" ry="16" fill={soil_color(water)} style.transition="fill 0.6s"/>
  <path
    d="M-50 2 q8 4 18 4 M30 8 q12 0 22 -6 M-14 10 h22 M24 -7 q10 0 18 3"
    fill="none"
    stroke="#0003"
    stroke-width="2"
    stroke-linecap="round"
  />
}

pub view Spade() {
  <g transform="rotate(12)">
    <path d="M0 -22 V-62 M-7 -63 H7" stroke="#a9743f" stroke-width="4.5" stroke-linecap="round"/>
    <path d="M-10 -24 H10 V0 Q0 4 -10 1Z" fill="#a9b4b8"/>
  </g>
}

pub view Weeds() {
  <path
    d="M-66 4 Q-76 -26 -46 -28 Q-40 -58 -10 -46 Q14 -66 34 -38 Q72 -40 66 4 Q0 22 -66 4Z"
    fill="#55803c"
  />
  <path d="M18 12 Q20 -14 42 -12 Q62 -8 60 8Z" fill="#a3a396"/>
  for x in [-54, -28, -2, 62] {
    <path
      d="M{x} 12 q-4 -22 -16 -30 q14 4 17 18 q0 -26 8 -38 q1 20 -1 38 q6 -12 16 -14 q-10 10 -13 26Z"
      fill="#3b672f"
    />
  }
  for i, flower in [(-40, -26), (-8, -40), (16, -30), (40, -28), (4, -14)] key i {
    <circle cx={flower.0} cy={flower.1} r="2.5" fill="#ffd34d" stroke="#f6a5c0" stroke-width="3"/>
  }
}
