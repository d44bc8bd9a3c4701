import ../rules/fruit { Fruit }

// A banana cut along its length, with every one of its seeds showing. Sweeter flesh is more golden.
pub view CutBanana(fruit: Fruit, peel_hue: Int) {
  <svg
    viewBox="0 0 320 130"
    role="img"
    aria-label="A cut banana with {fruit.seeds.with_noun("seed", "seeds")}"
  >
    <rect width="320" height="130" rx="12" fill="#35793b"/>
    for vein in 0..17 {
      <path
        d="M{8 + vein * 17} 128 q6 -66 28 -126"
        fill="none"
        stroke="#ffffff14"
        stroke-width="2"
      />
    }
    <path d="M26 40 C60 142 262 144 294 38 C230 72 90 72 26 40Z" fill="#0003"/>
    <path d="M284 36 L299 15 L308 21 L293 46Z M20 30 l12 1 l-5 12Z" fill="#5c4424"/>
    <path d="M24 32 C54 134 260 136 292 30 C230 64 90 64 24 32Z" fill="hsl({peel_hue} 85% 52%)"/>
    <path
      d="M36 44 C72 122 244 124 280 43 C220 70 96 70 36 44Z"
      fill="hsl(44 100% {95 - fruit.flavor.sweetness * 3 / 2}%)"
    />
    <path
      d="M60 62 Q158 104 256 61"
      fill="none"
      stroke="#d9b36488"
      stroke-width="2"
      stroke-dasharray="14 5"
      stroke-linecap="round"
    />
    for seed in 0..fruit.seeds {
      (x, y) = place_of(seed, fruit.seeds)
      <g class="seed" transform="translate({x} {y}) rotate({seed * 67})">
        <path d="M-6 -2 Q-3 -7 3 -5 Q8 -1 4 4 Q-4 8 -6 -2Z" fill="#2d1f18"/>
        <circle cx="-1.5" cy="-2" r="1.2" fill="#8a7364"/>
      </g>
    }
  </svg>
}

// The seeds zigzag along the curve of the fruit.
fn place_of(seed: Int, count: Int) -> (F64, F64) {
  from_middle = (F64(seed) + 0.5) / F64(count) * 2.0 - 1.0
  zigzag = if seed % 2 == 0 { 5.5 } else { -5.5 }
  (158.0 + 88.0 * from_middle, 83.0 - 15.0 * from_middle * from_middle + zigzag)
}
