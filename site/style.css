@import "stet/look";

@palette { color: #2c6e3a; gray: warm }

:root {
  --ink: #33261a;
  --soft-ink: #66553f;
  --paper: #fffaf0;
  --parchment: #f6ecd4;
  --rule: #e2d3ae;
  --forest: #1d4029;
  --leaf: #2c6e3a;
  --banana: #ffd23f;
  --chili: #b93a24;
  --bar-height: 3.6rem;
  --radius: 0.65rem;
  --font-heading: "Iowan Old Style", "Palatino Linotype", Georgia, serif;
}

body, .light { background: var(--parchment); color: var(--ink) }

@media (prefers-reduced-motion: reduce) {
  * { animation: none !important; transition: none !important }
}
