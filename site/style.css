@import "stet/look";

@palette { color: #2c6e3a; gray: warm }

:root {
  --ink: #33261a;
  --soft-ink: #66553f;
  --paper: #fffaf0;
  --parchment: #f6ecd4;
  --rule: #e2d3ae;
  --forest: #1d4029;
  --leaf: #2c6e3a;
  --banana: #ffd23f;
  --chili: #b93a24;
  --feast: #a3235f;
  --bar-height: 3.6rem;
  --radius: 0.65rem;
  --font-heading: "Iowan Old Style", "Palatino Linotype", Georgia, serif;
}

@media (width < 800px) {
  :root { --bar-height: 5.6rem }
}

body, .light { background: var(--parchment); color: var(--ink) }

/* These show the names that players give, which may have no space to wrap at. */
.play, dialog { overflow-wrap: anywhere }
dialog button { max-width: 100%; white-space: normal }

h2 { margin: 0; font: 700 1.55rem / 1.15 var(--font-heading) }

h3 {
  margin: 0;
  color: var(--soft-ink);
  font: 700 0.72rem var(--font-sans);
  letter-spacing: 0.06em;
  text-transform: uppercase;
}

hgroup p { margin: 0; color: var(--soft-ink); font-size: 0.85rem }

dialog { background: var(--paper); color: var(--ink) }
dialog::backdrop { background: #14291ba0 }
dialog.roomy { width: 48rem; max-width: calc(100vw - 1.5rem) }
dialog:has(.confirm-buttons) h2 { margin-bottom: 0.9rem }

.dialog-buttons {
  position: sticky;
  bottom: 0;
  display: flex;
  flex-wrap: wrap;
  align-items: center;
  justify-content: end;
  gap: 0.5rem;
  margin: 0;
  padding-top: 0.75rem;
  background: var(--paper);
  box-shadow: 0 1.5rem var(--paper);
}

.dialog-buttons p { margin: 0 auto 0 0; color: var(--chili); font-weight: 600 }

@media (prefers-reduced-motion: reduce) {
  * { animation: none !important; transition: none !important }
}
