.garden {
  display: grid;
  flex: 1;
  grid-template-rows: auto 1fr;
  padding: 0.5rem 0.75rem 0.75rem;
  background: linear-gradient(#cfe29a, #a9cd74);
}

.tools { display: flex; flex-wrap: wrap; align-items: center; gap: 0.4rem }
.tools button, .tools a { background: var(--paper) }
.barrel { display: flex; align-items: center; gap: 0.4rem; margin: 0 auto 0 0; font-weight: 600 }

.beds {
  display: grid;
  grid-template-columns: repeat(4, minmax(0, 1fr));
  align-content: space-evenly;
  gap: 0.25rem;
  margin: 0;
  padding: 0;
  list-style: none;
}

.bed { position: relative; margin: 0; outline: none }
.bed:nth-child(3n) { --sway-delay: -2s }
.bed:nth-child(3n + 1) { --sway-delay: -4s }

.plot {
  display: flex;
  flex-direction: column;
  align-items: center;
  justify-content: start;
  gap: 0;
  width: 100%;
  height: 100%;
  padding: 0.2rem 0 0.4rem;
  border-radius: 1rem;
}

.plot:hover { background: #ffffff26 }
.plot[aria-pressed="true"] { background: #fffbe055; box-shadow: inset 0 0 0 2px var(--paper) }

/* The two rows of beds share the height that the stall and the labels leave. */
.picture { width: 100%; height: clamp(120px, (100dvh - 470px) / 2, 270px); overflow: visible; pointer-events: none }

.tag {
  display: grid;
  align-items: center;
  padding: 0.2rem 0.55rem;
  border-radius: 0.5rem;
  background: var(--paper);
  box-shadow: 0 2px 0 #3d5a2344;
  line-height: 1.2;
  text-align: start;
}

.tag b { font-size: 0.85rem; overflow-wrap: anywhere }
.tag small { color: var(--soft-ink); font-size: 0.75rem }
.tag :global(.beads) { grid-area: 1 / 2 / 3; margin-inline-start: 0.5rem }
.tag.ripe { background: #ffe58a }
.tag.vacant { background: #fffaf0aa; box-shadow: none; text-align: center }

.drops { display: inline-flex }
.drop { display: flex; color: #1f6592 }
.drop :global(svg) { width: 1rem; height: 1rem }
.drop.full :global(svg) { fill: #55b9f3 }

.water {
  position: absolute;
  bottom: 4rem;
  left: max(0.1rem, 50% - 6rem);
  width: auto;
  padding: 0.45rem;
  border-radius: 1rem;
  background: #eef8ff;
  box-shadow: 0 2px 0 #1f659255;
}

.water:hover { background: #cdeaff }
.water.needed { box-shadow: 0 0 0 2px var(--chili) }

.taste {
  position: absolute;
  top: 0.5rem;
  right: max(0.1rem, 50% - 6.25rem);
  width: auto;
  padding: 0.3rem 0.7rem;
  border-radius: 1rem 1rem 1rem 0.2rem;
  background: var(--chili);
  color: white;
  font-size: 0.85rem;
  font-weight: 700;
}

.taste:hover { background: #8f2613 }

@media (width < 1200px) {
  .tag { justify-items: center; padding-inline: 0.3rem; text-align: center }
  .tag :global(.beads) { grid-area: auto; margin: 0.45rem 0 0 }
  .water { bottom: auto; top: calc(clamp(120px, (100dvh - 470px) / 2, 270px) - 2.4rem) }
}

@media (width < 600px) {
  .garden { padding-inline: 0.3rem }
  .picture { height: 100px }
  .tag b { font-size: 0.72rem }
  .tag small { font-size: 0.65rem }
  .water { top: 72px; padding: 0.35rem 0.2rem }
}
