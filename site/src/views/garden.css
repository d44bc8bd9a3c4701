.garden {
  /* The two rows of beds share the height that the stall, the order and the labels leave. */
  --plant-height: min(clamp(120px, (100dvh - 440px - var(--order-height)) / 2, 320px), 25vw);
  display: grid;
  flex: 1;
  grid-template-rows: auto 1fr;
  padding: 0.5rem 0.75rem 0.75rem;
  background: linear-gradient(#cfe29a, #a9cd74);
}

.tools, .buttons { display: flex; flex-wrap: wrap; align-items: center; gap: 0.4rem }
.tools button, .tools a { background: var(--paper) }
.barrel { display: flex; align-items: center; gap: 0.4rem; margin: 0 auto 0 0; font-weight: 600 }

.beds {
  display: grid;
  grid-template-columns: repeat(4, minmax(0, 1fr));
  align-content: start;
  gap: 0.25rem;
  margin: 0.4rem 0 0;
  padding: 0;
  list-style: none;
}

.bed { position: relative; margin: 0; outline: none }
.bed:nth-child(3n) { --sway-delay: -2s }
.bed:nth-child(3n + 1) { --sway-delay: -4s }

.plot {
  display: flex;
  flex-direction: column;
  align-items: center;
  justify-content: start;
  gap: 0;
  width: 100%;
  height: 100%;
  padding: 0.2rem 0 0.4rem;
  border-radius: 1rem;
}

.plot:hover { background: #ffffff26 }
.plot[aria-pressed="true"] { background: #fffbe055; box-shadow: inset 0 0 0 2px var(--paper) }

.bed-number { position: absolute; top: 0.3rem; left: 0.6rem; color: #3f5f2b; font-size: 0.75rem; font-weight: 700 }
.picture { width: 100%; height: var(--plant-height); overflow: visible; pointer-events: none }

.tag {
  display: grid;
  align-items: center;
  padding: 0.2rem 0.55rem;
  border-radius: 0.5rem;
  background: var(--paper);
  box-shadow: 0 2px 0 #3d5a2344;
  line-height: 1.2;
  text-align: start;
}

.tag b { font-size: 0.85rem }
.tag small { color: var(--soft-ink); font-size: 0.75rem }
.tag :global(.beads) { grid-area: 1 / 2 / 3; margin-inline-start: 0.5rem }
.tag.ripe { background: #ffe58a }
.tag.vacant { background: #fffaf0aa; box-shadow: none; text-align: center }

.drops { display: inline-flex }
.drop { display: flex; color: #1f6592 }
.drop :global(svg) { width: 1rem; height: 1rem }
.drop.full :global(svg) { fill: #55b9f3 }

.water {
  position: absolute;
  top: calc(var(--plant-height) - 2.2rem);
  left: max(0.1rem, 50% - 6rem);
  display: flex;
  align-items: center;
  width: auto;
  min-height: 0;
  padding: 0.45rem;
  border-radius: 1rem;
  background: #eef8ff;
  box-shadow: 0 2px 0 #1f659255;
}

.water:hover { background: #cdeaff }
.water.needed { box-shadow: 0 0 0 2px var(--chili) }

.plot :global(.recipe-mark) { position: absolute; top: calc(var(--plant-height) - 1.9rem); right: max(0.1rem, 50% - 6.25rem) }

.taste {
  position: absolute;
  top: 0.5rem;
  right: max(0.1rem, 50% - 6.25rem);
  width: auto;
  padding: 0.3rem 0.7rem;
  border-radius: 1rem 1rem 1rem 0.2rem;
  background: var(--chili);
  color: white;
  font-size: 0.85rem;
  font-weight: 700;
}

.taste:hover { background: #8f2613 }

@media (width < 1200px) {
  .garden { --plant-height: min(clamp(120px, (100dvh - 520px - var(--order-height)) / 2, 160px), 25vw) }
  .tag { justify-items: center; padding-inline: 0.3rem; text-align: center }
  .tag :global(.beads) { grid-area: auto; margin: 0.45rem 0 0 }
}

@media (width < 600px) {
  .garden { padding-inline: 0.3rem }
  .tools :is(button, a) { padding-inline: 0.45rem; font-size: 0.75rem }
  .taste { top: 0; padding: 0.25rem 0.5rem; font-size: 0.75rem }
  .tag b { font-size: 0.72rem }
  .tag small { font-size: 0.65rem }
  .water { top: calc(var(--plant-height) - 1.4rem); padding: 0.3rem 0.2rem }
  .plot :global(.recipe-mark) { top: calc(var(--plant-height) - 1.1rem); right: 0; padding-inline: 0.15rem; font-size: 0.6rem }
  .plot :global(.recipe-mark svg) { display: none }
}
