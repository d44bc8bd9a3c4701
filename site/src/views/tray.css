.brood {
  display: grid;
  grid-template-columns: repeat(auto-fit, minmax(13rem, 1fr));
  gap: 0.6rem;
  margin: 1rem 0 0;
  padding: 0;
  outline: none;
}

.seedling { position: relative; display: grid; gap: 0.5rem; margin: 0; padding: 0.75rem; border: 1px solid var(--rule); border-radius: var(--radius) }
.seedling :global(.recipe-mark) { position: absolute; top: 0.6rem; right: 0.6rem }
.seedling:nth-child(2) { --delay: 0.2s }
.seedling:nth-child(3) { --delay: 0.4s }
svg { width: 100%; height: 7rem }
.sprout { animation: sprout 0.7s cubic-bezier(0.3, 1.4, 0.5, 1) var(--delay, 0s) backwards }
.name { font: 700 1.2rem var(--font-heading); text-align: center }
.half, .fans { display: flex; align-items: center; justify-content: space-between; margin: 0; color: var(--soft-ink); font-size: 0.82rem }

@keyframes sprout { from { scale: 0 } }
