.beads { display: inline-flex; gap: 2px; vertical-align: middle }

.bead {
  position: relative;
  width: 15px;
  border: 1px solid #3a2a1a88;
  border-radius: 8px;
  color: var(--ink);
  font: 700 10px / 19px var(--font-sans);
  text-align: center;
}

.shield { display: inline-block; flex: none; width: 12px; height: 14px; stroke-width: 1.2 }
.bead .shield { position: absolute; top: -10px; left: 0.5px }
.against-yellow { fill: #ffd91f; stroke: #5d4300 }
.against-black { fill: #221a17; stroke: #fff }

.set-cards { display: flex; gap: 0.3rem; margin: 0; padding: 0; list-style: none }

.set-cards li {
  display: grid;
  flex: 1;
  justify-items: center;
  margin: 0;
  padding: 0.35rem 0.1rem;
  border-radius: 0.5rem;
  background: var(--parchment);
  font-size: 0.8rem;
  line-height: 1.15;
}

.set-cards b { display: flex; align-items: center; gap: 2px }
.set-cards small { color: var(--soft-ink); font-size: 0.7rem }

.traits { display: flex; flex-wrap: wrap; gap: 0.25rem; margin: 0 }

.trait {
  display: flex;
  align-items: center;
  gap: 0.25rem;
  padding: 0.1rem 0.5rem;
  border-radius: 1rem;
  background: #eadfc4;
  font-size: 0.75rem;
  font-weight: 600;
}

.trait.golden { background: #ffe58a }
.trait.good { background: #d3ebbc; color: var(--forest) }
.trait.bad { background: #fadbd0; color: #8f2613 }
