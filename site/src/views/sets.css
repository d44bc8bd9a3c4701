.beads { display: inline-flex; gap: 2px; vertical-align: middle }

.bead {
  position: relative;
  width: 15px;
  border: 1px solid #3a2a1a88;
  border-radius: 8px;
  color: var(--ink);
  font: 700 10px / 19px var(--font-sans);
  text-align: center;
}

.shield { display: inline-block; flex: none; width: 12px; height: 14px; stroke-width: 1.2 }
.bead .shield { position: absolute; top: -10px; left: 0.5px }
.against-yellow { fill: #ffd91f; stroke: #5d4300 }
.against-black { fill: #221a17; stroke: #fff }
