.plant { --top: #4fa544; --under: #2c7c3b; transition: scale 0.9s ease-out }
.plant.thirsty { --top: #8aa657; --under: #668749 }
.plant.damage-2 { --top: #a9ac3e; --under: #7f8c30 }
.plant.damage-3 { --top: #b8914a; --under: #8d6a35 }

.stem { fill: #93b550 }
.sheath { fill: #7a7c3c; opacity: 0.7 }
.shoot { fill: #5fb54b; stroke: #2c7c3b; stroke-width: 0.8 }
.stalk { fill: none; stroke: #6b8a34; stroke-width: 4; stroke-linecap: round }
.hand { stroke-width: 0.9; stroke-linejoin: round }
.bunch { transition: scale 0.9s ease-out }

.leaf { transition: rotate 0.9s cubic-bezier(0.3, 1.5, 0.5, 1) }
.blade-top { fill: var(--top); transition: fill 0.9s }
.blade-under { fill: var(--under); transition: fill 0.9s }
.midrib { fill: none; stroke: #c3dd85; stroke-width: 1.8; stroke-linecap: round }
.spot { fill: #7a4a1b; stroke: #ffe04a; stroke-width: 2.2 }
.streak { stroke: #221a17; stroke-width: 3; stroke-linecap: round }

.crown { animation: sway 5s ease-in-out var(--sway-delay, 0s) infinite alternate }

@keyframes sway {
  from { rotate: -2deg }
  to { rotate: 2deg }
}
