.landscape { position: absolute; inset: 0; width: 100%; height: 100%; background: #bfe6ee; transition: background 1s }
.sky-hot { background: #ffd9a0 }
.sky-rain { background: #8fa5b3 }

.sun { fill: #ffe680; transition: all 1s }
.sky-hot .sun { r: 40px; fill: #ffa630 }
.sky-rain .sun, .sky-hot .cloud { opacity: 0 }
.cloud { fill: white; transition: all 1s }
.sky-rain .cloud { fill: #667c8b }

.chip-stall { position: relative; width: 100% }
text { font-family: var(--font-heading); font-weight: 700; text-anchor: middle }
.steam { fill: none; stroke: white; stroke-width: 3; stroke-linecap: round; opacity: 0.4; animation: rise 2.4s linear infinite }

@keyframes rise {
  from { translate: 0 4px; opacity: 0 }
  40% { opacity: 0.55 }
  to { translate: 0 -10px; opacity: 0 }
}
