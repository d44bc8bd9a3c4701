.flavor-map { width: 100%; max-width: 26rem; margin: 0 auto }
svg { display: block; width: 100% }
.rule { stroke: var(--rule); stroke-width: 0.7 }
text { fill: var(--soft-ink); font-size: 10px; text-anchor: middle }
.name { fill: var(--ink); font-size: 9.5px }
.host .name { fill: var(--feast); font-weight: 700 }
.five-stars { fill: #f8d3e2; stroke: #f8d3e2; stroke-width: 10; stroke-linejoin: round }
.ring { fill: #ffd23f66; stroke: #d97400; stroke-width: 1.8; transition: cx 0.4s, cy 0.4s }
.ring.guess { fill: none; stroke-dasharray: 3.4 2.5 }
figcaption { margin: 0; color: var(--soft-ink); font-size: 0.75rem; text-align: center }
figcaption b { display: block; color: var(--feast) }
