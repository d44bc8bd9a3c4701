.flavor-map { width: 100%; max-width: 26rem; margin: 0 auto }
svg { display: block; width: 100% }
.rule { stroke: var(--rule); stroke-width: 0.7 }
text { fill: var(--soft-ink); font-size: 10px; text-anchor: middle }
.name { fill: var(--ink); text-anchor: start; stroke: #f8f0db; stroke-width: 2.5; paint-order: stroke }
.mark { fill: #ffd23f99; stroke: #d97400; stroke-width: 2.2; transition: cx 0.4s, cy 0.4s }
figcaption { margin: 0; color: var(--soft-ink); font-size: 0.75rem; text-align: center }
