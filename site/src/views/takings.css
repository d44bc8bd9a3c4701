.takings { max-width: 52rem; margin: 1rem auto 0 }
svg { display: block; width: 100% }
rect { fill: #eeb111 }
text { fill: var(--soft-ink); font-size: 11px }
.rule { stroke: var(--rule) }
.arrival { stroke: var(--chili); stroke-dasharray: 3 3 }
figcaption { margin: 0; color: var(--soft-ink); font-size: 0.8rem; text-align: center }

.figures { max-width: 52rem; margin: 1rem auto 0; padding: 0; columns: 8.5rem; font-size: 0.85rem; list-style: none }
.figures li { margin: 0 }
