.roadside {
  position: relative;
  display: grid;
  grid-template-columns: minmax(0, 12.5rem) minmax(36rem, 1fr);
  align-items: end;
  gap: 0.75rem;
  min-height: 14rem;
  padding: 0.5rem 0.75rem 0.7rem;
  overflow: hidden;
}

.queue {
  position: relative;
  display: grid;
  grid-template-columns: repeat(4, minmax(0, 13rem));
  align-items: end;
  justify-content: space-evenly;
  gap: 0.5rem;
  margin: 0;
  padding: 0;
  outline: none;
}

.buyer { display: grid; gap: 0.4rem; margin: 0; line-height: 1.2; animation: arrive 0.6s ease-out }
.who { display: flex; align-items: end; gap: 0.1rem; font-size: 0.85rem }
.who span { padding-bottom: 0.2rem }
small { display: block; color: var(--soft-ink); font-size: 0.75rem }

.bubble {
  position: relative;
  display: grid;
  gap: 0.2rem;
  padding: 0.45rem;
  border-radius: 0.8rem;
  background: var(--paper);
  box-shadow: 0 2px 6px #1d402933;
  text-align: center;
}

.bubble::after {
  content: "";
  position: absolute;
  top: calc(100% - 1px);
  left: 2.9rem;
  width: 1rem;
  height: 0.8rem;
  background: inherit;
  clip-path: polygon(15% 0, 100% 0, 0 100%);
}

.bubble.served { background: #e9f5d6 }
q { font: italic 0.95rem / 1.15 var(--font-heading); quotes: none }
.paid { font-weight: 700; animation: pop 0.5s ease-out }
.tip { color: var(--forest); font-weight: 700; white-space: nowrap }

.sell {
  display: grid;
  justify-content: center;
  gap: 0;
  padding: 0.3rem 0.2rem;
  border-radius: 0.5rem;
  background: #ffe07a;
  box-shadow: 0 2px 0 #d3a117;
  font-size: 0.8rem;
  line-height: 1.25;
  text-align: center;
}

.sell:hover { background: var(--banana) }
.offers { display: grid; grid-template-columns: 1fr 1fr; gap: 0.4rem }

@keyframes arrive { from { translate: 2.5rem 0; opacity: 0 } }
@keyframes pop { 40% { scale: 1.25 } }

@media (width < 760px), (1000px <= width < 1120px) {
  .roadside { grid-template-columns: minmax(0, 1fr) }
  .pitch { display: none }
}

@media (width < 600px) {
  .roadside { padding-inline: 0.3rem }
  .queue { gap: 0.25rem }
  .bubble { padding: 0.3rem 0.2rem }
  .who { flex-direction: column; align-items: center }
  .who small { display: none }
  q { font-size: 0.8rem }
  .wish, .sell, .paid { font-size: 0.7rem }
  .price :global(.stars) { display: block }
}
