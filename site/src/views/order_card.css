.verge { padding: 0.4rem 0.75rem 0; background: #cfe29a }

.order {
  display: grid;
  grid-template-columns: 1.6fr 1.1fr 1fr 1fr 9.5rem;
  align-items: center;
  gap: 0.3rem 1rem;
  min-height: 3.6rem;
  padding: 0.35rem 0.6rem;
  border: 2px dashed #d98c6a;
  border-radius: 0.8rem;
  outline: none;
  background: var(--paper);
  box-shadow: 0 2px 0 #3d5a2344;
  font-size: 0.88rem;
  line-height: 1.2;
}

.order.filled { border: 2px solid #d3a117; background: #ffe58a }

.host { display: flex; align-items: center; gap: 0.5rem }
.host svg { flex: none; width: 2.6rem; border-radius: 50%; background: #fadbd0 }
h2 { font-size: 1.1rem }
p { margin: 0 }
small, hgroup p { display: block; color: var(--soft-ink); font-size: 0.75rem }

progress { display: block; width: 100%; height: 6px; margin-top: 0.3rem; background: #e9dcbb }
progress::-webkit-progress-bar { background: none }
progress::-webkit-progress-value { background: var(--chili); transition: width 0.5s }
progress::-moz-progress-bar { background: var(--chili) }

.deliver {
  display: grid;
  justify-content: center;
  gap: 0;
  padding: 0.3rem 0.2rem;
  border-radius: 0.5rem;
  background: var(--chili);
  color: white;
  line-height: 1.25;
  text-align: center;
}

.deliver:hover { background: #8f2613 }
.deliver small { color: inherit }

@media (width < 860px), (1000px <= width < 1220px) {
  .order { grid-template-columns: 11.5rem auto auto auto 7.5rem; column-gap: 0.6rem; font-size: 0.78rem }
  .host svg { width: 2.2rem }
  h2 { font-size: 1rem }
  small, hgroup p { font-size: 0.72rem }
}

@media (width < 700px) {
  .order { grid-template-columns: 1.5fr 1fr; padding-top: 0.6rem; font-size: 0.85rem }
  .deliver { grid-column: 1 / -1 }
}

@media (width < 600px) {
  .verge { padding-inline: 0.3rem }
}
