.crowd {
  display: flex;
  justify-content: center;
  padding: 1rem 0.5rem 0.3rem;
  border-radius: var(--radius);
  background: linear-gradient(#b7c6ce 72%, #ecd3a3 72%);
}

.crowd :global(svg) { flex: 0 1 auto; min-width: 0 }
.cheering { background: linear-gradient(#ffc46b, #ffe9b0 72%, #ecd3a3 72%) }
.cheering :global(svg) { animation: hop 0.35s ease-out 16 alternate }
.cheering :global(svg:nth-child(odd)) { animation-delay: 0.35s }

.verdict { margin: 0.8rem 0; text-align: center }

.master {
  display: flex;
  flex-wrap: wrap;
  align-items: center;
  justify-content: center;
  gap: 0 0.5rem;
  margin: 0 0 0.5rem;
  padding: 0.5rem;
  border-radius: var(--radius);
  background: var(--feast);
  color: white;
}

.master b { font: 700 1.4rem var(--font-heading) }

.feasts { display: grid; grid-template-columns: repeat(auto-fit, minmax(13rem, 1fr)); gap: 0.4rem; margin: 0 0 0.8rem; padding: 0 }
.feasts li { display: flex; align-items: center; gap: 0.4rem; margin: 0; padding: 0.2rem 0.6rem; border-radius: var(--radius); background: var(--parchment); font-size: 0.88rem }
.feasts .filled { background: #ffe58a }
.feasts svg { flex: none; width: 2rem }
.feasts b { margin-inline-start: auto }

.best-seller { display: grid; grid-template-columns: 1fr 2fr; align-items: center; gap: 1rem }
.best-seller p { margin: 0 }
.best-seller .name { display: flex; align-items: center; gap: 0.5rem; margin-top: 0.6rem; font: 1.25rem var(--font-heading) }

@keyframes hop { to { translate: 0 -0.5rem } }
