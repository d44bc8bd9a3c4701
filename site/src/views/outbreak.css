.rumor { padding: 0.2rem 0.7rem; border-radius: 1rem; background: #4a2c17; color: var(--banana); font-size: 0.85rem; font-weight: 600 }

.outbreak { display: grid; gap: 0.75rem }
p, figure { margin: 0 }
figcaption { margin: 0; color: var(--ink); font-weight: 600; text-align: center }
svg { width: 100% }

.specimens {
  display: grid;
  grid-template-columns: 1fr 1fr;
  padding: 0.5rem;
  border-radius: var(--radius);
  background: linear-gradient(#a9bcc6, #cfe29a);
}

.hope { display: flex; align-items: center; gap: 0.75rem; padding: 0.75rem; border-radius: var(--radius); background: #e3f1cd; font-weight: 600 }
