.tasting { display: grid; gap: 0.75rem }
.note { margin: 0; font: italic 1.1rem / 1.3 var(--font-heading) }

.verdicts { display: grid; grid-template-columns: repeat(4, 1fr); gap: 0.3rem; margin: 0; padding: 0 }

.verdicts li {
  display: grid;
  justify-items: center;
  margin: 0;
  padding: 0.25rem;
  border-radius: 0.5rem;
  background: var(--parchment);
  font-size: 0.8rem;
  line-height: 1.2;
}
