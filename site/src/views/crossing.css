.bench { display: grid; grid-template-columns: repeat(auto-fit, minmax(min(18rem, 100%), 1fr)); gap: 1.25rem; margin-top: 1rem }
.partners, .outlook { display: grid; align-content: start; gap: 0.4rem }

.partner {
  display: flex;
  align-items: center;
  gap: 0.5rem;
  margin: 0;
  padding: 0.7rem;
  border: 1px solid var(--rule);
  border-radius: var(--radius);
  cursor: pointer;
}

.partner > span { flex: 1; color: var(--soft-ink); font-weight: 400 }
.partner:not(.sterile) b { color: var(--ink) }
.partner.sterile { border-style: dashed }
.partner:has(:checked) { border-color: var(--leaf); background: #eef5dc }

.sum { margin: 0; padding: 0.6rem; border-radius: var(--radius); background: var(--parchment); text-align: center }
.sum b { display: block; font: 700 1.2rem var(--font-heading) }
.sum.seedless { background: #ffe58a }

.odds { display: flex; justify-content: space-evenly; margin: 0; padding: 0; list-style: none; text-align: center }
.odds li { margin: 0; font-size: 0.75rem; line-height: 1.2 }
.odds b { display: block; font-size: 1.2rem }

.recipe-odds { margin: 0; padding: 0.25rem; border-radius: var(--radius); background: #fdeef5; font-size: 0.85rem; text-align: center }
.recipe-odds b { color: var(--feast); font-size: 1.2rem }
