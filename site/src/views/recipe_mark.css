.recipe-mark {
  display: inline-flex;
  flex: none;
  align-items: center;
  gap: 0.2rem;
  padding: 0.15rem 0.45rem;
  border: 1.5px solid var(--feast);
  border-radius: 1rem;
  font: 700 0.72rem / 1.1 var(--font-sans);
  white-space: nowrap;
}

.recipe-mark :global(svg) { width: 0.85rem; height: 0.85rem }
.as-recipe { background: var(--feast); color: white }
.as-parent { background: #fdeef5; color: var(--feast) }
