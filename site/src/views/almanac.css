.almanac { max-width: 76rem; min-height: 34rem; margin: 0 auto; padding: 1.5rem 1rem 3rem; scroll-margin-top: var(--bar-height) }

.almanac :global([role="tabpanel"]) {
  margin-top: 1rem;
  padding: 1.25rem;
  border-radius: 1rem;
  background: var(--paper);
}

.almanac :global(tr) { --row-background: var(--paper) }
.almanac :global(th) { background: var(--paper) }
.almanac :global([role="tree"]) { max-width: 32rem }
