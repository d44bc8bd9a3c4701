.top-bar {
  position: sticky;
  top: 0;
  z-index: 5;
  display: flex;
  align-items: center;
  gap: 0.4rem 1.75rem;
  min-height: var(--bar-height);
  padding: 0.4rem 1rem;
  background: var(--forest);
  color: var(--paper);
}

h1 { margin: 0 auto 0 0; color: inherit; font-size: 1.55rem; line-height: 1 }
h1 em { color: var(--banana) }
p { margin: 0; line-height: 1.3; white-space: nowrap }

.calendar { min-width: 12rem }
.forecast { display: flex; gap: 0.75rem; font-size: 0.8rem }
.forecast span { display: flex; align-items: center; gap: 0.25rem }
.forecast span + span { opacity: 0.75 }

.savings b { color: var(--banana); font-size: 1.2rem }
progress { display: block; width: 10.5rem; height: 6px; background: #fff3 }
progress::-webkit-progress-bar { background: none }
progress::-webkit-progress-value { background: var(--banana); transition: width 0.5s }
progress::-moz-progress-bar { background: var(--banana) }

.next { border: 0; background: var(--banana); color: var(--ink); font-weight: 700; white-space: nowrap }
.next:hover { background: #ffe17a }
.next:focus-visible { outline-color: var(--paper) }

@media (width < 800px) {
  .top-bar { flex-wrap: wrap; justify-content: space-between; column-gap: 0.5rem; row-gap: 0.1rem; padding: 0.35rem 0.6rem }
  h1 { font-size: 1.1rem }
  h1 em { display: block }
  .calendar, .savings { order: 1; min-width: 45%; font-size: 0.85rem }
  progress { width: 100% }
}
