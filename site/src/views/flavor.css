.flavor {
  display: grid;
  grid-template-columns: auto minmax(0, 1fr) auto;
  align-items: center;
  gap: 0.1rem 0.5rem;
  margin: 0;
  font-size: 0.82rem;
  line-height: 1.3;
}

dt, dd { margin: 0 }
dt { color: var(--soft-ink); font-size: inherit; font-weight: 400 }
.figure { font-weight: 700; text-align: end; white-space: nowrap }

.track { height: 8px; border-radius: 4px; background: #e9dcbb }
.track i { display: block; height: 100%; border-radius: inherit; transition: width 0.3s }
.guess .track i { background-image: repeating-linear-gradient(120deg, #fff0 0 3px, #fff9 3px 6px) }

.seeds { display: flex; flex-wrap: wrap; gap: 2px }
.seeds i { width: 7px; height: 7px; border-radius: 60% 40% 50% 45%; background: #2d1f18 }

.stars { color: #b36a00; white-space: nowrap }
