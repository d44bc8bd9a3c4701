.bed-panel { display: grid; align-content: start; gap: 0.6rem; padding: 0.8rem 1rem; outline: none }
.bed-panel :global(.recipe-mark) { order: 1; margin-inline-start: auto }
