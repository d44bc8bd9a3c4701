.bed-panel { display: grid; align-content: start; gap: 0.6rem; padding: 0.8rem 1rem; outline: none }
