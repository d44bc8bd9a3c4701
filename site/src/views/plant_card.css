.moves { display: grid; grid-template-columns: repeat(3, 1fr); gap: 0.4rem; min-height: 4.9rem }
.moves :global(button.move) { flex-direction: column; gap: 0.15rem; padding-inline: 0.25rem; text-align: center }
