.play { display: grid; grid-template-columns: minmax(0, 1fr) 22rem; min-height: calc(100dvh - var(--bar-height)) }
.outdoors { display: flex; flex-direction: column }
aside { background: var(--paper) }

@media (width < 1000px) {
  .play { grid-template-columns: minmax(0, 1fr) }
}
