.play { display: grid; grid-template-columns: minmax(0, 1fr) 22rem; min-height: calc(100dvh - var(--bar-height)) }
.outdoors { position: relative; display: flex; flex-direction: column }
aside { background: var(--paper) }

.raining::after {
  content: "";
  position: absolute;
  inset: 0;
  background: url(./art/rain.svg) #3a5a7814;
  pointer-events: none;
  animation: rain 1.4s linear infinite;
}

@keyframes rain { to { background-position: -120px 480px } }

@media (width < 1000px) {
  .play { grid-template-columns: minmax(0, 1fr) }
}
