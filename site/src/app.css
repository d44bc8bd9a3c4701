.play {
  display: grid;
  grid-template: "outdoors advice" auto "outdoors panel" 1fr / minmax(0, 1fr) clamp(20rem, 29vw, 26rem);
  min-height: calc(100dvh - var(--bar-height));
}

.outdoors { grid-area: outdoors; position: relative; display: flex; flex-direction: column; overflow: clip }
.outdoors { --order-height: 0px }
.outdoors:has(:global(.order)) { --order-height: 4rem }
aside { grid-area: panel; background: var(--paper) }
#panel-top { display: none }

.raining::after {
  content: "";
  position: absolute;
  inset: -480px -120px 0 0;
  background: url(./art/rain.svg) #3a5a7814;
  pointer-events: none;
  animation: rain 1.4s linear infinite;
}

@keyframes rain { to { translate: -120px 480px } }

@media (width < 1000px) {
  .play { grid-template: "advice" "outdoors" "panel" 1fr / minmax(0, 1fr) }

  /* Here the panel is below the garden, so choosing a bed scrolls this much of it into view. */
  #panel-top { display: block; position: absolute; width: 1px; height: min(22rem, 45dvh) }
}
