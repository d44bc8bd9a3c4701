.party {
  position: relative;
  display: flex;
  align-items: end;
  justify-content: center;
  height: 11rem;
  padding: 0 0.5rem 0.3rem;
  border-radius: var(--radius);
  background: linear-gradient(#ffc46b, #ffe9b0 82%, #ecd3a3 82%);
  overflow: hidden;
}

.decorations { position: absolute; inset: 0; width: 100%; height: 100% }
.confetti { transform-box: fill-box; transform-origin: center; rotate: 30deg; animation: flutter 2.4s ease-out }
.confetti:nth-child(3n) { rotate: 100deg; animation-duration: 3.2s }
.confetti:nth-child(3n + 1) { rotate: -40deg; animation-duration: 4s }

.guest { position: relative; flex: 0 1 3rem; min-width: 0; animation: dance 0.35s ease-out 16 alternate }
.guest:nth-child(odd) { animation-delay: 0.35s }
.guest :global(svg) { display: block; width: 100% }
.honored { flex-basis: 5rem }

.thanks { display: grid; gap: 0.4rem; margin-top: 0.9rem; text-align: center }
p { margin: 0 }
q { font: italic 1.1rem var(--font-heading) }
.prize b { padding: 0.1rem 0.5rem; border-radius: 1rem; background: var(--banana); white-space: nowrap }

@keyframes flutter { from { translate: 0 -150px; rotate: 720deg } }
@keyframes dance { to { translate: 0 -0.5rem } }
