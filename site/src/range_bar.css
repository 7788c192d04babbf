.range-bar { position: relative; height: var(--range-height, .5rem); min-width: 7rem; border-radius: 1rem; background: var(--secondary) }
.band { position: absolute; inset: 0 20%; border-radius: 1rem; background: linear-gradient(90deg, var(--cheap), var(--dear)); opacity: .75 }

.marker {
  position: absolute;
  top: 50%;
  height: calc(100% + .5rem);
  aspect-ratio: 1;
  translate: -50% -50%;
  border: 2px solid var(--card);
  border-radius: 50%;
  background: var(--foreground);
}

.marker.above { background: var(--destructive) }
