.pegs {
  display: grid;
  grid-template-columns: 1fr 26% 1fr;
  align-items: center;
  padding: 5px 14px;
  font-size: 0.78rem;
  border-bottom: 1px solid var(--rule);
}

.pegs svg { width: 100%; fill: #26221d }
.counter { text-align: end; font-variant-numeric: tabular-nums; color: var(--faint) }

.transport {
  display: flex;
  flex-wrap: wrap;
  align-items: center;
  gap: 6px;
  padding: 6px 14px;
  background: var(--paper-shade);
  border-block: 1px solid var(--rule);
}

.play { min-width: 5.2rem }
.tools { display: flex; gap: 2px; margin-inline-start: auto }

.swatch { width: 9px; height: 9px; border-radius: 50% }
.swatch-original { background: var(--blue) }
.swatch-mine { background: var(--red) }
.swatch-both { background: linear-gradient(90deg, var(--blue) 50%, var(--red) 0) }

.stamp {
  position: absolute;
  top: 44px;
  right: 22px;
  padding: 0.1em 0.5em;
  font: 700 clamp(1rem, 2.2vw, 1.7rem) / 1.3 var(--font-heading);
  letter-spacing: 0.08em;
  text-transform: uppercase;
  color: var(--red);
  background: #fbf6e9d9;
  border: 5px double;
  border-radius: 8px;
  rotate: -8deg;
}

.stamp.passed { color: var(--green) }

@media (prefers-reduced-motion: no-preference) {
  .stamp { animation: stamp 0.22s ease-in }
}

@keyframes stamp { from { scale: 1.5; opacity: 0 } }
