.pegs {
  display: grid;
  grid-template-columns: 1fr 26% 1fr;
  align-items: center;
  padding: 5px 14px;
  font-size: 0.78rem;
  border-bottom: 1px solid var(--rule);
}

.pegs svg { width: 100%; fill: #26221d }
.counter { text-align: end; font-variant-numeric: tabular-nums; color: var(--faint) }

.transport {
  display: flex;
  flex-wrap: wrap;
  align-items: center;
  gap: 6px;
  padding: 6px 14px;
  background: var(--paper-shade);
  border-block: 1px solid var(--rule);
}

.play { min-width: 5.2rem }
.tools { display: flex; gap: 2px; margin-inline-start: auto }

.swatch { width: 9px; height: 9px; border-radius: 50% }
.swatch-original { background: var(--blue) }
.swatch-mine { background: var(--red) }
