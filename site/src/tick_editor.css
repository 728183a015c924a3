/* These margins put the chart's ends straight below a ball's key poses on the stage. */
.track { position: relative; height: 88px; margin-inline: calc(15.28% - 10px); color: var(--red) }

.original { height: 36px; color: var(--blue) }
.threads { position: absolute; top: 38px; width: 100%; height: 20px }
.threads line { stroke: var(--graphite); stroke-dasharray: 3 3; vector-effect: non-scaling-stroke }

.key {
  position: absolute;
  top: 18px;
  display: flex;
  align-items: center;
  gap: 3px;
  padding: 2px 6px;
  font-weight: 700;
  color: var(--paper);
  background: var(--graphite);
  border-radius: 4px;
}

.key :global(svg) { width: 11px; height: 11px }
.first { right: calc(100% + 8px) }
.last { left: calc(100% + 8px) }

/* Every other handle hangs lower, so that ticks can crowd together and still be picked up. */
.handle {
  position: absolute;
  z-index: 2;
  top: 18px;
  display: grid;
  place-items: end center;
  width: 32px;
  height: 46px;
  translate: -50%;
  background: linear-gradient(var(--red) 0 0) center / 1px 80% no-repeat;
  cursor: ew-resize;
  outline: none;
  touch-action: none;
  user-select: none;
}

.handle[aria-disabled="true"] { opacity: 1; pointer-events: none }
.low { z-index: 1; height: 68px }

.handle b {
  width: 24px;
  font-size: 0.85rem;
  line-height: 24px;
  text-align: center;
  color: #fff;
  background: var(--red);
  border-radius: 50%;
}

.handle:hover b { box-shadow: 0 0 0 4px #cc352433 }
.handle:focus b { box-shadow: 0 0 0 2px var(--paper), 0 0 0 4px var(--graphite) }

@media (max-width: 640px) {
  .track { margin-inline: 22px }
  .key { padding-inline: 4px }
  .key :global(svg) { display: none }
}
