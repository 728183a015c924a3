.total { margin-inline-start: auto; font-variant-numeric: tabular-nums }
.total b { color: var(--graphite) }
.strip { position: relative; display: grid; gap: 3px; margin-top: 4px; color: var(--red); container-type: inline-size }
.playhead { position: absolute; inset-block: -3px; background: #f2b32e70; border-radius: 2px; pointer-events: none }

.edge {
  position: absolute;
  bottom: -3px;
  width: 18px;
  height: 34px;
  translate: -50%;
  cursor: ew-resize;
  outline: none;
  pointer-events: none;
}

/* Only this part takes a press. It stops halfway to the next edge, so the nearest one gets it. */
.edge::before {
  content: "";
  position: absolute;
  inset-block: 0;
  left: max(0px, 50% - var(--room-before));
  right: max(0px, 50% - var(--room-after));
  pointer-events: auto;
}

.edge::after {
  content: "";
  position: absolute;
  inset: 7px 5px;
  background: var(--paper);
  border: 2px solid;
  border-radius: 4px;
}

.edge:hover::after, .edge:focus::after { background: currentColor }
.edge:focus-visible::after { box-shadow: 0 0 0 2px var(--paper), 0 0 0 4px var(--graphite) }

ol { display: grid; grid-template-columns: repeat(auto-fit, minmax(74px, 1fr)); gap: 5px; margin: 9px 0 12px; padding: 0 }

li {
  display: grid;
  grid-template-columns: 1fr auto 1fr;
  align-items: center;
  margin: 0;
  padding-top: 2px;
  text-align: center;
  background: var(--paper-shade);
  border-radius: 5px;
}

.name { grid-column: 1 / -1; font-size: 0.76rem; color: var(--faint) }
.name b { color: var(--graphite) }
.hold { min-width: 1.2em; font-size: 1.1rem; font-weight: 700 }
button { display: grid; place-content: center; height: 30px; border-radius: 5px }
button:hover:enabled { background: var(--rule) }
button:disabled { opacity: 0.25 }
button :global(svg) { width: 14px; height: 14px }

.original { color: var(--blue) }
.answer { grid-column: 1 / -1; padding-block: 2px; font-size: 0.76rem; border-top: 1px solid var(--rule) }
