nav { grid-area: shots; display: grid; gap: 7px }
button { position: relative; display: grid; gap: 2px; padding: 0; text-align: start; background: none }
.picture { display: block; overflow: hidden; border-radius: 4px; background: var(--paper); opacity: 0.7; transition: opacity 0.15s }
.name { font-size: 0.76rem; white-space: nowrap; color: var(--muted-foreground) }
button:hover .picture, [aria-pressed="true"] .picture { opacity: 1 }
[aria-pressed="true"] .picture { box-shadow: 0 0 0 2px var(--primary) }
[aria-pressed="true"] .name { color: var(--foreground) }

.best {
  position: absolute;
  top: 4px;
  right: 4px;
  padding: 0 6px;
  font-size: 0.72rem;
  font-weight: 700;
  color: #fff;
  background: var(--graphite);
  border-radius: 3px;
}

.passed { background: var(--green) }

@media (max-width: 1180px) {
  nav { grid-auto-flow: column; grid-auto-columns: 124px; overflow-x: auto; padding: 4px }
}
