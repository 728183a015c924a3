/* It's tall enough for nine shots, and scrolls when studio shots are added. */
nav {
  grid-area: shots;
  display: grid;
  grid-auto-columns: minmax(0, 1fr);
  gap: 7px;
  max-height: max(100vh - 90px, 736px);
  margin: -4px;
  padding: 4px;
  overflow-y: auto;
  scrollbar-width: thin;
}

button { position: relative; display: grid; gap: 2px; padding: 0; text-align: start; background: none }
.picture { display: block; overflow: hidden; border-radius: 4px; background: var(--paper); opacity: 0.7; transition: opacity 0.15s }
.name { font-size: 0.76rem; overflow: hidden; white-space: nowrap; text-overflow: ellipsis; color: var(--muted-foreground) }
button:hover .picture, [aria-pressed="true"] .picture { opacity: 1 }
[aria-pressed="true"] .picture { box-shadow: 0 0 0 2px var(--primary) }
[aria-pressed="true"] .name { color: var(--foreground) }

.best {
  position: absolute;
  top: 4px;
  right: 4px;
  padding: 0 6px;
  font-size: 0.72rem;
  font-weight: 700;
  color: #fff;
  background: var(--graphite);
  border-radius: 3px;
}

.passed { background: var(--green) }

@media (max-width: 1180px) {
  nav { grid-auto-flow: column; grid-auto-columns: 124px; margin: 0; overflow-x: auto }
}
