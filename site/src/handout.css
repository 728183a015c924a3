#flaws { display: grid; gap: 2px; font-size: 0.9rem; border-radius: 4px }
#flaws:focus { outline: 2px solid var(--primary); outline-offset: 4px }
.flaw { color: var(--muted-foreground) }
textarea { max-height: 9rem; word-break: break-all }
