.logbook { display: grid; grid-template-columns: minmax(0, 1fr); gap: 22px; max-width: 980px; margin: 24px auto }
header { display: flex; flex-wrap: wrap; align-items: center; justify-content: space-between }
h2 { font-size: clamp(1.35rem, 3vw, 2rem) }
h3 { font-size: 1.3rem }

.habits { display: grid; grid-template-columns: repeat(auto-fit, minmax(230px, 1fr)); gap: 16px }
section { display: grid; gap: 4px; padding: 16px 20px 20px }
section button { margin-top: 10px; background: var(--paper-shade) }
section button:hover { background: var(--rule) }
.level { font-weight: 700 }
.found { color: var(--faint) }

.stairs { display: flex; align-items: end; gap: 3px; height: 56px; margin: -14px 0 8px }
.stairs i { flex: 1; background: var(--paper-shade); border-radius: 2px }
.stairs .reached { background: var(--blue) }
