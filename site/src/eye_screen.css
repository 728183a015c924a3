.eye { display: grid; gap: 22px; padding-top: 14px }
header { display: flex; flex-wrap: wrap; align-items: end; justify-content: space-between; gap: 14px }
.question { display: grid; gap: 4px }
h2 { font-size: clamp(1.35rem, 3vw, 2rem) }

.qualities { display: flex; gap: 8px }
.qualities button { display: grid; padding: 8px 18px; text-align: start; border: 1px solid var(--border); border-radius: var(--radius) }
.qualities small { color: var(--muted-foreground) }
.qualities [aria-pressed="true"] { border-color: var(--primary) }

.clips, footer { display: grid; grid-template-columns: repeat(2, minmax(0, 1fr)); gap: 14px 24px }
.outcome { display: grid; align-content: start; gap: 6px; outline: none }
.outcome h3 { font-size: 1.4rem }
.outcome .row { margin-top: 8px }
.summary { font-weight: 700 }

@media (max-width: 640px) {
  .eye { gap: 14px; padding-top: 0 }
  .clips, footer { grid-template-columns: minmax(0, 1fr) }
  .qualities { order: -1; width: 100% }
  .qualities button { flex: 1; padding: 4px 10px }
}
