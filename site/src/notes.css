aside { display: grid; gap: 8px; outline: none }

.steps { display: grid; gap: 8px; margin: 0 0 6px; padding-inline-start: 1.3em; color: var(--muted-foreground) }
.steps li { margin: 0 }
.steps li::marker { font-weight: 700; color: var(--primary-text) }
.steps b { color: var(--foreground) }

/* A studio's corrections come back on yellow paper. */
.corrections { display: grid; gap: 6px; margin-bottom: 6px; padding: 12px 16px 14px; background: #fbeeb0; border-radius: 2px }
.corrections header { display: flex; align-items: baseline; justify-content: space-between }
.corrections h3 { font-size: 1.15rem }
.score { font: 700 1.6rem/1 var(--font-heading) }
.tally { padding-bottom: 6px; font-size: 0.82rem; border-bottom: 1px solid #3b362f30 }
.remark { line-height: 1.4 }
.remark b { color: #b12a1b }
.passed .remark b { color: var(--green) }

.onward { display: grid; grid-template-columns: 1fr 1fr; gap: 8px }
