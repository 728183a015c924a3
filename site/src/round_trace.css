svg { width: 100% }
text { font-size: 11px; fill: var(--muted-foreground); dominant-baseline: central }
polyline { fill: none; stroke: var(--muted-foreground); stroke-width: 1.5 }
g path { fill: none; stroke: var(--background); stroke-width: 2; stroke-linecap: round; stroke-linejoin: round }
.rung { stroke: var(--border) }
.hit { fill: #6fcf97 }
.miss { fill: #f0836f }
.next { fill: var(--background); stroke: var(--primary); stroke-width: 2 }

@media (max-width: 640px) {
  text { font-size: 13px }
}
