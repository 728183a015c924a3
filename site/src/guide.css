.guide { color: var(--red); user-select: none }
.key { color: var(--graphite) }
polyline { fill: none; stroke: var(--faint); stroke-dasharray: 2 5; stroke-linecap: round }
line { stroke: currentColor; stroke-width: 2; stroke-linecap: round }
text { font-size: 13px; font-weight: 700; fill: currentColor; text-anchor: middle; dominant-baseline: central }

@media (max-width: 640px) {
  text { font-size: 21px }
  line { stroke-width: 3.5 }
}
