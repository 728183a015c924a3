figure { display: grid; grid-template-columns: auto 1fr; gap: 8px; margin: 0; padding: 16px 16px 8px 12px }
.poses { display: grid; align-content: space-between; margin-block: -6px; font-size: 0.8rem; line-height: 1 }
figcaption { grid-column: 2; margin: 0; font-size: 0.78rem; color: var(--faint) }
svg { width: 100%; height: 130px; overflow: visible }
path { fill: none; stroke-linejoin: round; vector-effect: non-scaling-stroke }
rect { fill: #f2b32e70 }
.grid { stroke: var(--paper-shade) }
.original { stroke: var(--blue); stroke-width: 5; opacity: 0.75 }
.mine { stroke: var(--red); stroke-width: 2 }
