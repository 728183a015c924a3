svg { display: block; width: 100%; height: 40px; overflow: visible }
path { fill: none; stroke: currentColor; stroke-width: 1.5; stroke-linecap: round; vector-effect: non-scaling-stroke }
.arcs { stroke-width: 1.2; fill: currentColor; fill-opacity: 0.07 }
.ticks { stroke-width: 2.5 }
