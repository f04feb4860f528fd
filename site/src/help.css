.help { width: min(46rem, 100vw - 2rem); max-width: none }
h2, h3 { margin: 0; font: 1.6rem var(--font-heading); color: #f0cd7b }
h3 { font-size: 1.15rem }

.figures { display: grid; grid-template-columns: repeat(auto-fit, minmax(9rem, 1fr)); gap: 1rem }
figure { margin: 0 }
figcaption { margin-top: 0.4rem; font-size: 0.9rem; color: var(--muted-foreground) }
svg { width: 100%; border-radius: var(--radius); background: linear-gradient(#80591a, #3d2908) }

path { fill: none; stroke: #f0cd7b; stroke-width: 5; stroke-linecap: round }
.arm { stroke-width: 3; stroke-dasharray: 4 14 }
.needle { fill: #f0cd7b }
.glint { fill: #fff; stroke: #ffe49655; stroke-width: 26 }

.keys { display: block; columns: 15rem; column-gap: 2.5rem }
