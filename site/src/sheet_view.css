.sheet { display: block; width: 100%; margin-bottom: 1rem; background: #fff; border-radius: 3px }

rect, path { fill: none; stroke: #000; stroke-width: 2 }
rect { stroke-width: 3 }
.arcs { stroke-width: 1.6; stroke-linecap: round }
.spokes { stroke: #b9cfe2; stroke-width: 1 }
.needles { stroke: #b3261e }

text { fill: #000; font-size: 32px }
.title { font: 52px var(--font-heading) }
.count { text-anchor: end }
.note { fill: #555; font-size: 28px }
.radius { fill: #b3261e; stroke: #fff; stroke-width: 5; paint-order: stroke; font-size: 22px }

@media print {
  .sheet { width: 180mm; height: 230mm; margin: auto; break-before: page; break-inside: avoid }
}
