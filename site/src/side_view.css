.side-view { width: 100%; max-width: 22rem; overflow: visible }

rect { fill: #a07620 }
text { fill: var(--muted-foreground); font-size: 90px }

path { fill: none; stroke: #fff0c4b0; stroke-width: 12; stroke-linecap: round; stroke-linejoin: round }
path.selected { stroke: #8fe3ff; stroke-width: 22 }
