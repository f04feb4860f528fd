.overlay { cursor: crosshair; touch-action: none }
.overlay.with-light { cursor: ew-resize }
.overlay.with-move, .overlay.with-erase { cursor: pointer }
.overlay * { pointer-events: none }

path { fill: none; stroke: #fff6dc; stroke-width: 4; stroke-linecap: round; stroke-linejoin: round }
path.solid { fill: #fff6dc22 }

text { fill: #f7dc9699; font: italic 84px var(--font-heading); text-anchor: middle }
text.small { font-size: 48px }

.fading { opacity: 0; animation: fade 0.9s ease-out }

@keyframes fade {
  from { opacity: 1 }
}

.guide { stroke-width: 2; stroke-dasharray: 6 10; opacity: 0.35 }
.guide.selected { stroke: #8fe3ff; stroke-width: 4; stroke-dasharray: none; opacity: 0.9 }
