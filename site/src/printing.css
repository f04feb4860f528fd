.guide { display: flex; flex-direction: column; gap: 0.9rem }
.guide > * { margin: 0 }
h2 { font: 1.6rem var(--font-heading) }
ol { display: grid; gap: 0.5rem; padding-left: 1.25rem }
li { margin: 0 }
.summary { font-weight: 600 }
.controls { display: grid; gap: 0.75rem }

@media screen {
  .template {
    display: grid;
    grid-template: minmax(0, 1fr) / 23rem minmax(0, 1fr);
    gap: 1.5rem;
    width: min(66rem, 100vw - 2rem);
    max-width: none;
    height: min(56rem, 100dvh - 2rem);
    max-height: none;
  }

  h2 { color: #f0cd7b }
  .guide { overflow-y: auto; margin: -4px; padding: 4px }
  .guide > .summary { margin-top: auto }
  .sheets { margin: 0; overflow-y: auto }
}

@media screen and (width < 52rem) {
  .template { grid-template: auto auto / minmax(0, 1fr) }
  .guide, .sheets { overflow: visible }
}

@media print {
  .template, .sheets { display: block }
  .controls { display: none }
}
