.guide { display: flex; flex-direction: column; gap: 0.9rem }
.guide > * { margin: 0 }
h2 { font: 1.6rem var(--font-heading) }
ol { display: grid; gap: 0.5rem; padding-left: 1.25rem }
li { margin: 0 }
.foot { display: grid; gap: 0.9rem }
.summary { margin: 0; font-weight: 600 }
.controls { display: grid; gap: 0.75rem }

@media screen {
  .template {
    display: grid;
    grid-template: minmax(0, 1fr) / 23rem minmax(0, 1fr);
    gap: 1.5rem;
    width: min(66rem, 100vw - 2rem);
    max-width: none;
    height: min(56rem, 100dvh - 2rem);
    max-height: none;
  }

  h2 { color: #f0cd7b }
  .guide { overflow-y: auto; margin: -4px; padding: 4px }
  .guide > .foot { margin-top: auto }
  .sheets { margin: 0; overflow-y: auto }
}

/* In a low window the instructions scroll behind the buttons, so that Print stays in view. */
@media screen and (width >= 52rem) {
  .guide, .foot { background: inherit }
  .foot { position: sticky; bottom: -4px; padding-block: 0.6rem 4px; border-top: 1px solid #e3b34c2e }
}

@media screen and (width < 52rem) {
  .template { grid-template: auto auto / minmax(0, 1fr) }
  .guide, .sheets { overflow: visible }
}

@media print {
  .template, .sheets { display: block }
  .controls { display: none }
}
