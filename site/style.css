@import "stet/look";

@palette { color: #e3b34c; gray: warm }

:root {
  --font-size: 14px;
  --font-heading: "Iowan Old Style", "Palatino Linotype", Palatino, Georgia, serif;
  --radius: 6px;
}

.app {
  position: relative;
  display: grid;
  grid-template: "head head head" auto "tools main strokes" minmax(0, 1fr) / 15.5rem minmax(0, 1fr) 16.5rem;
  height: 100dvh;
  overflow: clip;
  background: radial-gradient(90% 80% at 50% 15%, #1d140a, #0b0805);
}

.app > main { grid-area: main; display: flex; flex-direction: column; padding: 0 1rem 0.75rem }

.panel { display: flex; flex-direction: column; gap: 1.5rem; padding: 0.75rem 1rem 1rem; overflow-y: auto }
.panel.tools { grid-area: tools }
.panel.strokes { grid-area: strokes }
.panel section { display: flex; flex-direction: column; gap: 0.75rem }
.panel p { margin: 0 }

.panel h2 {
  margin: 0;
  padding-bottom: 0.35rem;
  border-bottom: 1px solid #e3b34c2e;
  font: 1.15rem var(--font-heading);
  color: #f0cd7b;
}

.segmented { display: flex }
.segmented > button { flex: auto; padding-inline: 0.5rem }

/* On a narrow screen the panels go under the plate, and the page scrolls. */
@media (width < 60rem) {
  .app { grid-template: "head head" "main main" "tools strokes" 1fr / 1fr 1fr; height: auto; min-height: 100dvh }
  .app > main { padding-inline: 0.6rem }
  .panel { overflow: visible }
}

/* On a phone the plate stays in view, and the selected stroke's sliders come next after the tools. */
@media (width < 36rem) {
  .app { display: flex; flex-direction: column }
  .app > main { position: sticky; top: 0; z-index: 2; background: #120d07 }
  .panel { display: contents }
  .panel section { order: 3; padding: 0.75rem 1rem }
  .panel .draw { order: 0 }
  .panel .editor { order: 1 }
  .panel .listing { order: 2 }
}

@page { margin: 10mm }

/* The app fills one window, but the template has to run on over many sheets. */
@media print {
  .app:has(> dialog) { display: block; height: auto; overflow: visible; background: none }
  .app:has(> dialog) > :not(dialog) { display: none }
}
