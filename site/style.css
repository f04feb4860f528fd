@import "stet/look";

@palette { color: #e3b34c; gray: warm }

:root {
  --font-size: 14px;
  --font-heading: "Iowan Old Style", "Palatino Linotype", Palatino, Georgia, serif;
  --radius: 6px;
}

.app {
  display: grid;
  grid-template: "head head head" auto "tools main strokes" minmax(0, 1fr) / 15.5rem minmax(0, 1fr) 16.5rem;
  height: 100dvh;
  overflow: clip;
  background: radial-gradient(90% 80% at 50% 15%, #1d140a, #0b0805);
}

.app > header {
  grid-area: head;
  display: flex;
  align-items: center;
  gap: 0.25rem;
  padding: 0.6rem 1rem;
}

h1 {
  margin: 0 auto 0 0;
  font-size: 1.45rem;
  font-weight: 400;
  letter-spacing: 0.01em;
  color: #f0cd7b;
}

.app > main { grid-area: main; display: flex; flex-direction: column; padding: 0 1rem 0.75rem }

.panel { display: flex; flex-direction: column; gap: 1.5rem; padding: 0.75rem 1rem 1rem; overflow-y: auto }
.panel.tools { grid-area: tools }
.panel.strokes { grid-area: strokes }
.panel section { display: flex; flex-direction: column; gap: 0.75rem }
.panel p { margin: 0 }

.panel h2 {
  margin: 0;
  padding-bottom: 0.35rem;
  border-bottom: 1px solid #e3b34c2e;
  font: 1.15rem var(--font-heading);
  color: #f0cd7b;
}

.segmented { display: flex }
.segmented > button { flex: auto; padding-inline: 0.5rem }

@page { margin: 10mm }

/* The app fills one window, but the template has to run on over many sheets. */
@media print {
  .app:has(> dialog) { display: block; height: auto; overflow: visible; background: none }
  .app:has(> dialog) > :not(dialog) { display: none }
}
