.tool-grid { display: grid; grid-template-columns: repeat(4, 1fr); gap: 0.25rem }

.tool-grid button {
  flex-direction: column;
  gap: 0.3rem;
  height: auto;
  min-width: 0;
  padding: 0.55rem 0 0.45rem;
  font-size: 0.85rem;
}

.tool-grid button[aria-pressed="true"] { background: #e3b34c; color: #241603 }
.tool-grid :global(svg) { width: 1.3rem; height: 1.3rem }

/* This has room for the longest hint, so that choosing a tool moves nothing. */
.hint { min-height: 2lh; font-size: 0.9rem }

.step-choice { display: grid; gap: 0.3rem }

@media (width < 36rem) {
  .tool-grid { grid-template-columns: repeat(8, 1fr); gap: 0 }
  .tool-grid button { font-size: 0.75rem }
  .draw h2 { display: none }
  .hint { min-height: 0 }
}
