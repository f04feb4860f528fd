.room { flex: 1; display: flex; container-type: size }
.tally { position: relative; margin: 0.7rem 0 0; text-align: center; font-size: 0.85rem; color: var(--muted-foreground) }

.stage {
  /* The stage is as large as fits, at its own proportions. */
  width: min(100cqw, 100cqh * 160 / 146);
  margin: auto;
  container-type: inline-size;
  user-select: none;
}

.plate {
  position: relative;
  aspect-ratio: 4 / 3;
  border-radius: 0.5cqw;
  background: #6b4a12;
  box-shadow:
    0 -1px 0 1px #f6d98a99,
    0 0 0 2px #5c3d0c,
    0 0.7cqw 0 1px #241603,
    0 3cqw 6cqw #000;
}

.plate > :global(*) {
  position: absolute;
  inset: 0;
  width: 100%;
  height: 100%;
  border-radius: inherit;
}

.rail {
  position: relative;
  height: 14.5cqw;
  margin-bottom: 0.5cqw;
}

/* The slider itself is unseen. Its thumb is as wide as the margins that the candle keeps. */
.rail input {
  position: absolute;
  inset: 0;
  z-index: 1;
  width: 100%;
  height: 100%;
  margin: 0;
  appearance: none;
  opacity: 0;
  cursor: ew-resize;
  touch-action: pan-y;
}

.rail input::-webkit-slider-thumb { appearance: none; width: 15cqw; height: 14cqw; border: 0 }
.rail input::-moz-range-thumb { width: 15cqw; height: 14cqw; border: 0 }

.rail::before {
  content: "";
  position: absolute;
  inset: auto 7.5% 1.2cqw;
  height: 0.8cqw;
  border-bottom: 1px solid #6b5226;
  background: linear-gradient(90deg, #6b5226 1px, transparent 0) 0 0 / calc((100% - 1px) / 8) 100%;
}

.rail p {
  position: absolute;
  inset: auto auto 2.6cqw 7.5%;
  margin: 0;
  font: italic max(2.1cqw, 0.75rem) var(--font-heading);
  color: #c9a75e;
}

.candle {
  position: absolute;
  bottom: 1.2cqw;
  display: grid;
  justify-items: center;
  width: 6cqw;
  margin-left: -3cqw;
  border-radius: 1cqw;
  pointer-events: none;
}

.rail input:focus-visible ~ .candle { outline: 2px solid var(--ring); outline-offset: 3px }

.candle::before {
  content: "";
  position: absolute;
  top: -15cqw;
  left: -15cqw;
  width: 36cqw;
  height: 36cqw;
  background: radial-gradient(closest-side, #ffb84a55, #ff9a2a1c 35%, #ff9a2a08 70%, transparent);
}

.flame {
  width: 2.1cqw;
  height: 5.2cqw;
  border-radius: 50% 50% 45% 45% / 75% 75% 25% 25%;
  background: radial-gradient(70% 75% at 50% 68%, #fff 25%, #ffe9a3 50%, #ffab2e 85%, #ff7a1a);
  box-shadow: 0 0 1.6cqw 0.2cqw #ffb43c99;
  transform-origin: 50% 100%;
  animation: flicker 1.7s ease-in-out infinite;
}

.wax {
  position: relative;
  width: 3cqw;
  height: 6.2cqw;
  margin-top: 0.3cqw;
  border-radius: 0.7cqw 0.4cqw 0 0;
  background:
    linear-gradient(90deg, #0003, transparent 35% 65%, #0004),
    linear-gradient(#ffe9b8, #e0bd84 45%, #a07c4c);
}

/* These are the wick and the dish. */
.wax::before, .wax::after { content: ""; position: absolute }
.wax::before { inset: -0.9cqw 1.37cqw 100%; background: #3a2410 }

.wax::after {
  inset: auto -1.5cqw 0;
  height: 0.8cqw;
  border-radius: 0 0 1cqw 1cqw;
  background: linear-gradient(90deg, #6b4a12, #e6bb55, #6b4a12);
}

@keyframes flicker {
  25% { transform: scale(0.96, 1.05) skewX(2deg) }
  55% { transform: scale(1.03, 0.96) skewX(-1.5deg) }
  80% { transform: scale(0.98, 1.03) skewX(1deg) }
}

@media (prefers-reduced-motion: reduce) {
  .flame { animation: none }
}

@media (width < 60rem) {
  .room { flex: none; container-type: normal }
  .stage { width: min(100%, 85svh) }
  .tally { font-size: min(0.85rem, 2.9vw) }
}
