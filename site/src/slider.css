.slider { display: grid; grid-template-columns: 1fr auto; gap: 0.15rem }
.reading { color: #f0cd7b; font-weight: 400; font-variant-numeric: tabular-nums }

/* The middle of the track is the neutral setting, so it has a mark and no filled side. */
input {
  grid-column: 1 / -1;
  width: 100%;
  height: 1.5rem;
  margin: 0;
  appearance: none;
  background:
    linear-gradient(#9a7c40 0 0) center / 1px 0.8rem no-repeat,
    linear-gradient(#6b5226 0 0) center / 100% 3px no-repeat;
  cursor: pointer;
}

input::-webkit-slider-thumb { appearance: none; width: 1rem; height: 1rem; border-radius: 50%; background: #f0cd7b }
input::-moz-range-thumb { width: 1rem; height: 1rem; border: 0; border-radius: 50%; background: #f0cd7b }
