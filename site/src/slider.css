.slider { display: grid; grid-template-columns: 1fr auto; gap: 0.15rem }
.reading { color: #f0cd7b; font-weight: 400; font-variant-numeric: tabular-nums }

/* The middle of the track is the neutral setting, so it has a mark and no filled side. */
input {
  grid-column: 1 / -1;
  width: 100%;
  margin: 0;
  background: linear-gradient(#9a7c40 0 0) center / 1px 0.8rem no-repeat;
}

input::-webkit-slider-runnable-track {
  background: linear-gradient(#6b5226 0 0) center / 100% 3px no-repeat;
}

input::-webkit-slider-thumb { border-radius: 50%; border-image: none; background: #e3b34c; box-shadow: none }
input::-moz-range-track, input::-moz-range-progress { height: 3px; background: #6b5226 }
