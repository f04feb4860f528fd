.listing { flex: 1; min-height: 9rem }

/* This keeps its height whether or not a stroke is selected, so that the list doesn't jump. */
.editor { flex: none; min-height: 21.5rem; outline: none }
.extent { min-height: 2lh; font-size: 0.9rem }

/* Each switch's word has to be nearer to it than to the next switch. */
.editor .row { column-gap: 1.25rem }

ul { margin: 0 -0.5rem; padding: 0; list-style: none; overflow-y: auto }

li button {
  display: flex;
  align-items: center;
  gap: 0.6rem;
  width: 100%;
  padding: 0.3rem 0.5rem;
  border-radius: var(--radius);
  outline-offset: -2px;
}

li button:hover { background: #e3b34c14 }
li button[aria-pressed="true"] { background: #e3b34c30 }

.name { flex: 1; overflow: hidden; text-align: start; text-overflow: ellipsis; white-space: nowrap }
.swatch { width: 0.7rem; height: 0.7rem; border: 1px solid #e3b34c; border-radius: 50% }
.swatch.solid { background: #e3b34c }
.favored { display: flex; color: #f0cd7b }

@media (width < 60rem) {
  .listing, .editor { flex: none; min-height: 0 }
  ul { max-height: 16rem }
  li button { padding-block: 0.55rem }
}
