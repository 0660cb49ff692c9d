.gauges {
  position: relative;
  display: grid;
  grid-template-columns: minmax(0, 1fr) auto minmax(max-content, 1fr);
  align-items: center;
  gap: 0.4rem 1rem;
  padding: 0.5rem var(--gutter);
  border-block: 1px solid var(--edge);
}

h2 { font-size: 1.25rem; font-style: italic; line-height: 1.2; }
h2, p { margin: 0; overflow: hidden; text-overflow: ellipsis; white-space: nowrap; }
p, dt { color: var(--faint); font-size: 0.78rem; }

dl { display: grid; grid-template-columns: repeat(4, 6.5rem); gap: 0; margin: 0; text-align: center; }
dd { margin: 0; font-size: 1.2rem; font-weight: 700; font-variant-numeric: tabular-nums; line-height: 1.2; white-space: nowrap; }
.urgent :is(dt, dd) { color: var(--alarm); }

.actions { display: flex; justify-self: end; gap: 0.5rem; }
.progress { position: absolute; bottom: -1px; left: 0; height: 2px; background: var(--gold); transition: width 0.5s linear; }

@media (width < 52rem) {
  dl { grid-template-columns: repeat(4, 5.25rem); }
  dd { font-size: 1rem; }
}

@media (width < 52rem) and (orientation: portrait) {
  .gauges { grid-template-columns: minmax(0, 1fr) auto; }
  h2 { font-size: 1.05rem; }
  dl { grid-area: 2 / 1 / 3 / 3; grid-template-columns: repeat(4, 1fr); }
}

/* On a small phone, a tune's four buttons close up. Upright, its title may take more lines. */
@media (width < 38rem) {
  .has-tune-buttons .actions { gap: 0.125rem; }
}

@media (width < 38rem) and (orientation: portrait) {
  .has-tune-buttons { column-gap: 0.5rem; }
  .has-tune-buttons h2 { white-space: normal; }
}

/* On its side, they need the margin too, to stay clear of the card. */
@media (width < 38rem) and (orientation: landscape) {
  .has-tune-buttons { padding-right: 0.25rem; }
}
