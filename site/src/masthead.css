.masthead {
  display: grid;
  grid-template-columns: 1fr auto 1fr;
  align-items: center;
  gap: 0 1rem;
  padding: 0 var(--gutter);
  border-bottom: 1px solid var(--edge);
}

h1 { margin: 0; color: var(--gold); font-size: clamp(1.15rem, 2vw, 1.55rem); white-space: nowrap; }

.dances { gap: 0; margin: 0; border: 0; box-shadow: none; }
.dances :global([role="tab"]) {
  display: grid;
  flex: 1;
  justify-items: center;
  gap: 0;
  height: auto;
  padding: 0.45rem clamp(0.3rem, 1.6vw, 1.3rem);
  line-height: 1.2;
}
.tools { display: flex; justify-content: end; gap: 0.25rem; }

.stars { color: #7b8ba3; font-size: 0.75rem; letter-spacing: 0.08em; }
.stars b { color: var(--gold); font-weight: inherit; }

/* The chosen dance's tab has the theme's highlight, and doesn't force the colors inside it. */
@media (forced-colors: active) {
  .stars, .stars b { color: inherit; }
}

@media (width < 52rem) and (orientation: portrait) {
  .masthead { grid-template-columns: 1fr auto; padding-top: 0.3rem; }
  .dances { grid-area: 2 / 1 / 3 / 3; }
}
