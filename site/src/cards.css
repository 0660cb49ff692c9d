.notice {
  z-index: 1;
  display: grid;
  grid-area: stage;
  align-content: center;
  gap: 0.7rem;
  place-self: center start;
  width: 19.5rem;
  margin: 0.6rem var(--gutter);
  padding: 1.1rem 1.25rem;
  border: 1px solid var(--edge);
  border-radius: 0.9rem;
  background: var(--night);
  box-shadow: 0 0.8rem 2rem #0007;
  font-size: 0.92rem;
  line-height: 1.4;
}

/* This keeps its three buttons in a row. */
.welcome { width: 21.5rem; }

h2 { margin: 0; font-size: 1.45rem; line-height: 1.15; }
p { margin: 0; color: var(--faint); }
ul { display: grid; gap: 0.3rem; margin: 0; padding: 0; list-style: none; }
li { margin: 0; }
footer { display: flex; flex-wrap: wrap; gap: 0.5rem; margin-top: 0.25rem; }
footer button { flex: auto; padding-inline: 0.5rem; }

/* The focus scrolls a phone to the first button, and this brings a second row along. */
footer .primary { scroll-margin-bottom: 4rem; }

.push { color: var(--push); }
.pull { color: var(--pull); }
.water { color: var(--water); }
.once-only { color: var(--gold); }

.goals { gap: 0.5rem; }
.goals li { display: flex; align-items: center; gap: 0.8rem; }
.goals small { display: block; color: var(--faint); }
.star { display: flex; color: #5b6b82; }
.star :global(svg) { width: 1.9rem; height: 1.9rem; }
.earned .star { color: var(--gold); }
.earned .star :global(svg) { fill: currentColor; }

@media (prefers-reduced-motion: no-preference) {
  .earned .star { animation: pop 0.4s backwards cubic-bezier(0.3, 1.8, 0.6, 1); }
  .earned:nth-child(2) .star { animation-delay: 0.2s; }
  .earned:nth-child(3) .star { animation-delay: 0.4s; }
}

@keyframes pop { from { scale: 0; } }

/* In a low window the card may cover more than the picture, so that it never makes the page scroll. */
@media (height < 45rem) and (orientation: landscape) {
  .notice { grid-area: 1 / 1 / -1; align-self: start; }
}

@media (height < 30rem) and (orientation: landscape) {
  .notice { width: 23rem; gap: 0.4rem; padding: 0.7rem 1rem; }
  h2 { font-size: 1.15rem; }
}

@media (width < 52rem) and (orientation: portrait) {
  .notice {
    grid-area: foot;
    place-self: stretch;
    gap: 0.5rem;
    width: auto;
    margin: 0;
    padding: 0.7rem var(--gutter);
    border: 0;
    border-radius: 0;
    background: var(--night);
    box-shadow: none;
  }

  h2 { font-size: 1.15rem; }
}

/* The smallest phones have no room for this heading as well as the last lap's figures. */
@media (height < 33rem) and (orientation: portrait) {
  .practice { padding-block: 0.3rem; }
  .practice h2 { display: none; }
}
