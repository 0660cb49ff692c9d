.last-lap { position: absolute; right: var(--gutter); bottom: 0.5rem; }

p {
  display: grid;
  margin: 0;
  padding: 0.4rem 0.8rem;
  border: 1px solid var(--edge);
  border-radius: 0.6rem;
  background: var(--night);
  font-size: 1.05rem;
  font-variant-numeric: tabular-nums;
  line-height: 1.3;
  white-space: nowrap;
}

b { color: var(--gold); }

/* On a phone on its side, the picture may be only two lines high. */
@media (width < 32rem) or (height < 30rem) {
  .last-lap { bottom: 0.15rem; }
  p { padding: 0.05rem 0.5rem; font-size: 0.85rem; line-height: 1.2; }
}
