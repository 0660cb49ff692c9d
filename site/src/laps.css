.last-lap { position: absolute; right: var(--gutter); bottom: 0.5rem; }

p {
  display: grid;
  margin: 0;
  padding: 0.4rem 0.8rem;
  border: 1px solid var(--edge);
  border-radius: 0.6rem;
  background: var(--night);
  font-size: 1.05rem;
  font-variant-numeric: tabular-nums;
  line-height: 1.3;
  white-space: nowrap;
}

b { color: var(--gold); }
