.legend {
  display: flex;
  justify-content: center;
  gap: 0.6rem;
  height: 100%;
  margin: 0;
  padding: 0.35rem var(--gutter);
  list-style: none;
  font-size: 0.85rem;
}

li { display: flex; align-items: center; gap: 0.5rem; margin: 0; padding: 0.15rem 0.8rem; border-radius: 1rem; }
b { color: var(--tint); }
span { color: var(--faint); }

.push { --tint: var(--push); }
.pull { --tint: var(--pull); }
.either { --tint: var(--cream); }
.active { background: color-mix(in srgb, var(--tint) 20%, transparent); }
.active span { color: var(--cream); }

.touch { display: none; }

@media (pointer: coarse) {
  .keyboard { display: none; }
  .touch { display: inline; }
}

@media (width < 52rem) and (orientation: portrait) {
  .legend { padding-block: var(--gutter); }
  li { flex: 1; flex-direction: column; justify-content: center; border: 1px solid var(--edge); text-align: center; }
  b { font-size: 1.4rem; }
  .push { flex: 2; }
  .either { display: none; }
}
