.legend {
  display: flex;
  justify-content: center;
  gap: 0.6rem;
  height: 100%;
  margin: 0;
  padding: 0.35rem var(--gutter);
  list-style: none;
  font-size: 0.85rem;
}

li { display: flex; align-items: center; gap: 0.5rem; margin: 0; padding: 0.15rem 0.8rem; border-radius: 1rem; }
b { color: var(--tint); }
span { color: var(--faint); }

.push { --tint: var(--push); }
.pull { --tint: var(--pull); }
.either { --tint: var(--cream); }
.active { background: color-mix(in srgb, var(--tint) 20%, transparent); }
.active span { color: var(--cream); }

.touch { display: none; }

@media (pointer: coarse) {
  .keyboard { display: none; }
  .touch { display: inline; }
}

@media (width < 52rem) and (orientation: portrait) {
  .legend {
    flex-direction: column;
    align-items: center;
    height: calc(100% - 2 * var(--gutter));
    margin: var(--gutter);
    border: 2px solid var(--edge);
    border-radius: 1.2rem;
    background: var(--panel);
    font-size: 1rem;
  }

  .legend:has(.push.active) { border-color: var(--push); }
  b { font-size: 1.3rem; }
  .either { display: none; }
}
