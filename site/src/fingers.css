.fingers {
  display: grid;
  flex: none;
  align-content: center;
  gap: 0.6rem;
  width: 21.5rem;
  padding: 0 var(--gutter);
  border-right: 1px solid var(--edge);
  background: var(--night);
  text-align: center;
}

h3 { margin: 0; font-size: 1.05rem; font-style: italic; }
p { margin: 0; color: var(--faint); font-size: 0.85rem; }

@media (width < 70rem) {
  .fingers { display: none; }
}
