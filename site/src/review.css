.review { display: grid; flex: 1; grid-auto-rows: minmax(0, 1fr); gap: 0.5rem; height: 100%; padding: 0.5rem var(--gutter) 0.7rem; }

figure { display: grid; grid-template-rows: auto minmax(0, 1fr); gap: 0.25rem; margin: 0; }
figcaption { display: flex; gap: 0.6rem; margin: 0; color: var(--faint); font-size: 0.85rem; }
figcaption b { color: var(--cream); }

svg { width: 100%; height: 100%; overflow: visible; background: #0a111b; }
path { stroke-linecap: round; vector-effect: non-scaling-stroke; }
.slip { fill: var(--alarm); opacity: 0.3; }
.priming { stroke: var(--cream); stroke-width: 1.5; }
.lifting { stroke: var(--water); stroke-width: 3.5; }
.stalled { stroke: var(--alarm); stroke-width: 3.5; }
