.review { display: flex; flex: 1; flex-direction: column; min-width: 0; height: 100%; padding: 0 var(--gutter) 0.1rem; }

figure { display: grid; flex: 1; grid-template-rows: auto minmax(0, 1fr); gap: 0.25rem; min-height: 0; margin: 0.4rem 0 0; }
figcaption { display: flex; gap: 0.6rem; margin: 0; color: var(--faint); font-size: 0.85rem; }
figcaption b { color: var(--cream); }

svg { width: 100%; height: 100%; overflow: visible; background: #0a111b; }
path { stroke-linecap: round; vector-effect: non-scaling-stroke; }
.slip { fill: var(--alarm); opacity: 0.3; }
.barline { stroke: var(--cream); stroke-opacity: 0.13; }
.priming { stroke: var(--cream); stroke-width: 1.5; }
.lifting { stroke: var(--water); stroke-width: 3.5; }
.stalled { stroke: var(--alarm); stroke-width: 3.5; }

.bar-numbers { display: flex; margin: 0; padding: 0; list-style: none; color: var(--faint); font-size: 0.72rem; line-height: 1rem; }
.bar-numbers li { flex: 1; container-type: inline-size; margin: 0; white-space: nowrap; }
.bar-numbers .chosen { box-shadow: inset 0 2px var(--gold); color: var(--gold); }

/* Where the bars are too narrow for their numbers, every second or fourth has one. */
@container (width < 1.15rem) {
  li:nth-child(even) span { display: none; }
}

@container (width < 0.55rem) {
  li:nth-child(4n + 3) span { display: none; }
}

/* A polka twice through has numbers of three digits, which thin out sooner, and further. */
@container (width < 1.6rem) {
  .three-digits li:nth-child(even) span { display: none; }
}

@container (width < 0.8rem) {
  .three-digits li:nth-child(4n + 3) span { display: none; }
}

@container (width < 0.4rem) {
  .three-digits li:nth-child(8n + 5) span { display: none; }
}

@container (width < 0.2rem) {
  .three-digits li:nth-child(16n + 9) span { display: none; }
}
