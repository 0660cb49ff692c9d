.roll { flex: 1; min-width: 0; height: 100%; }

.lane { fill: #0a111b; }
.limit { stroke: var(--alarm); stroke-opacity: 0.55; stroke-width: 2; }
.limit-name { fill: var(--faint); font-size: 13px; font-style: italic; }
.barline { stroke: var(--cream); stroke-opacity: 0.13; }
.bar-number { fill: var(--faint); font: 600 17px var(--font-sans); }
.playhead { stroke: var(--cream); stroke-opacity: 0.7; stroke-width: 2; stroke-linecap: round; }

.count-in { fill: var(--gold); font: 700 76px var(--font-heading); text-anchor: middle; }
.under-way { fill: var(--tint); font: 700 23px var(--font-sans); text-anchor: middle; paint-order: stroke; stroke: var(--panel); stroke-width: 8; }

.push { --tint: var(--push); }
.pull { --tint: var(--pull); }
.either { --tint: var(--cream); }

.grain { stroke: var(--tint); stroke-opacity: 0.5; stroke-width: 1.3; }
.band { fill: var(--tint); opacity: 0.17; }
.push .stripes { fill: url(#push-grain); }
.pull .stripes { fill: url(#pull-grain); }

.head { fill: var(--tint); }
.note text { fill: var(--night); font: 700 14px var(--font-sans); text-anchor: middle; }
.note.either .head { fill: var(--panel); stroke: var(--cream); stroke-width: 1.5; }
.note.either text { fill: var(--cream); }
.note.left-out { opacity: 0.15; }
.note.right { opacity: 0.4; }
.note:is(.wrong, .silent) { --tint: var(--alarm); }
.note:is(.wrong, .silent) .head { fill: var(--alarm); stroke: none; }
.note:is(.wrong, .silent) text { fill: var(--night); text-decoration: line-through; }

.chalk { fill: none; stroke: white; stroke-opacity: 0.3; stroke-width: 11; stroke-linecap: round; stroke-linejoin: round; }

.leg { stroke-linecap: round; }
.leg.priming { stroke: var(--cream); stroke-width: 3; }
.leg.lifting { stroke: var(--water); stroke-width: 8; }
.leg.stalled { stroke: var(--alarm); stroke-width: 8; }

.forecast { stroke: var(--cream); stroke-width: 2.5; stroke-dasharray: 0 8; stroke-linecap: round; }
.out-of-air { stroke: var(--alarm); stroke-width: 3.5; stroke-linecap: round; }
.first-water { fill: var(--water); stroke: var(--night); stroke-width: 1.5; }

.bead circle { fill: var(--tint); stroke: white; stroke-width: 3; }
.bead text {
  fill: var(--water);
  font: 700 19px var(--font-sans);
  paint-order: stroke;
  stroke: var(--night);
  stroke-width: 5;
}
.bead.stalled :is(circle, text) { fill: var(--alarm); }

/* A phone shows the roll at about half its size. */
@media (width < 32rem) or (height < 30rem) {
  .bar-number { font-size: 23px; }
}
