.keyboard { display: block; width: 100%; }

.push { --tint: var(--push); }
.pull { --tint: var(--pull); }

path { fill: color-mix(in srgb, var(--tint) 13%, var(--night)); stroke: var(--edge); stroke-width: 1.5; }
text { fill: var(--tint); font: 700 14px var(--font-sans); text-anchor: middle; }
.down path { stroke: var(--cream); }
.lit path { fill: var(--tint); }
.lit text { fill: var(--night); }
