.skin { fill: #f0b994; }
.beard { fill: #ece6da; }
.features { fill: none; stroke: #33211a; stroke-width: 2; stroke-linecap: round; stroke-linejoin: round; }
.jersey { fill: #2f5f8f; }
.sleeve { fill: none; stroke: #3a70a5; stroke-width: 16; stroke-linecap: round; }
.trousers { fill: none; stroke: #1e2b40; stroke-width: 20; stroke-linecap: round; stroke-linejoin: round; }
.boot { fill: #f2c230; }

.barrel { fill: #7a4c2b; }
.hoops { stroke: #2a2320; stroke-width: 5; }
.hose { fill: none; stroke: #8c5a3a; stroke-width: 10; }
.hose.ribs { stroke: #4d2f1d; stroke-dasharray: 2 6; }

.case { fill: #a3262c; stroke: #e4b95f; stroke-width: 2; }
.fretwork { fill: #4c1216; stroke: #e4b95f; }
.button { fill: #f6ead2; }
.button.down { fill: #3b0d10; stroke: var(--gold); stroke-width: 2; }

.folds.push { --tint: var(--push); }
.folds.pull { --tint: var(--pull); }
.lit { fill: var(--tint); }
.shaded { fill: color-mix(in srgb, var(--tint) 45%, #1a1020); }
.ridge { stroke: #1a1020; stroke-width: 1.5; vector-effect: non-scaling-stroke; }
