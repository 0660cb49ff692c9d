@import "stet/look";

@palette { color: #f2b35b; gray: cool }

:root {
  --night: #0c1420;
  --panel: #141f2e;
  --edge: #2a3a4f;
  --cream: #f6ead2;
  --faint: #a3b0c2;
  --push: #ffa54f;
  --pull: #b3a6ff;
  --water: #55d6e6;
  --alarm: #ff6474;
  --gold: #ffd36b;
  --gutter: clamp(0.75rem, 1.6vw, 1.25rem);
  --font-heading: "Iowan Old Style", "Palatino Linotype", Palatino, Georgia, "Liberation Serif", serif;
}

body { margin: 0; background: var(--night); }

.game {
  display: grid;
  grid-template: auto 1fr / minmax(0, 1fr);
  min-height: 100dvh;
  max-width: 120rem;
  margin: 0 auto;
  outline: none;
  background: var(--night);
  color: var(--cream);
}

button[aria-pressed="true"] { box-shadow: inset 0 0 0 1px var(--gold); color: var(--gold); }
h1, h2, h3 { font-family: var(--font-heading); }

.dance {
  display: grid;
  grid-template:
    "stage" minmax(min-content, 1fr)
    "gauges" auto
    "score" clamp(9.5rem, 31dvh, 19rem)
    "foot" auto / minmax(0, 1fr);
  margin: 0;
  padding: 0;
  outline: none;
}

.stage { position: relative; grid-area: stage; min-height: 7rem; overflow: hidden; }
.strip { grid-area: gauges; }
.score { display: flex; grid-area: score; background: var(--panel); }
.foot { grid-area: foot; }

.stage, .score, .foot, .is-playing .strip { user-select: none; -webkit-user-select: none; -webkit-tap-highlight-color: transparent; }
.is-playing :is(.stage, .strip, .score, .foot) { touch-action: none; cursor: pointer; }

@media (width < 70rem) {
  .wordy { position: absolute; width: 1px; overflow: hidden; clip-path: inset(50%); white-space: nowrap; }
}

/* On a phone on its side, the picture gives way, since it's the roll that a player has to see. */
@media (height < 30rem) and (orientation: landscape) {
  .dance { grid-template-rows: minmax(min-content, 1fr) auto min(9.5rem, 44dvh) auto; }
  .stage { min-height: 0; }
  .foot { display: none; }
}

/* On an upright phone, the card and the thumb's pad take turns under the roll. */
@media (width < 52rem) and (orientation: portrait) {
  .dance { grid-template-rows: minmax(9rem, 1fr) auto min(47vw, 16rem) minmax(20dvh, auto); }
  .game:not(.is-playing, .is-ending) .foot { display: none; }
}
