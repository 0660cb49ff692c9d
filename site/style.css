@import "stet/look";

@palette { color: #f2b35b; gray: cool }

:root {
  --night: #0c1420;
  --panel: #141f2e;
  --edge: #2a3a4f;
  --cream: #f6ead2;
  --faint: #a3b0c2;
  --push: #ffa54f;
  --pull: #b3a6ff;
  --water: #55d6e6;
  --alarm: #ff6474;
  --gold: #ffd36b;
  --font-heading: "Iowan Old Style", "Palatino Linotype", Palatino, Georgia, "Liberation Serif", serif;
}

body { margin: 0; }

.game {
  display: grid;
  grid-template: auto minmax(13rem, 1fr) auto auto auto / minmax(0, 1fr);
  min-height: 100dvh;
  max-width: 110rem;
  margin: 0 auto;
  background: var(--night);
  color: var(--cream);
}

.stage { position: relative; overflow: hidden; }
.score { height: clamp(10rem, 31dvh, 19rem); background: var(--panel); }
.is-playing :is(.stage, .score) { touch-action: none; user-select: none; cursor: pointer; }
