@import "stet/look";

@palette { color: #f2b35b; gray: cool }

:root {
  --night: #0c1420;
  --panel: #141f2e;
  --edge: #2a3a4f;
  --cream: #f6ead2;
  --faint: #a3b0c2;
  --push: #ffa54f;
  --pull: #b3a6ff;
  --water: #55d6e6;
  --alarm: #ff6474;
  --gold: #ffd36b;
  --font-heading: "Iowan Old Style", "Palatino Linotype", Palatino, Georgia, "Liberation Serif", serif;
}

body { margin: 0; background: var(--night); color: var(--cream); }

.score { height: 292px; background: var(--panel); }
.is-playing .score { touch-action: none; user-select: none; }
