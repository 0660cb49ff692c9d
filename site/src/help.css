.help { width: min(38rem, 100vw - 1.5rem); max-width: none; background: var(--panel); color: var(--cream); }

h2 { margin: 0; outline: none; font-size: 1.5rem; }
h3 { margin: 0.9rem 0 0; color: var(--gold); font-size: 1.1rem; }
p { margin: 0.45rem 0 0; line-height: 1.45; }
.chart { max-width: 21rem; margin: 0.7rem auto; }
.push { color: var(--push); }
.pull { color: var(--pull); }
