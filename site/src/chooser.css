/* "100%" needs more room than a bar's number. */
.chooser { display: grid; grid-template-columns: repeat(2, minmax(0, 1fr)) minmax(6rem, 1fr); gap: 0.5rem; }

label { gap: 0.15rem; margin: 0; color: var(--faint); font-size: 0.78rem; }
select { width: 100%; min-width: 0; font-size: 1rem; }
