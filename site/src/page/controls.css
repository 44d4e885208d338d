.controls {
  grid-column: 1 / -1;
  width: fit-content;
  margin-inline: auto;
  padding: 0.6em 1em;
  gap: 0.5em 1.8em;
}

.controls, .group { display: flex; flex-wrap: wrap; align-items: center; justify-content: center; }
.group { gap: 0.4em 0.8em; }

select { width: auto; }
label { display: grid; gap: 0.15em; font-weight: 400; }
label span { display: flex; justify-content: space-between; color: var(--muted-foreground); }
label b { color: var(--foreground); font-weight: 500; font-variant-numeric: tabular-nums; }
.dial { width: 9.5em; margin-left: 0.5em; }
.power { grid-template-columns: auto; align-self: start; }

/* On the smallest touch screens, this saves a row. */
@media (pointer: coarse) and (max-width: 700px) {
  .controls { column-gap: 1em; }
  .dial { width: 8em; }
}
