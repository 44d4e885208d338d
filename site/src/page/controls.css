.controls {
  grid-column: 1 / -1;
  width: fit-content;
  margin-inline: auto;
  padding: 0.6em 1em;
  gap: 0.5em 1.2em;
}

.controls, .group { display: flex; flex-wrap: wrap; align-items: center; justify-content: center; }
.group { gap: 0.4em 0.8em; }
.group:has(.chosen) { column-gap: 0.6em; }

select { width: auto; }
label { display: grid; gap: 0.15em; font-weight: 400; }
label span { display: flex; justify-content: space-between; color: var(--muted-foreground); }
label b { color: var(--foreground); font-weight: 500; font-variant-numeric: tabular-nums; }
.dial { width: 9.5em; margin-left: 0.5em; }
.power { grid-template-columns: auto; align-self: start; }
.chosen { display: flex; gap: 0.5em; }
.chosen label { display: flex; align-items: center; gap: 0.3em; }

/* There's always room for "off", since a panel that changed its size would move the lens. */
.chosen select { width: 7.9em; }

/* Where room is short, the controls fill each row, and a button has just its words or its icon. */
@media (max-width: 880px), (max-height: 480px), (pointer: coarse) and (max-width: 1100px) {
  .controls { padding-inline: 0.5em; gap: 0.4em 0.5em; }
  .group:not(.supply) { display: contents; }
  .supply { margin-inline: 0.5em; }
  .controls button { padding-inline: 0.7em; }
  .torch :global(svg) { display: none; }
  .brief span { position: absolute; width: 1px; height: 1px; overflow: hidden; clip-path: inset(50%); }
}

/* On the smallest screens, this saves a row. */
@media (max-width: 700px) {
  .supply { margin-inline: 0; }
  .dial { width: 8em; }
  select { padding-inline: 0.35em 20px; background-position: right 10px center, right 5px center; }
  .chosen select { width: calc(5.3em + 22px); }
  .controls .segmented button { padding-inline: 0.4em; }
}

/* On the narrowest, one more row would cut off the heading. */
@media (max-width: 350px) {
  .controls { padding-inline: 0.25em; column-gap: 0.3em; }
  .chosen { gap: 0.3em; }
  .chosen label { flex-direction: column; justify-content: center; gap: 0; line-height: 1; }
}
