button { flex: none; align-self: start; pointer-events: auto; }
.in-large { position: absolute; top: 0.8em; right: 0.8em; }
.in-small, section { display: none; }
.open-in-large { display: block; }
section { overflow-y: auto; outline-offset: -2px; }
ul { margin: 0; padding: 0; list-style: none; font-size: 0.93em; color: #d5d2df; }
li { display: flex; align-items: baseline; gap: 0.5em; }
small { display: block; margin-top: 0.4em; font-size: 0.86em; color: var(--muted-foreground); }

li svg {
  flex: none;
  width: 1.85em;
  overflow: visible;
  translate: 0 0.2em;
  fill: none;
  stroke: currentColor;
  stroke-width: 1.4;
  stroke-linejoin: round;
}

.electron { color: #61ceff; }
.trail { opacity: 0.55; }
.atom { color: #6d7088; fill: #33354a; }
.glow { color: var(--glow); filter: drop-shadow(0 0 2.5px currentColor); }
.light { color: var(--glow); }
.ion { color: #f97ced; }
.glass { color: #8ea6d9; stroke-width: 0.6; }
.field { color: #b4b9c6; }
circle.electron, circle.glow, circle.field { fill: currentColor; stroke: none; }

@media (max-width: 700px), (max-height: 560px) {
  .in-small { display: inline-flex; }
  .in-large, .open-in-large { display: none; }
  .open-in-small { display: block; }
  section { margin-top: 0.4em; pointer-events: auto; }
}

/* In a low window, the button sits beside the title. */
@media (max-height: 480px) {
  button { position: absolute; top: 0.5em; right: 1em; }
}
