.neon { --glow: #ff5a26; }
.argon { --glow: #9070ff; }
.helium { --glow: #ffad78; }
.krypton { --glow: #62e0a0; }

header {
  position: relative;
  display: flex;
  flex-direction: column;
  place-self: start;
  max-height: 100%;
  overflow: hidden;
  padding: 0.6em 1em 0.8em;
  border-radius: 0.75rem;
  background: #0b0a12b8;
  pointer-events: none;
}

h1 {
  margin: 0 0 0.3em;
  font-size: 1.8em;
  font-weight: 300;
  letter-spacing: 0.03em;
  color: #fff4ec;
  text-shadow: 0 0 0.12em var(--glow), 0 0 0.45em var(--glow), 0 0 1em var(--glow);
}

/* This leaves room for the key's button. */
@media (min-width: 701px) and (min-height: 561px) {
  h1 { margin-right: 2.8em; }
}

@media (max-height: 480px) {
  h1 { margin-right: 3.2em; }
}

p { max-width: 21em; margin: 0.5em 0 0; font-size: 0.86em; color: var(--muted-foreground); }
#obstacle { color: #ffd9a8; }
.task { max-width: 19em; font-size: 1em; font-variant-numeric: tabular-nums; color: #ffd9a8; }
.advice { display: grid; }

/* While a tube is being bent, the keyboard's advice takes the pointer's place, and there's room for
   either. The wall can't move during a line, so a heading that grew then would cover the sign. */
.bending .task, .bending #keyboard-advice {
  grid-area: 1 / 1;
  font-variant-numeric: tabular-nums;
  color: #ffd9a8;
}

/* Advice is hidden when it's for the other hand, and only keeps its room during bending. */
:global(#lens:focus-visible) ~ header .bending .task,
:global(#lens:not(:focus-visible)) ~ header #keyboard-advice { visibility: hidden; }
:global(#lens:not(:focus-visible)) ~ header .advice:not(.bending) #keyboard-advice { position: fixed; }

dl { display: grid; grid-template-columns: 1fr auto; gap: 0; margin: 0.5em 0.8em; font-size: 0.93em; }
dt { color: var(--muted-foreground); font-weight: 400; }
dd { margin: 0; text-align: right; font-variant-numeric: tabular-nums; }
.total { margin-top: 0.25em; padding-top: 0.25em; border-top: 1px solid #ffffff22; color: var(--foreground); }
