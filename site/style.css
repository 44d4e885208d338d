@import "stet/look";

@palette { color: #ff6a3d; gray: cool }

:root { --font-size: 14px; --spacing: 3.5px; --edge: 1rem; }

html, body { margin: 0; height: 100%; overflow: hidden; background: #07060c; }
canvas { touch-action: none; }

/* Each panel keeps to its own cell, so none can cover another. */
main {
  position: fixed;
  inset: 0;
  display: grid;
  grid-template: minmax(0, 1fr) auto / minmax(0, 1fr) auto;
  gap: var(--edge);
  padding: var(--edge);
}

#lens { position: fixed; inset: 0; width: 100%; height: 100%; cursor: crosshair; }
#lens:focus-visible { outline-offset: -3px; }
#sign { display: block; width: 100%; min-height: 0; aspect-ratio: 5 / 4; cursor: zoom-in; }

aside, .controls {
  position: relative;
  border: 1px solid #ffffff22;
  border-radius: 0.75rem;
  background: #0b0a12e8;
}

aside {
  display: flex;
  flex-direction: column;
  align-self: start;
  width: 15rem;
  max-height: 100%;
  overflow: hidden;
}

.toasts { --toasts-inset: auto 1rem 8.5rem auto; }
main > [role="alert"] { position: fixed; inset: 45% 1rem auto; text-align: center; font-size: 1.2rem; }

@media (max-width: 700px), (max-height: 480px) {
  :root { --font-size: 12px; --spacing: 3px; --edge: 0.5rem; }
  aside { width: 8.5rem; }

  /* The look enlarges text and controls for a touch screen, which would leave a phone no room. A
     select keeps its large text, or a phone would zoom the page when it's opened. */
  @media (pointer: coarse) {
    main, main label, main button { font-size: var(--font-size); }
    main dt { font-size: inherit; }
    main select { font-size: 16px; }
    main button, main select { height: auto; min-height: 30px; padding-block: 0; }
  }
}

@media (max-height: 360px) {
  #sign { aspect-ratio: 2 / 1; }
}
