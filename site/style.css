@import "stet/look";

@palette { color: #ff6a3d; gray: cool }

:root { --font-size: 14px; --spacing: 3.5px; --edge: 1rem; }

html, body { margin: 0; height: 100%; overflow: hidden; background: #07060c; }
canvas { touch-action: none; }

#lens { position: fixed; inset: 0; width: 100%; height: 100%; cursor: crosshair; }
#lens:focus-visible { outline-offset: -3px; }
#lens:not(:focus-visible) ~ header #keys { display: none; }
#sign { display: block; width: 100%; aspect-ratio: 5 / 4; cursor: zoom-in; }

aside, .controls {
  position: fixed;
  border: 1px solid #ffffff22;
  border-radius: 0.75rem;
  background: #0b0a12e8;
}

aside { top: var(--edge); right: var(--edge); width: 15rem; overflow: hidden; }

.toasts { --toasts-inset: auto 1rem 8.5rem auto; }
main > [role="alert"] { position: fixed; inset: 45% 1rem auto; text-align: center; font-size: 1.2rem; }

@media (max-width: 700px), (max-height: 480px) {
  :root { --font-size: 12px; --spacing: 3px; --edge: 0.5rem; }
  aside { width: 8.5rem; }
}

@media (max-height: 360px) {
  #sign { aspect-ratio: 2 / 1; }
}
