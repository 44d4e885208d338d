@import "stet/look";

@palette { color: #ff6a3d; gray: cool }

:root { --font-size: 14px; --spacing: 3.5px; --edge: 1rem; }

html, body { margin: 0; height: 100%; overflow: hidden; background: #07060c; }
canvas { touch-action: none; }

#lens { position: fixed; inset: 0; width: 100%; height: 100%; }
#sign { display: block; width: 100%; aspect-ratio: 5 / 4; cursor: zoom-in; }

aside {
  position: fixed;
  top: var(--edge);
  right: var(--edge);
  width: 15rem;
  overflow: hidden;
  border: 1px solid #ffffff22;
  border-radius: 0.75rem;
  background: #0b0a12e6;
}

main > [role="alert"] { position: fixed; inset: 45% 1rem auto; text-align: center; font-size: 1.2rem; }
