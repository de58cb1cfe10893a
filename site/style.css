@import "stet/look";
@palette { color: #e8a820; gray: warm }

:root {
  --font-heading: Georgia, "Times New Roman", serif;
  --panel: #2b1c14;
  --cream: #f6ecd2;
  --pea: #ffd84a;
}

html, body { margin: 0; background: var(--panel); }

/* A finger can't scroll the page from the picture, so that never fills the window. */
main { display: grid; grid-template: minmax(min(15rem, 75dvh), 1fr) auto / minmax(0, 1fr); min-height: 100dvh; color: var(--cream); background: var(--panel); }

.scene { position: relative; overflow: hidden; }
.scene canvas { position: absolute; inset: 0; width: 100%; height: 100%; }

/* A browser hands a finger to any button nearby, unless what's under it looks pressable too. Any
   rule for :active tells it that. */
.scene canvas:active { outline: none; }

.scene > p {
  position: absolute;
  inset: 0.5rem auto auto 0.7rem;
  margin: 0;
  font: italic clamp(0.7rem, 2.1vmin, 1.3rem)/1.25 var(--font-heading);
  pointer-events: none;
}

/* These act as a finger lands, before anyone can know that it will slide, so they never scroll. */
canvas, input[type="range"] { touch-action: none; }

.toasts { --toasts-inset: 1rem 1rem auto auto; }

/* All the rules for a sideways phone, where the panel stands beside the picture. Those that begin
   with `main` do so to outrank the views' own sheets. */
@media (min-width: 40rem) and (max-height: 30rem) {
  main { grid-template: auto / minmax(0, 1fr) 23rem; }
  .scene { position: sticky; top: 0; height: 100dvh; }
  .toasts { --toasts-inset: 1rem auto auto 1rem; max-width: calc(100vw - 25rem); }

  /* The panel has to fit in a height of 360 pixels. */
  main .controls { align-content: space-evenly; gap: 0.2rem; padding: 0.2rem 0.5rem; border-top: none; border-left: 3px solid #8a5426; }
  main .controls button.small { min-height: 0; height: 2rem; }
  main .controls .notches button.small { height: 1.6rem; }

  /* It's only as wide as an upright phone's. */
  main .pad { width: 4.3rem; }
  main .pad .wide-only { display: none; }
}
