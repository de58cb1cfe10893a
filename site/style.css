@import "stet/look";
@palette { color: #e8a820; gray: warm }

:root {
  --font-heading: Georgia, "Times New Roman", serif;
  --panel: #2b1c14;
  --cream: #f6ecd2;
  --pea: #ffd84a;
}

html, body { margin: 0; background: var(--panel); }

/* A finger can't scroll the page from the picture, so that never fills the window. */
main { display: grid; grid-template: minmax(min(15rem, 75dvh), 1fr) auto / minmax(0, 1fr); min-height: 100dvh; color: var(--cream); background: var(--panel); }

.scene { position: relative; overflow: hidden; }
.scene canvas { position: absolute; inset: 0; width: 100%; height: 100%; }

/* A browser hands a finger to any button nearby, unless what's under it looks pressable too. Any
   rule for :active tells it that. */
.scene canvas:active { outline: none; }

.scene > p {
  position: absolute;
  inset: 0.5rem auto auto 0.7rem;
  margin: 0;
  font: italic clamp(0.7rem, 2.1vmin, 1.3rem)/1.25 var(--font-heading);
  pointer-events: none;
}

/* These act as a finger lands, before anyone can know that it will slide, so they never scroll. */
canvas, input[type="range"] { touch-action: none; }

.toasts { --toasts-inset: 1rem 1rem auto auto; }

/* On a sideways phone the panel stands beside the picture. controls.css and score.css follow suit. */
@media (min-width: 40rem) and (max-height: 30rem) {
  main { grid-template: auto / minmax(0, 1fr) 23rem; }
  .scene { position: sticky; top: 0; height: 100dvh; }
  .toasts { --toasts-inset: 1rem auto auto 1rem; max-width: calc(100vw - 25rem); }
}
