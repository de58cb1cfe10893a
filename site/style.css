@import "stet/look";
@palette { color: #e8a820; gray: warm }

:root {
  --font-heading: Georgia, "Times New Roman", serif;
  --panel: #2b1c14;
  --cream: #f6ecd2;
  --pea: #ffd84a;
}

html, body { margin: 0; background: var(--panel); }

main { display: grid; grid-template: minmax(15rem, 1fr) auto / minmax(0, 1fr); height: 100dvh; color: var(--cream); background: var(--panel); }

.scene { position: relative; overflow: hidden; }
.scene canvas { position: absolute; inset: 0; width: 100%; height: 100%; touch-action: manipulation; }
.scene > p {
  position: absolute;
  inset: 0.5rem auto auto 0.7rem;
  margin: 0;
  font: italic clamp(0.7rem, 2.1vmin, 1.3rem)/1.25 var(--font-heading);
  pointer-events: none;
}

.toasts { --toasts-inset: 1rem 1rem auto auto; }
