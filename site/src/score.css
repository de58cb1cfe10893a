.score { flex: 2 1 17rem; min-width: 0; max-width: 35rem; display: grid; gap: 0.25rem; }

.line { display: flex; align-items: center; justify-content: space-between; gap: 1px; }
.line[data-part="clack"] { --ingredient: var(--pea); --corners: 50%; }
.line[data-part="heel"] { --ingredient: #ff8434; --corners: 20%; }
.line[data-part="roll"] { --ingredient: #8fd052; --corners: 80% 10%; }

.pad {
  flex: none;
  justify-content: space-between;
  width: clamp(4.3rem, 12vw, 6.2rem);
  height: 1.9rem;
  min-height: 0;
  margin-right: 0.3rem;
  padding: 0 0.45rem;
  font-weight: 600;
  color: var(--panel);
  background: var(--ingredient);
}
.pad :global(kbd) { color: inherit; background: none; }
.pad:active { filter: brightness(1.3); }

.step {
  appearance: none;
  flex: 1;
  width: 0;
  max-width: 1.9rem;
  height: auto;
  aspect-ratio: 1;
  margin: 0;
  border: 1px solid #6d5541;
  border-radius: var(--corners);
  background: none;
  scale: 0.86;
  cursor: pointer;
  transition: scale 0.25s, filter 0.25s;
}
.step::before, .step::after { content: none; }
.step.on-beat { background: #4b3627; }
.step:checked { border-color: transparent; background: var(--ingredient); }
.step.now { border-color: var(--cream); transition: none; }
.line:not(.out) .step.now:checked { scale: 1.12; filter: brightness(1.3); }
.out .step:checked { opacity: 0.45; }

/* A contrast theme has too few colors, so a ticked step is full, a dimmed one is half full, and the
   one that she's on has a ring. */
@media (forced-colors: active) {
  .line .step { forced-color-adjust: none; border-color: CanvasText; background: Canvas; }
  .line .step:checked { background: CanvasText; }
  .line.out .step:checked { background: linear-gradient(Canvas 50%, CanvasText 50%); opacity: 1; }
  .line .step.now { border-color: CanvasText; box-shadow: 0 0 0 1px Canvas, 0 0 0 4px Highlight; }
  .line:not(.out) .step.now:checked { scale: 0.86; filter: none; }
  .line .step:focus-visible { outline: 2px dashed CanvasText; outline-offset: 4px; }
}

/* The label gives a finger the whole height of the line. */
.sit-out { flex: none; display: flex; align-items: center; align-self: stretch; padding-left: 0.2rem; }
.sit-out input { margin: 0; }
