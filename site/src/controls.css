.controls {
  display: flex;
  flex-wrap: wrap;
  align-items: center;
  justify-content: center;
  gap: 0.4rem clamp(0.6rem, 5vw - 2rem, 3rem);
  padding: 0.6rem 1rem;
  border-top: 3px solid #8a5426;
  user-select: none;
}

.flame {
  flex: 1 1 13rem;
  min-width: 0;
  max-width: 19rem;
  grid-template-columns: 100%;
  display: grid;
  container-type: inline-size;
}
.flame header { display: flex; align-items: center; justify-content: center; gap: 0.3rem; font-variant-numeric: tabular-nums; }
.flame input { width: 100%; margin: 0; }
.notches { position: relative; height: 1.6rem; margin: 0 8px; }
.notches button { position: absolute; translate: -50%; min-height: 0; height: 1.6rem; padding: 0 0.6rem; font-size: 1rem; }
.verdict { margin: 0; text-align: center; white-space: nowrap; font: italic clamp(0.72rem, 5.4cqw, 0.95rem)/1.5 var(--font-heading); }
.in-flower { color: var(--pea); }

.choices { display: grid; gap: 0.35rem; justify-items: center; --gap: 0.35rem; }
.choices header { display: flex; align-items: center; justify-content: space-between; justify-self: stretch; gap: var(--gap); }
.choices h1 { margin: 0; font: italic 1.2rem/1.3 var(--font-heading); }
.her-turn { display: flex; align-items: center; gap: 0.35rem; font-size: 0.82rem; white-space: nowrap; }

/* On a phone, the steps need all the width that they can get. */
@media (max-width: 30rem) {
  .controls { padding-inline: 0.5rem; }
}
