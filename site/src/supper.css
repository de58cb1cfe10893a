.bowl { position: absolute; aspect-ratio: 1; translate: -50% -50%; }
.again, .again:hover { position: absolute; inset: 0; width: 100%; height: 100%; min-height: 0; border-radius: 50%; background: none; }

.eat {
  position: absolute;
  right: -2%;
  bottom: -2%;
  width: 1.5rem;
  height: 1.5rem;
  min-height: 0;
  padding: 0.25rem;
  border-radius: 50%;
  color: var(--cream);
  background: var(--panel);
}

@media (hover: hover) {
  .bowl:not(:hover, :focus-within) .eat { opacity: 0; }
}

/* A phone's bowls are too small to share with a button. */
@media (max-width: 40rem), (max-height: 30rem) {
  .eat { right: calc(50% - 0.75rem); bottom: 92%; }
}
