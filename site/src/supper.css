.bowl { position: absolute; aspect-ratio: 1; translate: -50% -50%; }
.again, .again:hover { position: absolute; inset: 0; width: 100%; height: 100%; min-height: 0; border-radius: 50%; background: none; }

.eat {
  position: absolute;
  translate: -50% -50%;
  aspect-ratio: 1;
  height: auto;
  min-width: 0;
  min-height: 0;
  padding: 0;
  overflow: hidden;
  border-radius: 50%;
  color: var(--cream);
  background: var(--panel);
}

@media (hover: hover) {
  .bowl:not(:hover, :focus-within) .on-rim { opacity: 0; }
}
