.timing { display: flex; flex-wrap: wrap; align-items: center; gap: 0.25rem 0.5rem; min-height: 2rem; }

.teach { flex: none; width: 6.2rem; padding-inline: 0; touch-action: none; }

.tempo { flex: 1 1 5rem; display: grid; grid-template-columns: 100%; text-align: center; font-size: 0.82rem; line-height: 1; font-variant-numeric: tabular-nums; }
.tempo input { width: 100%; height: 1.125rem; min-height: 0; margin: 0; }
