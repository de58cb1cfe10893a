.timing { display: flex; flex-wrap: wrap; align-items: center; justify-content: space-between; gap: 0 0.5rem; min-height: 2rem; }

/* Its width is fixed, so that it stays under the finger when its words change. */
.teach { flex: none; width: 6.2rem; padding-inline: 0; }

/* The number goes beside the slider if there's room, and otherwise above it. */
.tempo { flex: 1 1 6rem; display: flex; flex-wrap: wrap; align-items: center; font-size: 0.82rem; line-height: 1; font-variant-numeric: tabular-nums; }
.tempo span { width: 4.6rem; white-space: nowrap; }
.tempo input { flex: 1 1 7rem; width: 0; height: 1.125rem; min-height: 0; margin: 0; }
