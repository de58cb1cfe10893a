/* It acts as a finger lands, before anyone can know that the finger will slide, so it never scrolls. */
.instant { flex: none; display: flex; touch-action: none; }
