.map { position: relative; aspect-ratio: 600 / 560; cursor: crosshair }
canvas { position: absolute; inset: 0; width: 100%; height: 100% }

.key b { width: 1rem; height: 1rem; line-height: 1 }
.star { color: #ffd98a; font-size: 1.125rem }
.ring { border: 2px solid var(--ember); border-radius: 50% }
.border { border: 2px solid var(--chalk); border-radius: 3px }
