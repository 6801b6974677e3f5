.chart { position: relative }
.board { position: relative; border-radius: 12px; user-select: none; -webkit-user-select: none }

/* A finger drags inside the triangle, and scrolls the page from anywhere else. */
.triangle { position: absolute; inset: 0; clip-path: polygon(50% 5%, 98% 93%, 2% 93%); cursor: crosshair; touch-action: none }

.readout { position: absolute; top: 12%; right: 0.75rem; font-variant-numeric: tabular-nums; pointer-events: none }

#chart { display: block; width: 100% }

.key { position: absolute; top: 12%; left: 0.75rem; margin: 0; padding: 0; list-style: none; pointer-events: none }
.key li { display: flex; align-items: center; gap: 0.5rem; margin: 0 0 0.25rem; color: var(--dust); font-size: 0.8125rem }
.key canvas { width: 1.25rem; border-radius: 50%; background: #4a3e35 }
