.chart { position: relative }
#chart { display: block; width: 100% }

.key { position: absolute; top: 12%; left: 0.75rem; margin: 0; padding: 0; list-style: none; pointer-events: none }
.key li { display: flex; align-items: center; gap: 0.5rem; margin: 0 0 0.25rem; color: var(--dust); font-size: 0.8125rem }
.key canvas { width: 1.25rem; border-radius: 50%; background: #4a3e35 }
