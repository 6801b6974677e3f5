h2 { font-size: 1.25rem }
.recipe { color: var(--ember); font-size: 1.0625rem; font-variant-numeric: tabular-nums }
.hint { min-height: 2.625rem; color: var(--dust); font-size: 0.875rem }
