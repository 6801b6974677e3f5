h2 { font-size: 1.25rem }
.recipe { color: var(--ember); font-size: 1.0625rem; font-variant-numeric: tabular-nums }
.hint { min-height: 2.625rem; color: var(--dust); font-size: 0.875rem }

.set-pot { padding-left: 0.625rem; border-left: 3px solid var(--edge) }
.set-pot.chosen { border-color: var(--chalk) }
h3 { font: 500 0.8125rem/1.5 var(--font-sans); letter-spacing: 0 }
.set-pot .recipe { font-size: 0.9375rem }
.result { font-size: 0.875rem }
.result:not(:last-child) { margin-bottom: 0.5rem }
