.inspector { gap: 0.75rem }
header { display: grid; grid-template-columns: 5.25rem 1fr; gap: 0.75rem; align-items: center }
header div { display: grid; gap: 0.125rem; justify-items: start }
h2 { font-size: 1.25rem }
p { font-size: 0.875rem }
.recipe { color: var(--dust); font-size: 0.8125rem; font-variant-numeric: tabular-nums }
button { margin-top: 0.25rem }

.likenesses { display: flex; gap: 0.25rem; margin: 0; padding: 0; list-style: none }

.likenesses li {
  flex: auto;
  margin: 0;
  padding: 0.25rem 0;
  border-radius: 6px;
  background: #130e0b;
  color: var(--dust);
  font-size: 0.8125rem;
  text-align: center;
}

.likenesses b { color: var(--chalk) }
.likenesses .chosen { box-shadow: 0 0 0 1px var(--chalk); color: var(--chalk) }

.story { gap: 0.75rem; padding: 1.25rem }
.story p { font: 1.125rem/1.5 var(--font-heading) }
.story b { color: var(--ember); font-weight: inherit }
